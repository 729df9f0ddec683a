// The fields of a line, for a research list or a query's label.
import editing { Draft }
import widgets/combobox
import ../../share/counties
import ../../share/line { County, Line, Surname }
import ./labels { SoundCode }
import ./layout { Field }

pub view LineFields(edit line: Draft<Line>) {
  <div class="line-fields">
    <SurnameField label="Surname" surname={edit @line.surname}/>
    <CountyField county={edit @line.county}/>
    <Field label="From year" value={edit @line.first_year} inputmode="numeric" required/>
    <Field label="To year" value={edit @line.last_year} inputmode="numeric" required/>
  </div>
}

pub view SurnameField(label: Str, edit surname: Draft<Surname>) {
  <div>
    <Field label={label} value={edit @surname} required autocomplete="off"/>
    if @surname.value() is some(surname) {
      <small class="muted">"Soundex " <SoundCode surname={surname}/></small>
    }
  </div>
}

view CountyField(edit county: Draft<County>) {
  live options = counties.suggest(@county.text())

  // Someone who types "Kent" and moves on shouldn't have to come back and pick it.
  fn settle() {
    if @county.value() is none and counties.meant_by(@county.text()) is some(meant) {
      editing.enter(edit @county, meant)
    }
  }

  <div>
    <label>
      "County"
      <combobox.Combobox
        text={@county.text()}
        options={@options}
        mode={:auto_highlight}
        no_options="Outside Britain and Ireland, add a comma and the state or country, as in Ross, Ohio."
        placeholder="Kent, England or Ross, Ohio"
        form-part={edit @county}
        on.input={editing.enter(edit @county, value)}
        on.pick={editing.enter(edit @county, value)}
        on.blur={settle()}
      >
        view row(name) { {name} }
      </combobox.Combobox>
    </label>
  </div>
}
