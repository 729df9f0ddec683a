// The fields of a line, for a research list or a query's label.
import editing { Draft }
import ../../share/line { Line }
import ./labels { SoundCode }
import ./layout { Field }

pub view LineFields(edit line: Draft<Line>) {
  <div class="line-fields">
    <div>
      <Field label="Surname" value={edit @line.surname} required autocomplete="off"/>
      if @line.surname.value() is some(surname) {
        <small class="muted">"Soundex " <SoundCode surname={surname}/></small>
      }
    </div>
    <Field label="County" value={edit @line.county} required/>
    <Field label="From year" value={edit @line.first_year} inputmode="numeric" required/>
    <Field label="To year" value={edit @line.last_year} inputmode="numeric" required/>
  </div>
}
