// The fields of a line, for a research list or a query's label.
import editing { Draft }
import ../../share/line { Line }
import ./layout { Field }

pub view LineFields(edit line: Draft<Line>) {
  <div class="line-fields">
    <Field label="Surname" value={edit @line.surname} required autocomplete="off"/>
    <Field label="County" value={edit @line.county} required/>
    <Field label="From year" value={edit @line.first_year} inputmode="numeric" required/>
    <Field label="To year" value={edit @line.last_year} inputmode="numeric" required/>
  </div>
}
