import ../share/line { County, Surname }
import ../share/pair { Pair }
import ./samples { about, add_link, kent, knowles, line_in, thread_by }

fn with_link() -> State {
  var db = State {}
  add_link(edit db, knowles())
  db
}

fn verdict(line: Line, label: Line) -> Likeness? {
  found = compare(with_link(), line, label)
  expect compare(with_link(), label, line) == found
  found
}

test "surnames match by their spelling, their code or a link" {
  expect verdict(kent("O'Brien"), kent("obrien")) == :same_spelling
  expect verdict(kent("Smith"), kent("Smyth")) == :same_code
  expect verdict(kent("Knowles"), kent("NOLES")) == :linked
  expect verdict(kent("Smith"), kent("Jones")) is none
}

test "a link joins only the two spellings that it names" {
  expect verdict(kent("Knowles"), kent("Nolles")) is none

  var db = with_link()
  add_link(edit db, Pair { first: "Noles", second: "Oles" })
  expect compare(db, kent("Knowles"), kent("Oles")) is none
}

test "one shared year is enough, and none isn't" {
  surname = each("Knowles", "Noles")
  expect verdict(kent("Knowles", 1800, 1850), kent(surname, 1850, 1900)) is not none
  expect verdict(kent("Knowles", 1000, 2100), kent(surname, 1825, 1825)) is not none
  expect verdict(kent("Knowles", 1800, 1850), kent(surname, 1851, 1900)) is none
}

test "nothing matches in another county" {
  county: County = each("Sussex, England", "Kent, Michigan")
  expect verdict(kent("Knowles"), line_in(county, each("Knowles", "Noles"), 1800, 1850)) is none
}

// ## A slow model
// It has its own answers for a few surnames and counties, and shares no code with the forum.

table Name | surname: Str | code: Str {
  knowles  | "Knowles"    | "K542"
  knolls   | "Knolls"     | "K542"
  noles    | "Noles"      | "N420"
  nolles   | "Nolles"     | "N420"
  oles     | "Oles"       | "O420"
}

table Place   | county: Str         | id: Int {
  ross        | "Ross, Ohio"        | 1
  ross_county | "Ross County, Ohio" | 1
  kent        | "Kent, England"     | 2
}

type Few = Int where 0 <= it <= 3

pub data Sketch { name: Name, place: Place, start: Few, length: Few }

pub fn Sketch.line(self) -> Line {
  line_in(County(@place.county), Surname(@name.surname), 1800 + @start, 1800 + @start + @length)
}

pub fn Sketch.is_same_as(self, other: Sketch) -> Bool {
  (@name, @place.id, @start, @length) == (other.name, other.place.id, other.start, other.length)
}

pub data Joined { one: Name, other: Name }

pub fn Joined.pair(self) -> Pair {
  Pair { first: Surname(@one.surname), second: Surname(@other.surname) }
}

pub fn Joined.shares_code(self) -> Bool { @one.code == @other.code }

pub fn model_matches(a: Sketch, b: Sketch, links: [Joined]) -> Bool {
  share_year = any year in a.start..=a.start + a.length { b.start <= year <= b.start + b.length }
  is_linked = links.has(Joined { one: a.name, other: b.name })
    or links.has(Joined { one: b.name, other: a.name })
  a.place.id == b.place.id and share_year and (a.name.code == b.name.code or is_linked)
}

test "a line finds just the threads that the model does, each once" (
  line: Sketch,
  labels: List<Sketch>,
  links: List<Joined>,
) {
  var db = State {}, expected = List<Int>()
  for link in links { add_link(edit db, link.pair()) }
  for number, label in labels {
    db.threads.put(number, thread_by("ann", question: about(label.line())))

    if model_matches(line, label, links) { expected.push(number) }
  }

  expect threads_for(db, line.line()).sorted() == expected
}
