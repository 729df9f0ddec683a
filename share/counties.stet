// A county is written with its country or state, as in "Kent, England" or "Kent, Michigan", so
// that two of the same name are never confused.
import ./gazetteer
import ./soundex { spelling }

// A place in the gazetteer, and the spelling of each name that finds it.
data Entry { name: Text, spellings: List<Text> }

data Listed { name: Text, county: Entry, country: Entry }

const listed: List<Listed> = gazetteer.historic_counties.flat_map(((country_names, names)) => {
  country = entry_for(country_names)
  entries(names).map(county => Listed { name: "{county.name}, {country.name}", county, country })
})

const regions: List<Entry> = entries(gazetteer.regions)

fn entries(text: Str) -> List<Entry> { text.split(',').list().map(names => entry_for(names)) }

fn entry_for(names: Str) -> Entry {
  Entry {
    name: names.cut('/').0.trim(),
    spellings: names.split('/').list().map(name => spelling(name)),
  }
}

// Returns the letters of a county's name that matter. "Co. Cork" is "Cork", and "Saint Louis
// County" is "St. Louis".
fn core_of(name: Str) -> Text {
  spaced = soundex.fold(name).replace("-", " ").replace(".", " ")
  words = spaced.words().list().filter(word => is_part_of_name(word))
  spelling(words.join("")).replace("SAINT", "ST")
}

fn is_part_of_name(word: Str) -> Bool { spelling(word) is not "" | "COUNTY" | "CO" | "PARISH" }

pub fn is_county(text: Str) -> Bool {
  if listed.any(entry => entry.name == text) { return true }
  (name, some(region)) = text.cut_text(", ") else return false
  is_plain_name(name) and regions.any(entry => entry.name == region)
}

// Saved lines are checked against this, so it must never refuse a name that it once accepted.
fn is_plain_name(name: Str) -> Bool {
  soundex.is_plain(name)
    and name.char_count() <= 50
    and name.words().list().any(word => is_part_of_name(word))
}

// Two counties are the same place when they have the same key.
pub fn key(county: Str) -> Text {
  (name, region) = county.cut(',')
  "{core_of(name)},{spelling(region else "")}"
}

// For each key that some neighboring words of a search have, the positions of those words.
pub type Mentions { positions: Map<Text, Set<Int>> }

pub fn Mentions.new(words: [Text]) -> Mentions {
  var positions = Map<Text, Set<Int>>()
  for start in 0..words.size {
    for last in start..words.size {
      // A key skips whatever isn't a letter, so a year would pass for part of a name.
      if not soundex.is_plain(words[last].replace(",", "")) { break }
      edit naming = positions.get_or_insert(key(words[start..=last].join(" ")), Set())
      for at in start..=last { naming.add(at) }
    }
  }

  Mentions { positions }
}

// The positions of the words that name this county, with its country or state or without.
pub fn Mentions.of(self, county: Str) -> Set<Int> {
  whole = key(county)
  keys: List<Text> = ["{whole.cut(',').0},", whole]
  Set.of(keys.flat_map(it => @positions.get(it)?.keys() else []))
}

// Returns the counties that someone may mean by what they've typed so far.
pub fn suggest(typed: Str) -> List<Text> {
  (name, region) = typed.cut(',')
  region_start = spelling(region else "")

  // By itself, "Co" is the start of Cork or Cornwall, and isn't short for County.
  name_start = if core_of(name).is_empty() { spelling(name) } else { core_of(name) }
  found = listed
    .filter(it => it.county.is_found_by(name_start) and it.country.is_found_by(region_start))
    .map(it => copy it.name)
  if region is none or not is_plain_name(name) { return found }

  // "UK" isn't the start of Ukraine.
  if listed.any(it => it.country.spellings.has(region_start)) { return found }

  // "MA" is Massachusetts before it's the start of Maine.
  var fitting = regions.filter(entry => entry.is_found_by(region_start))
  fitting.sort_by(entry => not entry.spellings.has(region_start))
  found + fitting.map(entry => "{capitalized(name)}, {entry.name}")
}

// Returns the county to fill in for someone who has typed this and moved on without picking one.
// Any name is accepted abroad, so the start of a region isn't enough: "Aus" may not be Austria.
pub fn meant_by(typed: Str) -> Text? {
  [only] = suggest(typed) else return none
  region = spelling(typed.cut(',').1 else "")
  is_sure = listed.any(it => it.name == only) or regions.any(it => it.spellings.has(region))
  if is_sure { only } else { none }
}

fn Entry.is_found_by(self, start: Str) -> Bool { @spellings.any(it => it.starts_with(start)) }

fn capitalized(name: Str) -> Text {
  words = name.words().list().map(word => {
    first = word.first_bytes(1)
    first.upper_ascii() + word[first.size..]
  })

  words.join(" ")
}
