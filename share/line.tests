import unicode

test "a surname is one name, in letters that Soundex can code" {
  expect is_surname(each("Smith", "O’Brien", "St. John", "Lloyd-Jones", "Müller", "Łoś", " Ng "))
  expect not is_surname(each("", " ", "-", "Smith, Jones", "Smith/Smyth", "R2D2", "Иванов"))
  expect is_surname("a".repeat(40)) and not is_surname("a".repeat(41))
}

// The letters beyond A to Z in the Latin alphabets of the gazetteer's countries.
const letters: Str =
  "áàâäãåāăąæćčçďđðéèêëēėęěẹġğģħíìîïīįıịķĺľļłńňñņŋóòôöõøōőọœŕřśšşșṣßťţțŧþúùûüūůűųụŵýÿŷźżžɛɔɓɗƙ"

test "each letter of a listed country's alphabet is accepted, and none is skipped" {
  var refused = List<Text>()
  for letter in letters.chars {
    for name in ["{letter}", unicode.upper("{letter}")] {
      if not (is_surname(name) and counties.is_county("{name}, Iceland")) { refused.push(name) }
    }
  }

  expect refused == []
}

type Piece = th | a | f | s | t | h | gap

test "wherever Þ or þ is in a surname or a county, it's the same as th" (pieces: List<Piece>) {
  plain =
    pieces[..min(pieces.size, 18)].map(it => if it is :gap { "-" } else { it.name }).join("") + "th"
  name = plain.replace("th", each("Þ", "þ"))
  expect is_surname(name) and soundex.spelling(name) == soundex.spelling(plain)
  expect soundex.code(name) == soundex.code(plain)

  county = "{name}, Iceland"
  expect counties.is_county(county) and counties.key(county) == counties.key("{plain}, Iceland")
}

test "a line is summed up in words" {
  line = Line { surname: "Smith", county: "Kent, England", first_year: 1800, last_year: 1850 }
  expect line.summary() == "Smith of Kent, England, 1800–1850"
  expect Line { ..line, last_year: 1800 }.years() == "1800"
}
