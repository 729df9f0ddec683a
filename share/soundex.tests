test "the examples in the National Archives' guide have the codes that it gives" {
  expect code("Washington") == "W252"
  expect code("Lee") == "L000"
  expect code("Gutierrez") == "G362"  // A doubled letter counts once.
  expect code("Jackson") == "J250"    // So do neighbors that have the same digit.
  expect code("Pfister") == "P236"    // That includes the first letter.
  expect code("Tymczak") == "T522"    // A vowel parts them.
  expect code("Ashcraft") == "A261"   // An H doesn't.
  expect code("VanDeusen") == "V532"
}

test "case, accents and punctuation make no difference" {
  expect code(each("O'Brien", "o’brien", "O Brien", " OBRIEN ")) == "O165"
  expect spelling("Müller-Strauß") == "MULLERSTRAUSS"
  expect code("Ångström") == code("Angstrom")
  expect code(each("", "?", "Иванов")) == ""
}

test "the code misses some spellings, which is what links are for" {
  expect code("Knowles") != code("Noles")
  expect code("Thompson") != code("Thomson")
}

// The rule as it's usually taught, in whole passes over the name.
fn textbook_code(letters: Str) -> Text {
  //        ABCDEFGHIJKLMNOPQRSTUVWXYZ
  digits = "01230120022455012623010202"
  kept = letters[..1] + letters[1..].replace("H", "").replace("W", "")
  var row = kept.bytes.map(letter => digits[letter - 'A']).utf8_lossy()
  for digit in 0..=6 {
    while row.contains("{digit}{digit}") { row = row.replace("{digit}{digit}", "{digit}") }
  }

  Text((letters[..1] + row[1..].replace("0", "") + "000")[..4])
}

test "any name has the code that the textbook gives it" (first: u8, rest: List<u8>) {
  letters = ([first] + rest).map(number => 'A' + number % 26).utf8_lossy()
  expect code(letters) == textbook_code(letters)
}

test "every name of three letters has the code that the textbook gives it" {
  for number in 0..26 * 26 * 26 {
    letters = [number / 676, number / 26 % 26, number % 26].map(at => 'A' + u8(at)).utf8_lossy()
    expect code(letters) == textbook_code(letters)
  }
}
