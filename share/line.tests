test "a surname is one name, in letters that Soundex can code" {
  expect is_surname(each("Smith", "O’Brien", "St. John", "Lloyd-Jones", "Müller", "Łoś", " Ng "))
  expect not is_surname(each("", " ", "-", "Smith, Jones", "Smith/Smyth", "R2D2", "Иванов"))
  expect is_surname("a".repeat(40)) and not is_surname("a".repeat(41))
}

test "a line is summed up in words" {
  line = Line { surname: "Smith", county: "Kent, England", first_year: 1800, last_year: 1850 }
  expect line.summary() == "Smith of Kent, England, 1800–1850"
  expect Line { ..line, last_year: 1800 }.years() == "1800"
}
