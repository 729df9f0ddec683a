test "the gazetteer has each country's historic counties, and no two share a key" {
  counts = ["England", "Wales", "Scotland", "Ireland"].map(country => {
    listed.count(entry => entry.name.ends_with(", {country}"))
  })

  expect counts == [40, 13, 33, 32]  // England's are its 39, and London.
  expect Set.of(listed.map(entry => key(entry.name))).size == listed.size
  expect Set.of(regions.map(entry => key("Ross, {entry.name}"))).size == regions.size
}

test "a county is on the list, or else in a state or country that is" {
  expect is_county(each("Kent, England", "Cork, Ireland", "Kent, Michigan", "Østfold, Norway"))
  expect not is_county(each("", "Kent", "Kemt, England", "Kent, UK", "Ross, OH", "County, Ohio"))
  expect not is_county("Chillicothe, Ross, Ohio")
}

test "a place is the same however its name is dressed" {
  expect key(each("Ross County, Ohio", "ross, Ohio", "Ross Co., Ohio")) == key("Ross, Ohio")
  expect key("Saint Louis, Missouri") == key("St. Louis, Missouri")
  expect key("Orleans Parish, Louisiana") == key("Orleans, Louisiana")
  expect key("De Kalb, Georgia") == key("DeKalb, Georgia")
}

test "it makes no difference what's between the words of a county's name" {
  (plain, dressed) = each(
    ("St Maurice", "Saint Maurice"),
    ("Ste Genevieve", "Sainte Genevieve"),
    ("Seine St Denis", "Seine Saint Denis"),
    ("St Louis", "SAINT LOUIS COUNTY"),
    ("Van Wert", "Co Van Wert"),
    ("Orleans", "Orleans Parish"),
  )

  gap = each(" ", "  ", "-", " - ", "–", ".", ". ", "\u{a0}")
  county = "{dressed.replace(" ", gap)}, Ohio"
  expect is_county(county) and key(county) == key("{plain}, Ohio")
}

test "counties of one name in two states are different places" {
  expect key("Kent, England") != key("Kent, Michigan")
  expect key("Ohio West, Virginia") != key("Ohio, West Virginia")
}

test "a county is suggested by the start of its name, or of an old or short one" {
  expect suggest(each("york", "Yorks", "yorkshire, eng")) == ["Yorkshire, England"]
  expect suggest("Salop") == ["Shropshire, England"]
  expect suggest(each("Co. Cork", "County Cork")) == ["Cork, Ireland"]
  expect suggest("Co") == ["Cornwall, England", "Cork, Ireland"]
  expect suggest("king's") == ["Offaly, Ireland"]
  expect suggest("ross, oh") == ["Ross, Ohio"]
  expect suggest("van wert, Ohio") == ["Van Wert, Ohio"]
  expect suggest("Weld, CO") == ["Weld, Colorado", "Weld, Connecticut"]
  expect suggest("Essex, MA")[0] == "Essex, Massachusetts"
  expect suggest("Perth, WA") == ["Perth, Washington", "Perth, Western Australia"]
  expect suggest("Atlantis").is_empty()
}

test "a county that can only be one place is filled in" {
  expect meant_by(each("salop", "Salop, Eng", "Shropshire, UK")) == "Shropshire, England"
  expect meant_by(each("ross, oh", "Ross, Ohio ")) == "Ross, Ohio"
  expect meant_by("Poltava, Ukraine") == "Poltava, Ukraine"
  expect meant_by(each("", "Co", "Medway, UK", "Perth, WA")) is none
}

test "whatever is suggested is accepted" (name: Text, has_comma: Bool) {
  typed = if has_comma { "{name}, " } else { name }
  expect suggest(typed).all(county => is_county(county))
}

test "no way of writing a British or Irish county's country sends it abroad" {
  (country, ways) = each(
    ("England", "England/Eng/UK/U.K./GB/Britain/Great Britain/United Kingdom"),
    ("Wales", "Wales/UK/GB/United Kingdom"),
    ("Scotland", "Scotland/Scot/UK/GB/United Kingdom"),
    ("Ireland", "Ireland/Ire/Éire/NI/N. Ireland/Northern Ireland/UK"),
  )

  for entry in listed.filter(it => it.name.ends_with(country)) {
    for way in ways.split('/') {
      offered = suggest("{entry.name.cut(',').0}, {way}")
      expect offered.has(entry.name) and offered.all(name => listed.any(it => it.name == name))
    }
  }
}

test "a typed county is only filled in with a state or country that was named in full" {
  for region in regions {
    for size in 0..=region.name.size {
      typed = region.name[..size]
      meant = meant_by("Lake, {typed}") else continue
      named = regions.filter(it => it.spellings.has(spelling(typed)))
      expect named.map(it => "Lake, {it.name}") == [meant]
    }
  }
}
