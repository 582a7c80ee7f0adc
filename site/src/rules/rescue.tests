fn ids_in(text: Str) -> List<Text> { good_aims_in(text).keys() }

test "an aim is read whatever its spacing, its order or its extra fields" {
  text = "\{ \"aims\" : \{\n \"kite\" : \{ \"tilt\" : -35, \"stars\": 3, \"spot\" : 10 }\n } }"
  expect good_aims_in(text).get("kite") == Aim { spot: 10, tilt: -35 }
}

test "text that's cut off anywhere keeps each aim that's whole" {
  (first, second) = (`{"aims":{"prism":{"spot":110,"tilt":-135}`, `,"kite":{"spot":10,"tilt":-35}`)
  text = first + second + "}}"
  for size in 0..=text.size {
    ids = ids_in(text.first_bytes(size))
    expect ids.has("prism") == (size >= first.size)
    expect ids.has("kite") == (size >= first.size + second.size)
  }
}

test "a damaged aim neither borrows nor hides its neighbor's" {
  prism = `"prism":{"spot":110,"tilt":-135}`
  damaged = each(`"kite":null`, `"kite":{"spot":10,"tilt":-35`, `"prism":{"spot":10,"tilt":-35}`)
  expect ids_in(each("{damaged},{prism}", "{prism},{damaged}")) == ["prism"]
}
