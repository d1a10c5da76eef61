fn named(names: [Text], plotter: Plotter) -> List<Text> {
  distinct_names(names.map(name => Wish { name, generic: "Vrak" }), plotter)
}

test "repeated names are numbered" {
  expect named(["Flu", "FLU", "flu"], :old) == ["FLU", "FLU#2", "FLU#3"]
  expect named(["Flu", "FLU", "flu"], :new) == ["Flu", "FLU#2", "flu#3"]
  expect named(["Storholmen", "Storholmsund"], :old) == ["STORHOLM", "STORHO#2"]
  expect named(["Bøyen 12", "Bøyen 12"], :old) == ["BØYEN 12", "BØY 12#2"]
  expect named(["WPT00123", "WPT00123"], :old) == ["WPT00123", "W00123#2"]
}

test "a first number with no room beside the # is left out, with all the others" {
  expect named(["Vrak 20240109", "Vrak 20240109"], :old) == ["20240109", "VRAK#2"]
  expect named(["Flua 1234567 12", "Flua 1234567 12"], :old) == ["1234567", "FLUA#2"]
  expect named(["WPT1234567", "WPT1234567"], :old) == ["W1234567", "WPT#2"]
  expect named(["1234567-89", "1234567-89"], :old) == ["1234567", "VRAK#2"]
  expect named(["N1234567V", "N1234567V"], :old) == ["N1234567", "N V#2"]
  expect named(List.filled(10, "Flua 123456"), :old)[8..] == ["123456#9", "FLUA#10"]
}

test "a name that already fits stays with its owner" {
  expect named(["Storholmen", "STORHOLM"], :old) == ["STORHO#2", "STORHOLM"]
  expect named(["FLU", "FLU", "FLU#2"], :old) == ["FLU", "FLU#3", "FLU#2"]
}

expect named(["", " ", "⚓"], :old) == ["VRAK", "VRAK#2", "VRAK#3"]

test "a name that's one letter under too many accents counts as blank" {
  // This takes 31 bytes in a file, and 61 once it's normalized.
  expect named(["x" + "\u{344}".repeat(15)], :new) == ["Vrak"]

  // This fits, but not beside a number.
  piled = "x" + "\u{316}".repeat(15)
  expect named([piled, piled], :new) == [piled, "Vrak#2"]
}

test "a full plotter of one name" {
  names = named(List.filled(500, "Storholmen"), :old)
  expect [names[8], names[9], names[98], names[99], names[499]]
    == ["STORHO#9", "STORH#10", "STORH#99", "STOR#100", "STOR#500"]
}

test "a full plotter of one warning" {
  names = named(List.filled(500, "12 ikkje ankre"), :old)
  expect names == ["12 IKKE"] + List.filled_by(499, index => "IKKE#{index + 2}")
}

test "every name fits, and isn't blank" (plotter: Plotter, wanted: List<Text>) {
  for name in named(wanted + wanted, plotter) {
    expect fits(name, plotter, plotter.name_size) and name == name.trim() and not name.is_empty()
  }
}

// These clash with each other in every way: as they are, once shortened, and once numbered.
table Clashing | wanted: Str {
  capitals     | "FLU"
  small        | "flu"
  numbered     | "FLU#2"
  exact        | "STORHOLM"
  long         | "Storholmen"
  cut          | "STORHO#2"
  blank        | ""
  generic      | "VRAK"
}

test "a name that fits goes to the first who wants it, and only a clash is numbered" (
  plotter: Plotter,
  wishes: List<Clashing>,
) {
  wanted = wishes.map(each => copy each.wanted)
  names = named(wanted, plotter)
  spelled = wanted.map(name => if name == "" { "VRAK" } else { name.upper_ascii() })
  for index, name in names {
    if spelled[index].size <= plotter.name_size and not spelled[..index].has(spelled[index]) {
      expect name.upper_ascii() == spelled[index]
    }

    alone = named([wanted[index]], plotter)[0]
    expect name == alone or names.any(other => other.equals_no_case_ascii(alone))
  }
}
