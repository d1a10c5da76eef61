import ./samples { characters_in }
import ./shorten { wreck_name }

test "the old plotter gets capitals that it has" {
  expect wreck_name("Blåbær ø", :old) == "BLÅBÆR Ø"
  expect wreck_name("Bla\u{30a} Café", :old) == "BLÅ CAFE"
  expect wreck_name("Čáđŋŧöäß", :old) == "CADNTØÆS"
  expect wreck_name("ĐÐŊŦÞþß", :old) == "DDNTTTSS"
  expect wreck_name("Per's[2,5]", :old) == "PERS 2.5"
  expect wreck_name("Вардё ⚓", :old) == ""
}

test "a stroke or a separate accent doesn't break a name in two" {
  expect wreck_name("Pawła", :old) == "PAWLA"
  expect wreck_name("Čuâǥǥas", :old) == "CUAGGAS"
  expect wreck_name("Skjæ\u{308}r", :old) == "SKJÆR"
  expect wreck_name("aŁłǤǥa", :old) == "ALLGGA"
}

test "a letter under any accent is still one letter of its word" {
  letter = each("abcdefghijklmnopqrstuvwxyzæøåäöđðŋŧþłǥAJÆÅŁǤ".char_list())
  plain = words_of("x{letter}x", :old)
  for accent in characters_in("M") {
    name = "x{letter}{accent}x"
    words = words_of(name, :old)
    expect words.map(word => word.char_count()) == [3]

    // An accent that's joined may make another letter, as the ring does in Å.
    if unicode.nfc(name) == name { expect words == plain }
  }
}

test "the new plotter keeps a name, apart from what can't be seen" {
  expect wreck_name("Vrak ved Čáhcesuolu", :new) == "Vrak ved Čáhcesuolu"
  expect wreck_name(" a\u{200b}b\n\u{1b} c ", :new) == "ab c"
}

test "an apostrophe that keeps two numbers apart becomes a space" {
  expect wreck_name("Vrak 12'5", :old) == "12 5"
  expect wreck_name("68°09’5", :old) == "68 09 5"
  expect wreck_name("12''5", :old) == "12 5"
  expect wreck_name("'87/'88", :old) == "87/ 88"
  expect wreck_name("12'N 5'", :old) == "12N 5"
}

test "any name ends up in the old plotter's letters" (name: Text) {
  expect wreck_name(name, :old).char_list().all(letter => old_byte(letter) is not none)
}
