import ./samples { characters_in }
import ./spelling { words_of }

pub fn wreck_name(name: Str, plotter: Plotter) -> Text {
  shorten(words_of(name, plotter), "Vrak", plotter, plotter.name_size)
}

test "a name is shortened only as far as it has to be" {
  expect wreck_name("Vrak i V", :old) == "VRAK I V"
  expect wreck_name("Vrak i nord", :old) == "VRAK N"
  expect wreck_name("Vrak ved Storholmen", :old) == "STORHOLM"
  expect wreck_name("Søndre Storholmen", :old) == "S STORHO"
  expect wreck_name("Storholmen lykt", :old) == "STO LYKT"
  expect wreck_name("Gamle store tråleren", :old) == "GAM TRÅL"
  expect wreck_name("Hjem til Røst", :old) == "HJE RØST"
  expect wreck_name("Fra Røst til Værøy", :old) == "RØS VÆRØ"
}

test "numbers and compass points outlast words" {
  expect wreck_name("Storholmen 12", :old) == "STORH 12"
  expect wreck_name("Gamle tråleren nordøst 2", :old) == "TRÅ NØ 2"
  expect wreck_name("1234567 89", :old) == "1234567"
}

test "a number isn't cut to make room for letters" {
  expect wreck_name("Heftet105", :old) == "HEFTE105"
  expect wreck_name("Garnlenke12", :old) == "GARNLE12"
  expect wreck_name("Ny båe NV 120", :old) == "NV 120"
  expect wreck_name("Garn 2024 nr 15", :old) == "2024 15"
  expect wreck_name("Vrak 45m NØ 120", :old) == "45M 120"
}

test "a number that doesn't fit is left out, and isn't cut to another number" {
  expect wreck_name("Teine 2024 1234", :old) == "2024"
  expect wreck_name("Vrak 12.03.2024", :old) == "12.03"
}

test "a decimal number or a fraction stays or goes whole" {
  expect wreck_name("Vrak 1987 0,75 nm", :old) == "1987"
  expect wreck_name("Vrak 2024 10.5 nm", :old) == "2024"
  expect wreck_name("Vrak 12345 3/4", :old) == "12345"
  expect wreck_name("1111 2222 3333 4444 5555 666 12½", :new) == "1111 2222 3333 4444 5555 666"
}

test "cutting the letters between two numbers doesn't make a decimal number of them" {
  expect wreck_name("1234.-567", :old) == "1234 567"
  expect wreck_name("1234/m567", :old) == "1234 567"
}

test "a decimal number that's longer than the whole name loses only its last digits" {
  expect wreck_name("Vrak 68,1502345", :old) == "68.15023"
  expect wreck_name("Vrak 1234567,89", :old) == "1234567"
}

test "the first \"ikke\" outlasts everything else, whatever is beside it" {
  expect wreck_name("Ikke ankre nord", :old) == "IKKE N"
  expect wreck_name("Ikke gå nordvest", :old) == "IKKE NV"
  expect wreck_name("Ikke, ankre", :old) == "IKKE ANK"
  expect wreck_name("Ikke-ankre", :old) == "IKKE-ANK"
  expect wreck_name("Ankring-ikke", :old) == "ANK-IKKE"
  expect wreck_name("Ankre'ikke", :old) == "ANK IKKE"
  expect wreck_name("1111 2222 3333 4444 5555 ikke\u{1f3fb}", :new)
    == "1111 2222 3333 4444 5555 ikke"
  expect wreck_name("12 345 ikke", :old) == "12 IKKE"
  expect wreck_name("Ikke 12.03.2024", :old) == "IKKE 12"
  expect wreck_name("Ikke 257012340", :old) == "IKKE"
  expect wreck_name("Ikke ankre ikke fiske", :old) == "IKKE FIS"
}

test "\"ikkje\" becomes \"ikke\" only in a name that's too long" {
  expect wreck_name("Ikkje nå", :old) == "IKKJE NÅ"
  expect wreck_name("Ikkje 2024", :old) == "IKKE"
  expect wreck_name("Ikkje ankre, og IKKJE sette garn her", :new)
    == "Ikke ankre, IKKE sette garn her"
}

test "a compass point isn't cut into another by what's beside it" {
  expect wreck_name("Vrak nordøst, Røst", :old) == "NØ. RØST"
  expect wreck_name("Skrova-NNØ", :old) == "SKROVA-"
  expect wreck_name("Værøy-sør", :old) == "VÆRØY-S"
  expect wreck_name("Vrak NNØ123456", :old) == "123456"
  expect wreck_name("Vrak 200m/nordaust", :old) == "200M/NØ"
  expect wreck_name("NNØ SSV VNV", :old) == "NNØ SSV"
}

test "a word that only looks like a compass point is trimmed like any other" {
  expect wreck_name("Nordøstbåen Røst", :old) == "NOR RØST"
  expect wreck_name("Nord-Fugløy lykt", :old) == "NOR LYKT"
  expect wreck_name("Naust ved Røst", :old) == "NAU RØST"
  expect wreck_name("Østvest Røst", :old) == "ØST RØST"
}

test "the new plotter's limit is in bytes" {
  expect wreck_name("å".repeat(17), :new) == "å".repeat(16)
}

// A name is any row of these, so its numbers may stand alone, be inside a word or be in a date.
table Piece | spelled: Str {
  space     | " "
  dot       | "."
  comma     | ","
  slash     | "/"
  hyphen    | "-"
  minutes   | "'"
  letter    | "m"
  tiny_word | " nr "
  compass   | " nordvest "
  warning   | " ikke "
  own_kind  | "Vrak "
  word      | "Storholmen"
  digit     | "7"
  number    | "105"
}

type Room = Int where 1 <= it <= 32

fn name_from(pieces: [Piece]) -> Text { pieces.map(piece => piece.spelled).join("") }

// Returns each number or date, with a point for a comma.
fn numbers_in(name: Str) -> List<Text> {
  letters = name.replace(",", ".").char_list()
  var spaced = ""
  for at, letter in letters {
    is_inside = [at - 1, at + 1].all(beside => letters.get(beside) is some('0'..='9'))
    spaced.push_char(
      if letter.is_digit() or (letter is '.' | '/' and is_inside) { letter } else { ' ' }
    )
  }

  spaced.words().map(number => copy number)
}

// Returns the numbers that fit, from the first on. Only a date may lose its last parts.
fn numbers_that_fit(numbers: [Text], room: Int) -> List<Text> {
  var kept = List<Text>()
  for number in numbers {
    is_date = number.count(".") + number.count("/") >= 2
    var shown = copy number
    while (kept + [shown]).join(" ").size > room {
      joint = shown.bytes.find_last_where(byte => not byte.is_digit()) else return kept
      if not is_date { return kept }
      shown.truncate(joint)
    }

    kept.push(shown)
    if shown != number { break }
  }

  kept
}

test "a name keeps as many of its numbers as there's room for, each of them whole and apart" (
  pieces: List<Piece>,
  plotter: Plotter,
  room: Room,
) {
  name = name_from(pieces)
  numbers = numbers_in(name)
  left = if pieces.has(:warning) { room - "ikke ".size } else { room }
  var expected = numbers_that_fit(numbers, left)

  // A number is cut only if it has the plotter's whole name to itself, and is still too long.
  if expected.is_empty() and left == room >= plotter.name_size and numbers.first() is some(first) {
    expected = [first.first_bytes(room).trim_chars(ascii_set("./"))]
  }

  expect numbers_in(shorten(words_of(name, plotter), "Vrak", plotter, room)) == expected
}

// Returns every punctuation mark and symbol.
fn all_signs() -> List<Char> { characters_in("P") + characters_in("S") }

test "no sign is spelled in a way that joins two numbers, or parts one" {
  plotter = each(Plotter.all)
  for sign in all_signs() {
    for name in ["12{sign}5", "12{sign}{sign}5", "12{sign},5", "12/{sign}5"] {
      expect numbers_in(wreck_name(name, plotter)) == numbers_in(name)
    }
  }
}

test "a name whose first number has no room is shortened as if it had no numbers" (
  pieces: List<Piece>,
  plotter: Plotter,
  room: Room,
) {
  if room >= plotter.name_size { return }
  rest = name_from(pieces.filter(piece => piece is not :digit | :number))
  numbered = "{"9".repeat(room + 1)} {rest} 12,5 1.2.24"
  expect shorten(words_of(numbered, plotter), "Vrak", plotter, room)
    == shorten(words_of(rest, plotter), "Vrak", plotter, room)
}

table Warning | spelled: Str {
  small       | "ikke"
  capitals    | "IKKE"
  nynorsk     | "Ikkje"
}

// What may stand between a word and the rest of a name.
table Gap | spelled: Str {
  space   | " "
  comma   | ", "
  hyphen  | "-"
  point   | "."
  slash   | "/"
  bracket | "("
  shout   | "!!"
  quote   | "»"
  digit   | "2"
}

// The old plotter has the least room beside #500.
type NumberedRoom = Int where 4 <= it <= 32

fn says_ikke(name: Str) -> Bool {
  words = unicode.split_where(name, letter => not unicode.is_letter(letter))
  words.any(word => unicode.lower(word) is "ikke" | "ikkje")
}

// Are the short name's letters and digits all in the whole name, and in the same order?
fn is_in_order(short: Str, whole: Str) -> Bool {
  var rest = unicode.lower(whole).char_list()
  for letter in unicode.lower(short)
      .char_list()
      .filter(each => each.is_digit() or unicode.is_letter(each)) {
    rest.remove_range(0, (rest.find(letter) else return false) + 1)
  }

  true
}

test "a name that says \"ikke\" still says it, in its place, in any room" (
  before: List<Piece>,
  gaps: (Gap, Gap),
  warning: Warning,
  after: List<Piece>,
  plotter: Plotter,
  room: NumberedRoom,
) {
  middle = "{gaps.0.spelled}{warning.spelled}{gaps.1.spelled}"
  name = name_from(before) + middle + name_from(after)
  short = shorten(words_of(name, plotter), "Vrak", plotter, room)
  expect says_ikke(short) and is_in_order(short, name)
}

test "no sign beside \"ikke\" hides it" {
  (plotter, room) = each((Plotter.old, 8), (:old, 4), (:new, 12))
  for sign in all_signs() {
    expect says_ikke(shorten(words_of("Ankre{sign}ikke{sign}her", plotter), "Vrak", plotter, room))
  }
}

table Point | initials: Str | spelled: Str {
  n         | "N"           | "nord"
  nne       | "NNØ"         | "nord-nord-øst"
  ne        | "NØ"          | "nord-øst"
  ene       | "ØNØ"         | "øst-nord-øst"
  e         | "Ø"           | "øst"
  ese       | "ØSØ"         | "øst-sør-øst"
  se        | "SØ"          | "sør-øst"
  sse       | "SSØ"         | "sør-sør-øst"
  s         | "S"           | "sør"
  ssw       | "SSV"         | "sør-sør-vest"
  sw        | "SV"          | "sør-vest"
  wsw       | "VSV"         | "vest-sør-vest"
  w         | "V"           | "vest"
  wnw       | "VNV"         | "vest-nord-vest"
  nw        | "NV"          | "nord-vest"
  nnw       | "NNV"         | "nord-nord-vest"
}

// Returns the point's initials, and every way that NOTES.md has to spell it out.
fn Point.spellings(self) -> List<Text> {
  var spellings: List<Text> = [@spelled]
  if @spelled.ends_with("st") { spellings.push("{@spelled}re") }
  for (from, to) in [("sør", "syd"), ("øst", "aust"), ("-", "")] {
    // Each of these can be in a point twice, so it's changed at either place, and at both.
    for spelled in copy spellings {
      (start, some(rest)) = spelled.cut_text(from) else continue
      spellings.push("{start}{to}{rest}")
      spellings.push_unique("{start}{from}{rest.replace(from, to)}")
      spellings.push_unique(spelled.replace(from, to))
    }
  }

  spellings + [copy @initials]
}

expect Point.ene.spellings().size == 2 * 4 * 4 + 1

test "every spelling of every compass point is cut to its initials, which outlast words" {
  (point, plotter) = (each(Point.all), each(Plotter.all))
  expected = "{point.initials} 123"
  for spelled in point.spellings() {
    for name in ["Vrak {spelled} av Skrova 123", "Vrak Skrova {unicode.upper(spelled)} 123"] {
      expect shorten(words_of(name, plotter), "Vrak", plotter, expected.size) == expected
    }
  }
}

// None of these has a letter that a compass point has, apart from the e in "ikke".
table Filler | spelled: Str {
  word       | "Klipp "
  tiny_word  | "km "
  warning    | "ikke "
  number     | "105 "
  depth      | "7m "
}

type Fillers = List<Filler> where it.size <= 6

fn compass_letters(name: Str) -> List<Char> {
  unicode.lower(name)
    .replace("ikke", "")
    .char_list()
    .filter(letter => "nordsøyautve".contains("{letter}"))
}

test "a compass point is whole, or its initials, or gone, whatever is around it" (
  around: (Fillers, Fillers),
  gaps: (Gap, Gap),
  point: Point,
  plotter: Plotter,
  room: NumberedRoom,
) {
  before = around.0.map(filler => filler.spelled).join("").trim_end() + gaps.0.spelled
  after = gaps.1.spelled + around.1.map(filler => filler.spelled).join("")

  // One direction and a hyphen may begin a place name, which is trimmed like any word.
  if point.initials.char_count() == 1 and gaps.1 is :hyphen { return }

  for spelled in point.spellings() {
    short = shorten(words_of(before + spelled + after, plotter), "Vrak", plotter, room)
    left = compass_letters(short)
    expect left.is_empty()
      or left == compass_letters(spelled)
      or left == compass_letters(point.initials)
  }
}
