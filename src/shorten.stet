// Spells a name in a plotter's letters, and shortens it the way a skipper might.
import unicode
import ./plotter { Plotter, old_byte }

// Returns the name's words, in characters that the plotter can show.
pub fn words_of(name: Str, plotter: Plotter) -> List<Text> {
  var spelled = ""
  for letter in unicode.nfc(name).chars {
    if letter.is_unsafe_to_print() {
      spelled.add(" ")
    } else if not unicode.is_default_ignorable(letter) {
      spelled.add(if plotter is :old { old_spelling(letter) } else { "{letter}" })
    }
  }

  unicode.words(spelled).map(word => copy word)
}

// An accent is looked for both before and after the change to capitals, which can make a letter of
// one (U+0345) or take one off its letter (ǰ).
fn old_spelling(letter: Char) -> Text {
  if is_accent(letter) { return "" }

  var spelled = ""
  for capital in unicode.upper("{letter}").chars {
    if old_byte(capital) is not none {
      spelled.push_char(capital)
    } else if stand_in(capital) is some(other) {
      spelled.add(other)
    } else if not is_accent(capital) {
      unaccented = unicode.nfd("{capital}").char_list()[0]
      spelled.push_char(if old_byte(unaccented) is none { ' ' } else { unaccented })
    }
  }

  spelled
}

fn is_accent(letter: Char) -> Bool {
  unicode.category(letter) is :nonspacing_mark | :spacing_mark | :enclosing_mark
}

// Swedish, Sámi, Icelandic and Polish letters for which dropping an accent won't do, and
// punctuation that doesn't end a word.
table stand_in(capital: Char) -> Str? {
  'Ä'         => "Æ"
  'Ö'         => "Ø"
  'Đ' or 'Ð'  => "D"
  'Ǥ'         => "G"
  'Ł'         => "L"
  'Ŋ'         => "N"
  'Ŧ' or 'Þ'  => "T"
  ','         => "."
  '\'' or '’' => ""
  else        => none
}

pub fn fits(name: Str, plotter: Plotter, room: Int) -> Bool {
  match plotter {
    :old => name.char_count() <= room
    :new => name.size <= room
  }
}

table compass_point(word: Str) -> Str? {
  "nord" or "nordre"           => "N"
  "sør" or "søre" or "søndre"  => "S"
  "øst" or "østre" or "austre" => "Ø"
  "vest" or "vestre"           => "V"
  "nordøst"                    => "NØ"
  "nordvest"                   => "NV"
  "sørøst"                     => "SØ"
  "sørvest"                    => "SV"
  else                         => none
}

const small_words: List<Text> = ["av", "for", "fra", "i", "og", "på", "til", "ved"]

// A word isn't trimmed to fewer letters than this.
const shortest_word = 3

// Applies each way of shortening in turn, and stops as soon as the name fits. `generic` is the word
// for this kind of mark, which the plotter's symbol already shows.
pub fn shorten(words: [Text], generic: Str, plotter: Plotter, room: Size) -> Text {
  claim fits(result, plotter, room)

  var short = copy words
  if not fits(short.join(" "), plotter, room) {
    short = without(short, word => small_words.has(unicode.lower(word)))
      .map(word => copy compass_point(unicode.lower(word)) else word)
  }

  if not fits(short.join(" "), plotter, room) {
    short = without(short, word => unicode.equals_no_case(word, generic))
  }

  while not fits(short.map(word => shortest(word)).join(" "), plotter, room)
    and drop_word(edit short) {}
  while not fits(short.join(" "), plotter, room) and trim_longest(edit short) {}

  var name = short.join(" ")
  while not fits(name, plotter, room) or name.ends_with(" ") { name = cut_once(name) }
  name
}

// Leaves out the words that match, unless that's all of them.
fn without(words: [Text], matches: fn(Str) -> Bool) -> List<Text> {
  if words.all(word => matches(word)) {
    copy words
  } else {
    words.filter(word => not matches(word))
  }
}

// The last word goes last, since it tends to name the place. Returns false if none can go.
fn drop_word(edit words: List<Text>) -> Bool {
  last = words.find_last_where(word => trimmable_size(word) >= shortest_word)
    else return drop_word_for_number(edit words)
  if words.size == 1 { return false }
  words.remove(
    words[..last].find_last_where(word => trimmable_size(word) >= shortest_word) else last
  )
  true
}

// Even the shortest words go before a number does. Returns false if none can go.
fn drop_word_for_number(edit words: List<Text>) -> Bool {
  if not words.any(word => has_digit(word)) { return false }
  words.remove(words.find_where(word => not has_digit(word)) else return false)
  true
}

// The last resort. It cuts letters from the end, around any numbers, and then whole numbers, since
// a part of one reads as another number. Only a number that's all that's left loses a digit.
fn cut_once(name: Str) -> Text {
  letters = unicode.graphemes(name).list()
  for at in reverse 0..letters.size {
    if is_spare(letters, at) { return letters[..at].join("") + letters[at + 1..].join("") }
  }

  end = letters.find_last_where(letter => not has_digit(letter)) else letters.size - 1
  letters[..end].join("")
}

// Can this letter go without changing a number? One that keeps two numbers apart can't.
fn is_spare(letters: [Str], at: Size) -> Bool {
  if has_digit(letters[at]) { return false }
  if at == letters.size - 1 { return true }
  is_between_digits = at > 0 and has_digit(letters[at - 1]) and has_digit(letters[at + 1])
  letters[at] != " " and not is_between_digits
}

// Returns false if every word is as short as it may get.
fn trim_longest(edit words: List<Text>) -> Bool {
  longest = words.find_max_by(word => trimmable_size(word)) else return false
  if trimmable_size(words[longest]) <= shortest_word { return false }
  words[longest] = without_last_letter(words[longest])
  true
}

fn shortest(word: Str) -> Text {
  if trimmable_size(word) == 0 {
    copy word
  } else {
    copy unicode.first_graphemes(word, shortest_word)
  }
}

// Numbers are spared, like compass points, since they tell one mark from its neighbor.
fn trimmable_size(word: Str) -> Int {
  if has_digit(word) { 0 } else { unicode.grapheme_count(word) }
}

fn has_digit(text: Str) -> Bool { text.bytes.any(byte => byte.is_digit()) }

fn without_last_letter(text: Str) -> Text {
  copy unicode.first_graphemes(text, unicode.grapheme_count(text) - 1)
}
