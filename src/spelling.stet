// Spells a name in the letters that a plotter can show.
import unicode
import ./plotter { Plotter, old_byte }
import ./tokens { read_tokens, would_run_together }

// Returns the name's words, in characters that the plotter can show.
pub fn words_of(name: Str, plotter: Plotter) -> List<Text> {
  var spelled = ""
  for letter in unicode.nfc(name).chars {
    if letter.is_unsafe_to_print() {
      spelled.add(" ")
    } else if not unicode.is_default_ignorable(letter) {
      spelled.add(if plotter is :old { old_spelling(letter) } else { "{letter}" })
    }
  }

  words = unicode.words(spelled).map(word => copy word)
  if plotter is :old { words.flat_map(word => without_apostrophes(word)) } else { words }
}

// An apostrophe is dropped, as in PERS, unless a gap is needed there, as in 12 5 or IKKE HER.
fn without_apostrophes(word: Str) -> List<Text> {
  var words = List<Text>()
  for after in word.split('\'').filter(piece => not piece.is_empty()) {
    if edit words.last() is some(before) and may_join(before, after) {
      before.add(after)
    } else {
      words.push(after)
    }
  }

  words
}

fn may_join(before: Text, after: Text) -> Bool {
  read = read_tokens([before, after])
  not would_run_together(read[0], read[1])
}

// An accent is looked for both before and after the change to capitals, which can make a letter of
// one (U+0345) or take one off its letter (ǰ).
fn old_spelling(letter: Char) -> Text {
  if is_accent(letter) { return "" }

  var spelled = ""
  for capital in unicode.upper("{letter}").chars {
    if old_byte(capital) is not none {
      spelled.push_char(capital)
    } else if stand_in(capital) is some(other) {
      spelled.add(other)
    } else if not is_accent(capital) {
      unaccented = unicode.nfd("{capital}").char_list()[0]
      spelled.push_char(if old_byte(unaccented) is none { ' ' } else { unaccented })
    }
  }

  spelled
}

fn is_accent(letter: Char) -> Bool {
  unicode.category(letter) is :nonspacing_mark | :spacing_mark | :enclosing_mark
}

// Swedish, Sámi, Icelandic and Polish letters for which dropping an accent won't do, and
// punctuation that doesn't end a word.
table stand_in(capital: Char) -> Str? {
  'Ä'         => "Æ"
  'Ö'         => "Ø"
  'Đ' or 'Ð'  => "D"
  'Ǥ'         => "G"
  'Ł'         => "L"
  'Ŋ'         => "N"
  'Ŧ' or 'Þ'  => "T"
  ','         => "."
  '\'' or '’' => "'"
  else        => none
}
