// Spells a name in the letters that a plotter can show.
import unicode
import ./plotter { Plotter, old_byte }
import ./tokens { read_tokens, would_run_together }

// Returns the name's words, in characters that the plotter can show.
pub fn words_of(name: Str, plotter: Plotter) -> List<Text> {
  visible = visible_text(name)
  spelled = if plotter is :old { in_old_letters(visible) } else { visible }
  unicode.words(spelled).map(word => copy word)
}

// A control character becomes a space, and an invisible one is dropped.
fn visible_text(name: Str) -> Text {
  var visible = ""
  for letter in unicode.nfc(name).chars {
    if letter.is_unsafe_to_print() {
      visible.add(" ")
    } else if not unicode.is_default_ignorable(letter) {
      visible.push_char(letter)
    }
  }

  visible
}

// An apostrophe is dropped, as in PERS, unless a gap is needed there, as in 12 5 or IKKE HER.
fn in_old_letters(name: Str) -> Text {
  var spelled = ""
  for between_apostrophes in unicode.split_where(name, letter => letter is '\'' | '’') {
    var piece = ""
    for letter in between_apostrophes.chars { piece.add(old_spelling(letter)) }
    if needs_space_between(spelled, piece) { spelled.add(" ") }
    spelled.add(piece)
  }

  spelled
}

// Would the two words that meet here read as something else if they were joined?
fn needs_space_between(before: Str, after: Str) -> Bool {
  last_word = before.cut_last(' ').1 else before
  (first_word, _) = after.cut(' ')
  if last_word.is_empty() or first_word.is_empty() { return false }

  read = read_tokens([last_word, first_word])
  would_run_together(read[0], read[1])
}

// An accent is looked for both before and after the change to capitals, which can make a letter of
// one (U+0345) or take one off its letter (ǰ).
fn old_spelling(letter: Char) -> Text {
  if is_accent(letter) { return "" }

  var spelled = ""
  for capital in unicode.upper("{letter}").chars {
    if old_byte(capital) is not none {
      spelled.push_char(capital)
    } else if stand_in(capital) is some(other) {
      spelled.add(other)
    } else if not is_accent(capital) {
      unaccented = unicode.nfd("{capital}").char_list()[0]
      spelled.push_char(if old_byte(unaccented) is none { ' ' } else { unaccented })
    }
  }

  spelled
}

fn is_accent(letter: Char) -> Bool {
  unicode.category(letter) is :nonspacing_mark | :spacing_mark | :enclosing_mark
}

// Swedish, Sámi, Icelandic and Polish letters for which dropping an accent won't do, and the comma,
// which may be inside a number.
table stand_in(capital: Char) -> Str? {
  'Ä'        => "Æ"
  'Ö'        => "Ø"
  'Đ' or 'Ð' => "D"
  'Ǥ'        => "G"
  'Ł'        => "L"
  'Ŋ'        => "N"
  'Ŧ' or 'Þ' => "T"
  ','        => "."
  else       => none
}
