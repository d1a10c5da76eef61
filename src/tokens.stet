// Reads a name as tokens, which shortening keeps whole or leaves out.
import unicode

pub type Role = number | letter | sign | space

pub data Token { text: Text, role: Role }

pub type Word = List<Token>

pub fn read_tokens(words: [Text]) -> List<Word> { words.map(word => tokens_of(runs_of(word))) }

fn tokens_of(runs: [Token]) -> Word {
  var tokens = List<Token>()
  for run in runs {
    if run.role is :number { tokens.push(run) } else { tokens.append(one_by_one(run)) }
  }

  tokens
}

fn one_by_one(run: Token) -> List<Token> {
  unicode.graphemes(run.text).map(letter => Token { text: letter, role: run.role })
}

// Splits a word into runs of digits, runs of letters and single signs.
fn runs_of(word: Str) -> List<Token> {
  var runs = List<Token>()
  for letter in unicode.graphemes(word) {
    role = role_of(letter)
    if role is not :sign and runs.last()?.role == role {
      runs[runs.size - 1].text.add(letter)
    } else {
      runs.push(Token { text: letter, role })
    }
  }

  runs
}

fn role_of(letter: Str) -> Role {
  if letter.bytes.any(byte => byte.is_digit()) { return :number }
  (first, _) = letter.bytes.decode_char(0) else panic("a grapheme isn't empty")
  if unicode.is_letter(first) { :letter } else { :sign }
}

pub fn space() -> Token { Token { text: " ", role: :space } }

pub fn text_of(tokens: [Token]) -> Text {
  var text = ""
  for token in tokens { text.add(token.text) }
  text
}

pub fn letter_count(tokens: [Token]) -> Int {
  tokens.sum(token => if token.role is :letter | :sign { 1 } else { token.text.char_count() })
}

pub fn has_number(tokens: [Token]) -> Bool { tokens.any(token => token.role is :number) }

// Would these two read as something else with nothing between them?
pub fn needs_gap(before: Token, after: Token) -> Bool {
  before.role is :number and after.role is :number
}
