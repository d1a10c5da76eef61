// Reads a name as tokens, which shortening keeps whole or leaves out.
import unicode

pub type Role = number | letter | sign | space

pub data Token { text: Text, role: Role }

pub type Word = List<Token>

pub fn read_tokens(words: [Text]) -> List<Word> { words.map(word => tokens_of(runs_of(word))) }

fn tokens_of(runs: [Token]) -> Word {
  var tokens = List<Token>(), at = 0
  while at < runs.size {
    if runs[at].role is :number {
      // Two runs of digits are one number, but each of a date's three is a number of its own.
      chain = chain_of(runs[at..], sign => is_number_joint(sign))
      tokens.extend(
        if chain.size == 3 { [Token { text: text_of(chain), role: :number }] } else { chain }
      )
      at += chain.size
    } else {
      tokens.append(one_by_one(runs[at]))
      at += 1
    }
  }

  tokens
}

// Returns the first run, and the runs like it that follow, with the joint before each.
fn chain_of(runs: [Token], is_joint: fn(Str) -> Bool) -> [Token] {
  var end = 1
  while end + 1 < runs.size and is_joint(runs[end].text) and runs[end + 1].role == runs[0].role {
    end += 2
  }

  runs[..end]
}

pub fn is_number_joint(sign: Str) -> Bool { sign is "," | "." | "/" }

fn one_by_one(run: Token) -> List<Token> {
  unicode.graphemes(run.text).map(letter => Token { text: letter, role: run.role })
}

// Splits a word into runs of digits, runs of letters and single signs.
fn runs_of(word: Str) -> List<Token> {
  var runs = List<Token>()
  for letter in unicode.graphemes(word) {
    role = role_of(letter, follows_digit: runs.last()?.role == :number)
    if role is not :sign and runs.last()?.role == role {
      runs[runs.size - 1].text.add(letter)
    } else {
      runs.push(Token { text: letter, role })
    }
  }

  runs
}

// A fraction sign belongs to the digits before it, as in 1½.
fn role_of(letter: Str, follows_digit: Bool) -> Role {
  if letter.bytes.any(byte => byte.is_digit()) { return :number }
  (first, _) = letter.bytes.decode_char(0) else panic("a grapheme isn't empty")
  if follows_digit and unicode.category(first) is :other_number { return :number }
  if unicode.is_letter(first) { :letter } else { :sign }
}

pub fn space() -> Token { Token { text: " ", role: :space } }

pub fn text_of(tokens: [Token]) -> Text {
  var text = ""
  for token in tokens { text.add(token.text) }
  text
}

pub fn letter_count(tokens: [Token]) -> Int {
  tokens.sum(token => if token.role is :letter | :sign { 1 } else { token.text.char_count() })
}

pub fn has_number(tokens: [Token]) -> Bool { tokens.any(token => token.role is :number) }

// Would these two read as something else with nothing between them?
pub fn needs_gap(before: Token, after: Token) -> Bool {
  before.role is :number and after.role is :number
}

// Like `needs_gap`, but it also sees two numbers that just a comma, point or slash would be
// between.
pub fn would_run_together(left: [Token], right: [Token]) -> Bool {
  match (left, right) {
    ([.., before], [after, ..]) if needs_gap(before, after) => true
    ([.., before, joint], [after, ..]) if is_one_number(before, joint, after) => true
    ([.., before], [joint, after, ..]) => is_one_number(before, joint, after)
    else => false
  }
}

fn is_one_number(before: Token, joint: Token, after: Token) -> Bool {
  before.role is :number and is_number_joint(joint.text) and after.role is :number
}
