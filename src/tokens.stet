// Reads a name as tokens, which shortening keeps whole or leaves out. It's read before anything is
// trimmed, so what's left of a longer word is never taken for "ikke" or a compass point.
import unicode
import ./compass { compass_point }

pub type Role =
  | number
  | warning        // The name's first "ikke".
  | bearing(Text)  // A compass point, with its initials.
  | letter
  | sign
  | space

pub data Token { text: Text, role: Role }

pub type Word = List<Token>

// "Ikkje" is read as "ikke", which is shorter.
pub fn read_tokens(words: [Text]) -> List<Word> {
  var has_warning = false
  words.map(word => tokens_of(runs_of(word), edit has_warning))
}

fn tokens_of(runs: [Token], edit has_warning: Bool) -> Word {
  var tokens = List<Token>(), at = 0
  while at < runs.size {
    if runs[at].role is :number {
      // Two runs of digits are one number, but each of a date's three is a number of its own.
      chain = chain_of(runs[at..], sign => is_number_joint(sign))
      tokens.extend(
        if chain.size == 3 { [Token { text: text_of(chain), role: :number }] } else { chain }
      )
      at += chain.size
    } else if bearing_at(runs, at) is some((bearing, run_count)) {
      tokens.push(bearing)
      at += run_count
    } else if as_ikke(runs[at].text) is some(text) {
      tokens.append(
        if has_warning {
          one_by_one(Token { text, role: :letter })
        } else {
          [Token { text, role: :warning }]
        }
      )
      has_warning = true
      at += 1
    } else {
      tokens.append(one_by_one(runs[at]))
      at += 1
    }
  }

  tokens
}

// Returns the first run, and the runs like it that follow, with the joint before each.
fn chain_of(runs: [Token], is_joint: fn(Str) -> Bool) -> [Token] {
  var end = 1
  while end + 1 < runs.size and is_joint(runs[end].text) and runs[end + 1].role == runs[0].role {
    end += 2
  }

  runs[..end]
}

pub fn is_number_joint(sign: Str) -> Bool { sign is "," | "." | "/" }

fn is_hyphen(sign: Str) -> Bool { sign is "-" | "\u{2010}" | "\u{2011}" | "–" }

// Returns the longest compass point that starts at this run, and the number of runs in it.
fn bearing_at(runs: [Token], at: Size) -> (Token, Size)? {
  if runs[at].role is not :letter { return none }
  chain = chain_of(runs[at..], sign => is_hyphen(sign))

  // A point has up to three directions, with a hyphen between each two.
  for count in [5, 3, 1] {
    spelled = chain.first_items(count)
    initials = compass_point(text_of(spelled.filter(run => run.role is :letter))) else continue

    // A word that begins with one direction and a hyphen is a place name, such as Nord-Fugløy.
    if at == 0 and initials.char_count() == 1 and spelled.size < chain.size { return none }
    return (Token { text: text_of(spelled), role: :bearing(initials) }, spelled.size)
  }

  none
}

// Returns "ikke", in the case of these letters, if they spell it or "ikkje".
fn as_ikke(letters: Str) -> Text? {
  if letters.lower_ascii() is not "ikke" | "ikkje" { return none }
  letters.first_bytes(3) + letters.last_bytes(1)
}

fn one_by_one(run: Token) -> List<Token> {
  unicode.graphemes(run.text).map(letter => Token { text: letter, role: run.role })
}

// Splits a word into runs of digits, runs of letters and single signs.
fn runs_of(word: Str) -> List<Token> {
  var runs = List<Token>()
  for letter in letters_and_signs(word) {
    role = role_of(letter, follows_digit: runs.last()?.role == :number)
    if role is not :sign and runs.last()?.role == role {
      runs[runs.size - 1].text.add(letter)
    } else {
      runs.push(Token { text: letter, role })
    }
  }

  runs
}

// Returns the word's graphemes. A sign that clings to a letter, as an emoji's skin tone does, is
// taken off it.
fn letters_and_signs(word: Str) -> List<Str> {
  var pieces = List<Str>()
  for grapheme in unicode.graphemes(word) {
    (letter, sign) =
      unicode.split_prefix_where(grapheme, each => not unicode.is_punctuation_or_symbol(each))
    if not letter.is_empty() { pieces.push(letter) }
    if not sign.is_empty() { pieces.push(sign) }
  }

  pieces
}

// A fraction sign belongs to the digits before it, as in 1½.
fn role_of(letter: Str, follows_digit: Bool) -> Role {
  if letter.bytes.any(byte => byte.is_digit()) { return :number }
  (first, _) = letter.bytes.decode_char(0) else panic("a grapheme isn't empty")
  if follows_digit and unicode.category(first) is :other_number { return :number }
  if unicode.is_letter(first) { :letter } else { :sign }
}

pub fn Token.is_initials(self) -> Bool {
  @role is :bearing(initials) and unicode.equals_no_case(@text, initials)
}

// Cuts a compass point to its initials. Returns false if this isn't one that's spelled out.
pub fn Token.abbreviate(edit self) -> Bool {
  :bearing(initials) = @role else return false
  if @is_initials() { return false }
  @text = initials
  true
}

pub fn space() -> Token { Token { text: " ", role: :space } }

pub fn text_of(tokens: [Token]) -> Text {
  var text = ""
  for token in tokens { text.add(token.text) }
  text
}

pub fn letter_count(tokens: [Token]) -> Int {
  tokens.sum(token => if token.role is :letter | :sign { 1 } else { token.text.char_count() })
}

pub fn has_number(tokens: [Token]) -> Bool { tokens.any(token => token.role is :number) }

// Is this word one compass point, apart from any signs?
pub fn is_bearing(word: Word) -> Bool {
  word.count(token => token.role is not :sign) == 1 and word.any(token => token.role is :bearing(_))
}

// Numbers and the warning outlast the rest of a name.
pub fn has_essentials(tokens: [Token]) -> Bool {
  tokens.any(token => token.role is :number | :warning)
}

// Would these two read as something else with nothing between them?
pub fn needs_gap(before: Token, after: Token) -> Bool {
  match (before.role, after.role) {
    (:number, :number) => true
    (:warning, other) | (other, :warning) => other is not :sign | :space
    else => false
  }
}

// Like `needs_gap`, but it also sees two numbers that just a comma, point or slash would be
// between.
pub fn would_run_together(left: [Token], right: [Token]) -> Bool {
  match (left, right) {
    ([.., before], [after, ..]) if needs_gap(before, after) => true
    ([.., before, joint], [after, ..]) if is_one_number(before, joint, after) => true
    ([.., before], [joint, after, ..]) => is_one_number(before, joint, after)
    else => false
  }
}

fn is_one_number(before: Token, joint: Token, after: Token) -> Bool {
  before.role is :number and is_number_joint(joint.text) and after.role is :number
}
