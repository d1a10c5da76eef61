// Shortens a name the way a skipper might, once it's spelled in the plotter's letters.
import unicode
import ./plotter { Plotter }
import ./tokens {
  Token, Word, has_essentials, has_number, is_bearing, is_number_joint, letter_count, needs_gap,
  read_tokens, space, text_of, would_run_together,
}

pub fn fits(name: Str, plotter: Plotter, room: Int) -> Bool {
  match plotter {
    :old => name.char_count() <= room
    :new => name.size <= room
  }
}

const small_words: List<Text> = ["av", "for", "fra", "i", "og", "på", "til", "ved"]

// A word isn't trimmed to fewer letters than this.
const fewest_letters = 3

// Returns the name as it is if it fits, and otherwise a shorter one, which may be empty. `generic`
// is the word for this kind of mark, which the plotter's symbol already shows.
pub fn shorten(words: [Text], generic: Str, plotter: Plotter, room: Size) -> Text {
  claim fits(result, plotter, room)

  whole = words.join(" ")
  if fits(whole, plotter, room) { return whole }

  read = read_tokens(words)
  short = squeezed(read, generic, plotter, room)
  if fits(text_of(short), plotter, room) { return text_of(short) }

  // The first number has no room. It loses digits only if it has the whole name to itself.
  if room >= plotter.name_size and short is [number] {
    return first_digits(number.text, plotter, room)
  }

  rest = without_numbers(read)
  var name = name_of(rest)
  if not fits(name, plotter, room) { name = text_of(squeezed(rest, generic, plotter, room)) }
  if fits(name, plotter, room) { name } else { "" }
}

// Applies each way of shortening in turn, and stops as soon as the name fits. The warning and the
// first number are always left, even if they don't fit.
fn squeezed(words: [Word], generic: Str, plotter: Plotter, room: Size) -> List<Token> {
  var short = without(words, word => small_words.has(unicode.lower(word)))
  abbreviate_bearings(edit short)
  if not fits(name_of(short), plotter, room) {
    short = without(short, word => unicode.equals_no_case(word, generic))
  }

  // A word is dropped only if trimming all of them wouldn't be enough.
  while not fits(name_of(short.map(word => fully_trimmed(word))), plotter, room) {
    short.remove(word_to_drop(short) else break)
  }

  while not fits(name_of(short), plotter, room) and trim_longest_word(edit short) {}

  // As a last resort, the name is cut from its end, however short that leaves its words.
  var name = short.join([space()])
  while not fits(text_of(name), plotter, room)
      and (cut_from_end(edit name) or drop_last_number(edit name)) {
    drop_stray_spaces(edit name)
  }

  name
}

fn name_of(words: [Word]) -> Text { words.map(word => text_of(word)).join(" ") }

// Leaves out the words that match, unless that's all of them.
fn without(words: [Word], matches: fn(Str) -> Bool) -> List<Word> {
  rest = words.filter(word => not matches(text_of(word)))
  if rest.is_empty() { copy words } else { rest }
}

fn abbreviate_bearings(edit words: List<Word>) {
  for edit word in words {
    if is_bearing(word) {
      for edit token in word { _ = token.abbreviate() }
    }
  }
}

// Ordinary words go first. The last of them goes last, since it tends to name the place.
fn word_to_drop(words: [Word]) -> Size? {
  if words.size == 1 { return none }
  if words.find_last_where(word => is_ordinary(word)) is some(last) {
    return words[..last].find_last_where(word => is_ordinary(word)) else last
  }

  // Short words and compass points go only to make room for a number or the warning.
  if not words.any(word => has_essentials(word)) { return none }
  words.find_where(word => not has_essentials(word))
}

// Numbers and compass points aren't ordinary, since they tell one mark from its neighbor.
fn is_ordinary(word: Word) -> Bool {
  letter_count(word) >= fewest_letters and not has_essentials(word) and not is_bearing(word)
}

// Returns false if every word is as short as it may get.
fn trim_longest_word(edit words: List<Word>) -> Bool {
  sizes = words.map(word => if token_to_trim(word) is none { 0 } else { letter_count(word) })
  edit longest = words[sizes.find_max_by(size => size) else return false]
  abbreviate_or_remove(edit longest, token_to_trim(longest) else return false)
  true
}

fn fully_trimmed(take word: Word) -> Word {
  while token_to_trim(word) is some(at) { abbreviate_or_remove(edit word, at) }
  word
}

// A word is trimmed from its end. One that's just a compass point loses only the signs beside it.
fn token_to_trim(word: Word) -> Size? {
  if has_number(word) or letter_count(word) <= fewest_letters { return none }
  at = try last_that_may_go(word)
  if word[at].is_initials() and is_bearing(word) { last_that_may_go(word[..at]) } else { at }
}

// Returns false if only the numbers, the warning and what keeps them apart are left.
fn cut_from_end(edit name: List<Token>) -> Bool {
  abbreviate_or_remove(edit name, last_that_may_go(name) else return false)
  true
}

// A number goes whole, since a part of one reads as another number. It takes with it whatever kept
// it apart from what's before it. Returns false if there's none after the first.
fn drop_last_number(edit name: List<Token>) -> Bool {
  last = name.find_last_where(token => token.role is :number) else return false
  if not has_number(name[..last]) { return false }
  name.remove_range(if name[last - 1].role is :warning { last } else { last - 1 }, last + 1)
  true
}

fn drop_stray_spaces(edit name: List<Token>) {
  for at in reverse 0..name.size {
    if name[at].role is :space and (at == 0 or name.get(at + 1)?.role is none | some(:space)) {
      name.remove(at)
    }
  }
}

fn last_that_may_go(tokens: [Token]) -> Size? {
  for at in reverse 0..tokens.size {
    if may_go(tokens, at) { return at }
  }

  none
}

// A letter, a sign or a compass point may go, unless it's the one character in a gap that's needed.
fn may_go(tokens: [Token], at: Size) -> Bool {
  if tokens[at].role is :number | :warning | :space { return false }
  before = tokens.get(at - 1) else return true
  after = tokens.get(at + 1) else return true

  // A space would take its place in such a gap. That saves room only if the token is longer than
  // one letter, as the compass point in 12NØ5 is.
  is_longer_than_space = letter_count(tokens[at..at + 1]) > 1
  is_longer_than_space or not needs_gap(before, after)
}

// A compass point that's spelled out becomes its initials. Any other token is removed, and leaves a
// space if its neighbors would run together.
fn abbreviate_or_remove(edit tokens: List<Token>, at: Size) {
  if tokens[at].abbreviate() { return }
  tokens.remove(at)
  if would_run_together(tokens[..at], tokens[at..]) { tokens.insert(at, space()) }
}

// A number inside a word leaves a gap there, and any signs that it leaves alone go with it.
fn without_numbers(words: [Word]) -> List<Word> {
  var rest = List<Word>()
  for word in words {
    for piece in word.split_where(token => token.role is :number) {
      if not has_number(word) or piece.any(token => token.role is not :sign) { rest.push(piece) }
    }
  }

  rest
}

fn first_digits(number: Str, plotter: Plotter, room: Size) -> Text {
  claim fits(result, plotter, room)

  var digits = copy number
  while not fits(digits, plotter, room) or is_number_joint(digits.last_bytes(1)) {
    digits = copy unicode.first_graphemes(digits, unicode.grapheme_count(digits) - 1)
  }

  digits
}
