// Shortens a name the way a skipper might, once it's spelled in the plotter's letters.
import unicode
import ./plotter { Plotter }
import ./tokens {
  Token, Word, has_essentials, has_number, is_bearing, is_number_joint, letter_count, needs_gap,
  read_tokens, space, text_of, would_run_together,
}

pub fn fits(name: Str, plotter: Plotter, room: Int) -> Bool {
  match plotter {
    :old => name.char_count() <= room
    :new => name.size <= room
  }
}

const small_words: List<Text> = ["av", "for", "fra", "i", "og", "på", "til", "ved"]

// A word isn't trimmed to fewer letters than this.
const shortest_word = 3

// Returns the name as it is if it fits, and otherwise a shorter one, which may be empty. `generic`
// is the word for this kind of mark, which the plotter's symbol already shows.
pub fn shorten(words: [Text], generic: Str, plotter: Plotter, room: Size) -> Text {
  claim fits(result, plotter, room)

  whole = words.join(" ")
  if fits(whole, plotter, room) { return whole }

  read = read_tokens(words)
  short = squeezed(read, generic, plotter, room)
  if fits(text_of(short), plotter, room) { return text_of(short) }

  // The first number has no room. It loses digits only if it has the whole name to itself.
  if room >= plotter.name_size and short is [number] {
    return first_digits(number.text, plotter, room)
  }

  rest = without_numbers(read)
  var name = name_of(rest)
  if not fits(name, plotter, room) { name = text_of(squeezed(rest, generic, plotter, room)) }
  if fits(name, plotter, room) { name } else { "" }
}

// Applies each way of shortening in turn, and stops as soon as the name fits. The warning and the
// first number are always left, even if they don't fit.
fn squeezed(words: [Word], generic: Str, plotter: Plotter, room: Size) -> List<Token> {
  var short = without(words, word => small_words.has(unicode.lower(word)))
  for edit word in short {
    if is_bearing(word) {
      for edit token in word { _ = token.abbreviate() }
    }
  }

  if not fits(name_of(short), plotter, room) {
    short = without(short, word => unicode.equals_no_case(word, generic))
  }

  while not fits(name_of(short.map(word => shortest(word))), plotter, room)
    and drop_word(edit short) {}
  while not fits(name_of(short), plotter, room) and trim_longest(edit short) {}

  var name = short.join([space()])
  while not fits(text_of(name), plotter, room) and cut_once(edit name) {
    drop_stray_spaces(edit name)
  }

  name
}

fn name_of(words: [Word]) -> Text { words.map(word => text_of(word)).join(" ") }

// Leaves out the words that match, unless that's all of them.
fn without(words: [Word], matches: fn(Str) -> Bool) -> List<Word> {
  rest = words.filter(word => not matches(text_of(word)))
  if rest.is_empty() { copy words } else { rest }
}

// A number inside a word leaves a gap there, and any signs that it leaves alone go with it.
fn without_numbers(words: [Word]) -> List<Word> {
  var rest = List<Word>()
  for word in words {
    for piece in word.split_where(token => token.role is :number) {
      if not has_number(word) or piece.any(token => token.role is not :sign) { rest.push(piece) }
    }
  }

  rest
}

fn drop_stray_spaces(edit name: List<Token>) {
  for at in reverse 0..name.size {
    if name[at].role is :space and (at == 0 or name.get(at + 1)?.role is none | some(:space)) {
      name.remove(at)
    }
  }
}

fn first_digits(number: Str, plotter: Plotter, room: Size) -> Text {
  claim fits(result, plotter, room)

  var digits = copy number
  while not fits(digits, plotter, room) or is_number_joint(digits.last_bytes(1)) {
    digits = copy unicode.first_graphemes(digits, unicode.grapheme_count(digits) - 1)
  }

  digits
}

// The last word goes last, since it tends to name the place. Returns false if none can go.
fn drop_word(edit words: List<Word>) -> Bool {
  last = words.find_last_where(word => is_ordinary(word)) else return drop_short_word(edit words)
  if words.size == 1 { return false }
  words.remove(words[..last].find_last_where(word => is_ordinary(word)) else last)
  true
}

// Numbers and compass points are spared, since they tell one mark from its neighbor.
fn is_ordinary(word: Word) -> Bool {
  letter_count(word) >= shortest_word and not has_essentials(word) and not is_bearing(word)
}

// Even the shortest words go before a number or the warning does. Returns false if none can go.
fn drop_short_word(edit words: List<Word>) -> Bool {
  if not words.any(word => has_essentials(word)) { return false }
  words.remove(words.find_where(word => not has_essentials(word)) else return false)
  true
}

// Returns false if every word is as short as it may get.
fn trim_longest(edit words: List<Word>) -> Bool {
  sizes = words.map(word => if next_to_trim(word) is none { 0 } else { letter_count(word) })
  edit longest = words[sizes.find_max_by(size => size) else return false]
  cut(edit longest, next_to_trim(longest) else return false)
  true
}

fn shortest(take word: Word) -> Word {
  while next_to_trim(word) is some(at) { cut(edit word, at) }
  word
}

// A word that's just a compass point loses only the signs beside it.
fn next_to_trim(word: Word) -> Size? {
  if has_number(word) or letter_count(word) <= shortest_word { return none }
  at = try last_spare(word)
  if word[at].is_initials() and is_bearing(word) { last_spare(word[..at]) } else { at }
}

// The last resort. It cuts from the end, around the numbers and the warning, and then drops whole
// numbers, since a part of one reads as another number. Returns false if nothing more can go.
fn cut_once(edit name: List<Token>) -> Bool {
  if last_spare(name) is some(at) {
    cut(edit name, at)
    return true
  }

  // A number takes with it whatever kept it apart from what's before it.
  last = name.find_last_where(token => token.role is :number) else return false
  if not has_number(name[..last]) { return false }
  name.remove_range(if name[last - 1].role is :warning { last } else { last - 1 }, last + 1)
  true
}

fn last_spare(tokens: [Token]) -> Size? {
  for at in reverse 0..tokens.size {
    if is_spare(tokens, at) { return at }
  }

  none
}

// One letter or sign stays wherever a gap is needed.
fn is_spare(tokens: [Token], at: Size) -> Bool {
  if tokens[at].role is :number | :warning | :space { return false }
  before = tokens.get(at - 1) else return true
  after = tokens.get(at + 1) else return true
  letter_count(tokens[at..at + 1]) > 1 or not needs_gap(before, after)
}

// Removes a token, unless it can be cut to its initials.
fn cut(edit tokens: List<Token>, at: Size) {
  if tokens[at].abbreviate() { return }
  tokens.remove(at)
  if would_run_together(tokens[..at], tokens[at..]) { tokens.insert(at, space()) }
}
