// Gives each mark or route a name of its own.
import unicode
import ./plotter { Plotter }
import ./shorten { fits, shorten }
import ./spelling { words_of }

// `generic` is the word for this kind of thing, which is used if `name` has nothing to show.
pub data Wish { name: Text, generic: Text }

// Returns a name for each wish. Of those that want the same name, one gets it, and the rest have it
// with #2, #3 and so on. A name that had to be shortened never displaces one that didn't.
pub fn distinct_names(wishes: [Wish], plotter: Plotter) -> List<Text> {
  claim result.size == wishes.size
  claim are_distinct(result)
  claim every index, wish in wishes { is_name_for(result[index], wish, plotter) }

  var namer = Namer { plotter, reserved: reservations(wishes, plotter) }
  var names = List<Text>(), given = Set<Text>()
  for index, wish in wishes {
    invariant every earlier in names { given.has(unicode.name_key(earlier)) }

    var name = wish.shortened(plotter, plotter.name_size)
    while given.has(unicode.name_key(name)) or namer.is_reserved_for_another(name, index) {
      name = namer.numbered(wish)
    }

    given.add(unicode.name_key(name))
    names.push(name)
  }

  names
}

// Names that differ only in case count as the same.
pub spec fn are_distinct(names: [Text]) -> Bool {
  every i in 0..names.size {
    every j in 0..i { unicode.name_key(names[i]) != unicode.name_key(names[j]) }
  }
}

// The name is the wish as the plotter can show it, or a shorter form of that with a number.
pub spec fn is_name_for(name: Text, wish: Wish, plotter: Plotter) -> Bool {
  name == wish.shortened(plotter, plotter.name_size) or any digits in 1..plotter.name_size {
    stem = wish.shortened(plotter, plotter.name_size - 1 - digits)
    any number: Int { name == "{stem}#{number}" }
  }
}

// Nothing is left of a name whose first letter, with its accents, is larger than the room.
fn Wish.shortened(self, plotter: Plotter, room: Size) -> Text {
  name = shorten(@words(plotter), @generic, plotter, room)
  if name.is_empty() {
    shorten(words_of(@generic, plotter), @generic, plotter, room)
  } else {
    name
  }
}

fn Wish.words(self, plotter: Plotter) -> List<Text> {
  words = words_of(@name, plotter)
  if words.is_empty() { words_of(@generic, plotter) } else { words }
}

// Maps the key of each name that fits unshortened to the first wish for it.
fn reservations(wishes: [Wish], plotter: Plotter) -> Map<Text, Size> {
  var reserved = Map<Text, Size>()
  for index, wish in wishes {
    name = wish.words(plotter).join(" ")
    if fits(name, plotter, plotter.name_size) {
      _ = reserved.get_or_insert(unicode.name_key(name), index)
    }
  }

  reserved
}

// `next_number` is kept for each stem and count of digits, so no numbered name is tried twice.
// `last_digits` saves shortening a wish again for the counts of digits that it has used up.
type Namer {
  plotter: Plotter,
  reserved: Map<Text, Size>,
  next_number: Map<(Text, Int), Int> = Map(),
  last_digits: Map<Wish, Digits> = Map(),
}

type Digits = Int where it >= 1

fn Namer.is_reserved_for_another(self, name: Str, index: Size) -> Bool {
  @reserved.get(unicode.name_key(name)) is some(owner) and owner != index
}

// The name is shortened afresh to make room for the number, so that it keeps any number of its own.
fn Namer.numbered(edit self, wish: Wish) -> Text {
  claim @plotter == old @plotter and is_name_for(result, wish, @plotter)

  fewest = @last_digits.get(wish) else 1
  for digits in fewest..@plotter.name_size {
    stem = wish.shortened(@plotter, @plotter.name_size - 1 - digits)
    edit number =
      @next_number.get_or_insert((unicode.name_key(stem), digits), max(2, Int(10).pow(digits - 1)))
    if number < Int(10).pow(digits) {
      number += 1
      @last_digits[wish] = digits
      return "{stem}#{number - 1}"
    }
  }

  panic("a plotter has fewer marks than there are numbers")
}
