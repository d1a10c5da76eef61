// What the two generations of plotter can store. FORMAT.md describes their files.
import ./position { Unit }

pub table Plotter | revision: u8 | unit: Unit | name_size: Size {
  old             | 1            | 500        | 8
  new             | 2            | 3          | 32
}

// What a plotter holds. `stops` is the limit for each route.
pub data Limits { marks: Size, routes: Size, stops: Size }

pub table limits_of(plotter: Plotter) -> Limits {
  :old => Limits { marks: 500, routes: 20, stops: 30 }
  :new => Limits { marks: 20_000, routes: 500, stops: 200 }
}

// What a combined file may fill: the plotter, apart from the slots that --spare keeps free.
pub data Room { holds: Limits, spare: Size = 0 } where spare <= holds.marks

pub fn Room.for_marks(self) -> Size {
  claim result + @spare == @holds.marks

  @holds.marks - @spare
}

// Returns the byte that the old plotter stores for a character, if it has that character.
pub fn old_byte(letter: Char) -> u8? {
  match letter {
    'A'..='Z' | '0'..='9' | ' ' | '-' | '.' | '/' | '#' => u8(Int(letter))
    'Æ' => '['
    'Ø' => '\\'
    'Å' => ']'
    else => none
  }
}

pub fn old_letter(byte: u8) -> Char? {
  match byte {
    'A'..='Z' | '0'..='9' | ' ' | '-' | '.' | '/' | '#' => Char(byte)
    '[' => 'Æ'
    '\\' => 'Ø'
    ']' => 'Å'
    else => none
  }
}

test "each of the old plotter's letters is stored as the byte that it was read from" {
  byte = u8(each(0..256))
  if old_letter(byte) is some(letter) { expect old_byte(letter) == byte }
}
