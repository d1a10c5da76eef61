// The sixteen compass points, and how Norwegians spell them.
import unicode

const points: List<Text> = [
  "N", "NNØ", "NØ", "ØNØ", "Ø", "ØSØ", "SØ", "SSØ", "S", "SSV", "SV", "VSV", "V", "VNV", "NV",
  "NNV",
]

table words_for(direction: Char, is_last: Bool) -> List<Text> {
  'N' | _     => ["nord"]
  'S' | _     => ["sør", "syd"]
  'Ø' | false => ["øst", "aust"]
  'Ø' | true  => ["øst", "aust", "østre", "austre"]
  _   | false => ["vest"]
  _   | true  => ["vest", "vestre"]
}

const point_by_spelling: Map<Text, Text> = spellings()

fn spellings() -> Map<Text, Text> {
  var found: Map<Text, Text> = Map.of_pairs([("nordre", "N"), ("søre", "S"), ("søndre", "S")])
  for point in points {
    var spelled: List<Text> = [""]
    directions = point.char_list()
    for at, direction in directions {
      words = words_for(direction, at == directions.size - 1)
      spelled = spelled.flat_map(start => words.map(word => start + word))
    }

    for spelling in spelled + [unicode.lower(point)] { found[spelling] = point }
  }

  found
}

// Returns the initials of the point that these letters spell, in full or as initials, in any case.
pub fn compass_point(letters: Str) -> Text? {
  copy try point_by_spelling.get(unicode.lower(letters))
}
