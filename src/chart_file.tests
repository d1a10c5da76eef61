import ./samples { hex }

// These two were laid out by hand from FORMAT.md, and don't have their checksums yet.
fn old_body() -> List<u8> {
  concat([
    hex("46504c54 01 0002 0001"),
    hex("0007 0036ee80 000493e0 01 00"),
    `B\YE 1  `,
    hex("0003 ffffffff fffb6c20 06 01"),
    "TORSK   ",
    "HJEM    ",
    hex("02 0003 0007"),
  ])
}

fn new_body() -> List<u8> {
  concat([
    hex("46504c54 02 0100 0100"),
    hex("0900 0046c323 ffffffff 04 00 05"),
    "Røst",
    hex("03"),
    "Inn",
    hex("01 0900"),
  ])
}

fn sealed(body: [u8]) -> List<u8> {
  sum = crc.crc32(0, body)
  concat([body, if body[4] == 1 { sum.be_bytes() } else { sum.le_bytes() }])
}

fn patched(take body: List<u8>, at: Int, patch: Str) -> List<u8> {
  for offset, byte in hex(patch) { body[at + offset] = byte }
  sealed(body)
}

test "reads revision 1" {
  file = decode(sealed(old_body()))
  expect file.plotter == :old
  expect file.chart.marks == [
    Mark {
      name: "BØYE 1",
      kind: :wreck,
      position: Position { latitude: 1_800_000_000, longitude: 150_000_000 },
    },
    Mark {
      name: "TORSK",
      kind: :ground,
      position: Position { latitude: -500, longitude: -150_000_000 },
      is_private: true,
    },
  ]
  expect file.chart.routes == [Route { name: "HJEM", stops: [1, 0] }]
}

test "reads revision 2" {
  file = decode(sealed(new_body()))
  expect file.plotter == :new
  expect file.chart.marks == [
    Mark {
      name: "Røst",
      kind: :approach,
      position: Position { latitude: 1_800_000_000, longitude: -3 },
    },
  ]
  expect file.chart.routes == [Route { name: "Inn", stops: [0] }]
}

test "each kind of damage is named" {
  expect decode("GPX") fails :not_a_chart
  expect decode("FPLT") fails :cut_short
  expect decode(patched(old_body(), 4, "03")) fails :bad_revision
  expect decode(old_body()) fails :bad_checksum
  expect decode(patched(old_body(), 7, "0002")) fails :cut_short
  expect decode(patched(old_body(), 7, "0000")) fails :extra_bytes
  expect decode(patched(old_body(), 5, "01f5")) fails :over_limit
  expect decode(patched(old_body(), 7, "0015")) fails :over_limit
  expect decode(patched(old_body(), 57, "1f")) fails :over_limit
  expect decode(patched(old_body(), 11, "005265c1")) fails :bad_position
  expect decode(patched(old_body(), 15, "00a4cb81")) fails :bad_position
  expect decode(patched(old_body(), 19, "08")) fails :bad_kind
  expect decode(patched(old_body(), 20, "02")) fails :bad_flags
  expect decode(patched(old_body(), 21, "61")) fails :bad_name
  expect decode(patched(new_body(), 21, "21")) fails :bad_name
  expect decode(patched(new_body(), 23, "ff")) fails :bad_name
  expect decode(patched(old_body(), 29, "0007")) fails :repeated_id
  expect decode(patched(old_body(), 58, "0004")) fails :missing_stop
}

test "a file that's cut short or has a flipped bit is refused" {
  file = sealed(each(old_body(), new_body()))
  for at in 0..file.size {
    expect decode(file[..at]) fails _
    var flipped = copy file
    flipped[at] ^= 1
    expect decode(flipped) fails _
  }
}

test "damage behind a good checksum never panics" (is_old: Bool, changes: List<(u8, u8)>) {
  var body = if is_old { old_body() } else { new_body() }
  for (at, byte) in changes { body[Int(at) % body.size] = byte }
  _ = decode(sealed(body)) catch _ {}
}

test "writes the same layout that it reads, with new ids" {
  var old_file = old_body(), new_file = new_body()
  (old_file[10], old_file[30], old_file[59], old_file[61]) = (1, 2, 2, 1)
  (new_file[9], new_file[32]) = (1, 1)
  expect encode(decode(sealed(old_body())).chart, :old) == sealed(old_file)
  expect encode(decode(sealed(new_body())).chart, :new) == sealed(new_file)
}

test "any position that a plotter can store reads back" (
  plotter: Plotter,
  marks: List<(Kind, Position, Bool)>,
) {
  chart = Chart {
    marks: marks.map(((kind, position, is_private)) => {
      Mark { name: "ÆØÅ-1/#.", kind, position: position.rounded(plotter.unit), is_private }
    }),
    routes: [Route { name: "", stops: [] }],
  }

  expect decode(encode(chart, plotter)).chart == chart
}

test "the fullest file has the largest size that's read" {
  limits = limits_of(:new)
  name = "x".repeat(Plotter.new.name_size)
  mark = Mark { name, kind: :wreck, position: Position { latitude: 0, longitude: 0 } }
  chart = Chart {
    marks: List.filled(limits.marks, mark),
    routes: List.filled(limits.routes, Route { name, stops: List.filled(limits.stops, 0) }),
  }

  expect encode(chart, :new).size == max_file_size
}
