// Reads and writes the binary files that FORMAT.md describes.
import crc
import cursor { ByteOrder, Cursor }
import ./chart { Chart, Kind, Mark, Route }
import ./plotter { Plotter, limits_of, old_byte, old_letter }
import ./position { Latitude, Longitude, Position }

const magic = "FPLT"
const checksum_size = 4

// A full file of revision 2, in which every name and route is as long as it can be.
pub const max_file_size = 9 + 20_000 * (13 + 32) + 500 * (2 + 32 + 2 * 200) + checksum_size

pub table Damage | message: Str {
  not_a_chart    | "it isn't a plotter file"
  bad_revision   | "its revision isn't 1 or 2"
  bad_checksum   | "its checksum is wrong, so it's damaged or cut short"
  cut_short      | "it ends too soon"
  extra_bytes    | "it goes on after its last route"
  over_limit     | "it has more marks, routes or stops than its revision allows"
  bad_position   | "a mark's latitude or longitude is out of range"
  bad_kind       | "a mark is of an unknown kind"
  bad_flags      | "a mark has an unknown flag"
  bad_name       | "a name is too long, or has a character that its revision doesn't allow"
  repeated_id    | "two marks have the same id"
  missing_stop   | "a route uses a mark that isn't in the file"
}

pub data ChartFile { plotter: Plotter, chart: Chart }

table byte_order(plotter: Plotter) -> ByteOrder {
  :old => :big
  :new => :little
}

pub fn decode(bytes: [u8]) -> ChartFile fails Damage {
  after_magic = bytes.strip_prefix(magic) else fail Damage.not_a_chart
  revision = after_magic.first() else fail Damage.cut_short
  plotter = Plotter.all.first_where(each => each.revision == revision) else fail Damage.bad_revision

  body = bytes[..bytes.size - checksum_size]
  if not bytes.ends_with(checksum(body, plotter)) { fail Damage.bad_checksum }

  chart = read_chart(body, plotter) catch cursor.Error(_) { fail Damage.cut_short }
  ChartFile { plotter, chart }
}

fn checksum(body: [u8], plotter: Plotter) -> [u8; 4] { u32_bytes(crc.crc32(0, body), plotter) }

fn u32_bytes(number: u32, plotter: Plotter) -> [u8; 4] {
  if byte_order(plotter) is :big { number.be_bytes() } else { number.le_bytes() }
}

fn read_chart(body: [u8], plotter: Plotter) -> Chart {
  order = byte_order(plotter)
  limits = limits_of(plotter)
  var input = cursor.new(body)
  _ = input.bytes(magic.size + 1)
  mark_count = Int(input.u16(order))
  route_count = Int(input.u16(order))
  if mark_count > limits.marks or route_count > limits.routes { fail Damage.over_limit }

  var marks = List<Mark>(), index_of = Map<u16, Size>()
  for index in 0..mark_count {
    id = input.u16(order)
    if index_of.has(id) { fail Damage.repeated_id }
    index_of[id] = index
    marks.push(read_mark(edit input, plotter))
  }

  var routes = List<Route>()
  for _ in 0..route_count { routes.push(read_route(edit input, plotter, index_of)) }
  if not input.is_at_end() { fail Damage.extra_bytes }

  Chart { marks, routes }
}

fn read_mark(edit input: Cursor, plotter: Plotter) -> Mark {
  latitude = Latitude.of(read_angle(edit input, plotter)) else fail Damage.bad_position
  longitude = Longitude.of(read_angle(edit input, plotter)) else fail Damage.bad_position
  code = input.u8()
  kind = Kind.all.first_where(each => each.code == code) else fail Damage.bad_kind
  flags = input.u8()
  if flags > 1 { fail Damage.bad_flags }

  name = read_name(edit input, plotter)
  Mark { name, kind, position: Position { latitude, longitude }, is_private: flags == 1 }
}

// Returns the angle in ticks.
fn read_angle(edit input: Cursor, plotter: Plotter) -> Int {
  Int(i32.wrap(input.u32(byte_order(plotter)))) * plotter.unit
}

fn read_route(edit input: Cursor, plotter: Plotter, index_of: Map<u16, Size>) -> Route {
  name = read_name(edit input, plotter)
  stop_count = Int(input.u8())
  if stop_count > limits_of(plotter).stops { fail Damage.over_limit }

  var stops = List<Size>()
  for _ in 0..stop_count {
    stops.push(index_of.get(input.u16(byte_order(plotter))) else fail Damage.missing_stop)
  }

  Route { name, stops }
}

fn read_name(edit input: Cursor, plotter: Plotter) -> Text {
  match plotter {
    :old => {
      var name = ""
      for byte in input.bytes(plotter.name_size) {
        name.push_char(old_letter(byte) else fail Damage.bad_name)
      }

      copy name.trim_end()
    }
    :new => {
      size = Int(input.u8())
      if size > plotter.name_size { fail Damage.bad_name }
      copy input.bytes(size).utf8() else fail Damage.bad_name
    }
  }
}

// The chart has to be one that the plotter can store exactly. The bytes are read back before
// they're returned, so a chart that isn't can't become a file with other positions or names.
pub fn encode(chart: Chart, plotter: Plotter) -> List<u8> {
  claim decode(result) == ChartFile { plotter, chart }

  var out = concat([magic, [plotter.revision]])
  put_u16(edit out, chart.marks.size, plotter)
  put_u16(edit out, chart.routes.size, plotter)
  for index, mark in chart.marks {
    // Ids are given afresh, so no gap among them shows where a private mark was.
    put_u16(edit out, index + 1, plotter)
    put_angle(edit out, mark.position.latitude, plotter)
    put_angle(edit out, mark.position.longitude, plotter)
    out.push(mark.kind.code)
    out.push(if mark.is_private { 1 } else { 0 })
    put_name(edit out, mark.name, plotter)
  }

  for route in chart.routes {
    put_name(edit out, route.name, plotter)
    out.push(u8(route.stops.size))
    for stop in route.stops { put_u16(edit out, stop + 1, plotter) }
  }

  out.extend(checksum(out, plotter))

  read_back = decode(out) catch damage { panic("the new file is unreadable: {damage.message}") }
  if read_back != (ChartFile { plotter, chart }) { panic("the new file doesn't match its chart") }
  out
}

fn put_u16(edit out: List<u8>, number: Int, plotter: Plotter) {
  if byte_order(plotter) is :big { out.put_be16(u16(number)) } else { out.put_le16(u16(number)) }
}

fn put_angle(edit out: List<u8>, ticks: Int, plotter: Plotter) {
  out.extend(u32_bytes(u32.wrap(i32(ticks / plotter.unit)), plotter))
}

fn put_name(edit out: List<u8>, name: Str, plotter: Plotter) {
  match plotter {
    :old => for letter in name.pad_end(plotter.name_size).chars {
      out.push(old_byte(letter) else panic("a name was made for another plotter"))
    }
    :new => {
      out.push(u8(name.size))
      out.extend(name)
    }
  }
}
