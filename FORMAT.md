# The plotters' files

Both revisions are invented, and have the same parts in the same order.

| | Revision 1 (`old`) | Revision 2 (`new`) |
|-|-|-|
| Byte order | big-endian | little-endian |
| Coordinate unit | 1/1000 minute (1.85 m) | 1/10,000,000 degree (11 mm) |
| Name | 8 bytes, padded with spaces | a u8 length, then up to 32 bytes |
| Letters | A-Z, 0-9, space and `-./#`, with `[\]` for ÆØÅ | UTF-8 |
| Marks | 500 | 20,000 |
| Routes | 20 | 500 |
| Stops in a route | 30 | 200 |

| Part | Fields |
|-|-|
| Header | `FPLT`, u8 revision, u16 number of marks, u16 number of routes |
| Each mark | u16 id, i32 latitude, i32 longitude, u8 kind, u8 flags, name |
| Each route | name, u8 number of stops, and a u16 mark id for each stop |
| Trailer | u32 CRC-32, as in zip, of all the bytes before it |

- Positions are on WGS 84. North and east are positive.
- Ids are distinct within a file, and may have gaps and be in any order.
- Kinds are 1 wreck, 2 snagged gear, 3 rock, 4 harbor approach, 5 anchorage, 6 fishing ground and
  7 turning point. The first three are hazards.
- Flags are 1 for a private mark, or else 0.

A file that breaks any of this is refused whole. An unknown kind might be a hazard, and an unknown
flag might be meant to hide a mark, so neither is guessed at.
