// Writes a picture as a PNG file, without compression.
import crc
import ./rect { Coordinate, Side }

pub type Color = [u8; 3]

// `rows` is laid out as PNG wants it. Each row is a 0, for "no filter", and then its colors.
pub type Canvas { width: Side, height: Side, rows: List<u8> }

// A black canvas.
pub fn Canvas.new(width: Side, height: Side) -> Canvas {
  Canvas { width, height, rows: List.filled((1 + 3 * width) * height, u8(0)) }
}

pub fn Canvas.paint(edit self, x: Coordinate, y: Coordinate, color: Color) {
  require x < @width, y < @height

  at = (1 + 3 * @width) * y + 1 + 3 * x
  for channel in 0..3 { @rows[at + channel] = color[channel] }
}

pub fn Canvas.encode(self) -> List<u8> {
  var header = List<u8>()
  header.put_be32(u32(@width))
  header.put_be32(u32(@height))
  header.extend([8, 2, 0, 0, 0])  // 8 bits of red, green and blue, not interlaced

  var file: List<u8> = [0x89, 'P', 'N', 'G', '\r', '\n', 0x1a, '\n']
  put_chunk(edit file, "IHDR", header)
  put_chunk(edit file, "IDAT", zlib_stored(@rows))
  put_chunk(edit file, "IEND", [])
  file
}

fn put_chunk(edit file: List<u8>, name: Str, contents: [u8]) {
  file.put_be32(u32(contents.size))
  file.extend(name)
  file.extend(contents)
  file.put_be32(crc.crc32(crc.crc32(0, name), contents))
}

const max_block = 65_535

// A zlib stream (RFC 1950) of stored blocks.
fn zlib_stored(bytes: [u8]) -> List<u8> {
  var stream: List<u8> = [0x78, 0x01]
  for start in 0..bytes.size by max_block {
    block = bytes[start..].first_items(max_block)
    stream.push(if start + block.size == bytes.size { 1 } else { 0 })  // whether it's the last
    stream.put_le16(u16(block.size))
    stream.put_le16(~u16(block.size))
    stream.extend(block)
  }

  stream.put_be32(adler32(bytes))
  stream
}

fn adler32(bytes: [u8]) -> u32 {
  var low = 1, high = 0
  for block in bytes.chunks(max_block) {
    for byte in block {
      low += byte
      high += low
    }

    low %= 65_521
    high %= 65_521
  }

  u32(high * 65_536 + low)
}
