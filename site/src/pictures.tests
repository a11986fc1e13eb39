// Reads the PNG files that the page saves, for its tests. PNG is RFC 2083, and DEFLATE is RFC 1951.
import cursor/low_bits { Reader }

// `bytes` has red, green, blue and opacity for each pixel, a row at a time.
pub data Picture { width: Int, height: Int, bytes: List<u8> }

pub fn Picture.color_at(self, x: Int, y: Int) -> (Int, Int, Int) {
  at = 4 * (y * @width + x)
  (Int(@bytes[at]), Int(@bytes[at + 1]), Int(@bytes[at + 2]))
}

pub fn read_png(file: [u8]) -> Picture {
  expect file[1..].starts_with("PNG") and file[24..29] == [8, 6, 0, 0, 0]  // It's plain RGBA.
  var packed = List<u8>(), at = 8
  while at < file.size {
    size = number_at(file, at)
    if file[at + 4..].starts_with("IDAT") { packed.extend(file[at + 8..at + 8 + size]) }
    at += size + 12
  }

  (width, height) = (number_at(file, 16), number_at(file, 20))
  Picture { width, height, bytes: unfilter(inflate(packed[2..]), 4 * width) }
}

fn number_at(file: [u8], at: Int) -> Int { Int(file.be32(at) else panic("the file is cut short")) }

// Each row begins with its way of guessing a byte from its neighbors, and then has the differences.
fn unfilter(rows: [u8], row_size: Int) -> List<u8> {
  var bytes = List<u8>()
  for y in 0..rows.size / (row_size + 1) {
    row = rows[y * (row_size + 1)..]
    for x in 0..row_size {
      left = if x >= 4 { Int(bytes[bytes.size - 4]) } else { 0 }
      above = if y > 0 { Int(bytes[bytes.size - row_size]) } else { 0 }
      corner = if x >= 4 and y > 0 { Int(bytes[bytes.size - row_size - 4]) } else { 0 }
      guess = match row[0] {
        0 => 0
        1 => left
        2 => above
        3 => (left + above) / 2
        else => [left, above, corner].min_by(it => (left + above - corner - it).abs()) else 0
      }

      bytes.push(u8.wrap(Int(row[x + 1]) + guess))
    }
  }

  bytes
}

// A Huffman code. For each length in bits, it has the symbols of that length in order.
type Code { symbols: List<List<Int>> }

fn Code.new(lengths: [Int]) -> Code {
  var symbols = List.filled(16, List<Int>())
  for symbol, length in lengths { symbols[length].push(symbol) }
  Code { symbols }
}

fn Code.next(self, edit bits: Reader) -> Int {
  var place = 0
  for length in 1..16 {
    place = 2 * place + bits.unsigned(1)
    if place < @symbols[length].size { return @symbols[length][place] }
    place -= @symbols[length].size
  }

  panic("no symbol has this code")
}

// Returns a block's codes for bytes and lengths, and for distances.
fn read_codes(edit bits: Reader) -> (Code, Code) {
  first_count = 257 + bits.unsigned(5)
  count = first_count + 1 + bits.unsigned(5)
  order = [16, 17, 18, 0, 8, 7, 9, 6, 10, 5, 11, 4, 12, 3, 13, 2, 14, 1, 15]
  var outer = List.filled(19, 0), lengths = List<Int>()
  for symbol in order[..4 + bits.unsigned(4)] { outer[symbol] = bits.unsigned(3) }
  code = Code(outer)
  while lengths.size < count {
    (length, repeats) = match code.next(edit bits) {
      16 => (lengths[lengths.size - 1], 3 + bits.unsigned(2))
      17 => (0, 3 + bits.unsigned(3))
      18 => (0, 11 + bits.unsigned(7))
      length => (length, 1)
    }

    lengths.grow_by(repeats, length)
  }

  (Code(lengths[..first_count]), Code(lengths[first_count..]))
}

fn fixed_codes() -> (Code, Code) {
  lengths = List.filled(144, 8) + List.filled(112, 9) + List.filled(24, 7) + List.filled(8, 8)
  (Code(lengths), Code(List.filled(30, 5)))
}

// Lengths and distances come in groups, each of which has one more extra bit than the last.
fn read_span(edit bits: Reader, symbol: Int, group: Int) -> Int {
  extra = symbol / group - 1
  if extra <= 0 { symbol } else { ((group + symbol % group) << extra) + bits.unsigned(extra) }
}

fn inflate(packed: [u8]) -> List<u8> {
  var bits = low_bits.reader(packed), bytes = List<u8>(), is_last = false
  while not is_last {
    is_last = bits.unsigned(1) == 1
    kind = bits.unsigned(2)
    if kind == 0 {
      _ = bits.align()
      for _ in 0..bits.unsigned(32) % 65_536 { bytes.push(u8(bits.unsigned(8))) }
      continue
    }

    (code, distances) = if kind == 1 { fixed_codes() } else { read_codes(edit bits) }
    loop {
      match code.next(edit bits) {
        256 => break
        byte if byte < 256 => bytes.push(u8(byte))
        symbol => {
          length = if symbol == 285 { 258 } else { 3 + read_span(edit bits, symbol - 257, 4) }
          distance_symbol = distances.next(edit bits)
          distance = 1 + read_span(edit bits, distance_symbol, 2)
          for _ in 0..length { bytes.push(bytes[bytes.size - distance]) }
        }
      }
    }
  }

  bytes
}
