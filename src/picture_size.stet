// How large a PNG, JPEG, GIF or WebP picture is, without decoding it. A file can give a size in
// several places, and browsers differ in which they believe, so this goes by the largest.
import cursor { Cursor }

data Malformed {}

// The most pixels that it's wide or high, or none if that can't be told.
pub fn longest_side(file: [u8]) -> Int? {
  var sides = List<Int>()
  read_sides(file, edit sides) catch error {
    match error {
      Malformed(_) => return none
      cursor.Error(_) => {}  // A browser draws as much as there is of a file that's cut short.
    }
  }

  // A JPEG whose height is 0 only gives the real one after its pixels.
  if sides.has(0) { none } else { sides.max() }
}

fn read_sides(file: [u8], edit sides: List<Int>) {
  var input = cursor.new(file)
  match input.be16() {
    0x8950 => read_png(edit input, edit sides)
    0xffd8 => read_jpeg(edit input, edit sides)
    0x4749 => read_gif(edit input, edit sides)
    0x5249 => read_webp(edit input, edit sides)
    else => fail Malformed {}
  }
}

fn read_png(edit input: Cursor, edit sides: List<Int>) {
  _ = input.bytes(6)
  loop {
    (length, name) = (Int(input.be32()), input.bytes(4))
    var body = cursor.new(input.rest)
    if name == "IHDR" {
      sides.extend([Int(body.be32()), Int(body.be32())])
    } else if sides.is_empty() {
      fail Malformed {}
    } else if name == "fcTL" {  // an animation's frame
      _ = body.bytes(4)
      sides.extend([Int(body.be32()), Int(body.be32())])
    } else if name == "IEND" {
      return
    }

    _ = input.bytes(length + 4)
  }
}

fn read_jpeg(edit input: Cursor, edit sides: List<Int>) {
  loop {
    // As a decoder does, this passes over anything that isn't a marker.
    _ = input.bytes_until(0xff)
    var marker = input.u8()
    while marker == 0xff { marker = input.u8() }
    if marker == 0xd9 { return }
    if marker is 0x00 | 0x01 | 0xd0..=0xd8 { continue }  // These have no length.

    length = Int(input.be16())
    if length < 2 { fail Malformed {} }
    if marker is 0xc0..=0xcf and marker is not 0xc4 | 0xc8 | 0xcc {  // the start of a frame
      var frame = cursor.new(input.rest)
      _ = frame.u8()
      sides.extend([Int(frame.be16()), Int(frame.be16())])
    }

    _ = input.bytes(length - 2)
  }
}

fn read_gif(edit input: Cursor, edit sides: List<Int>) {
  _ = input.bytes(4)
  sides.extend([Int(input.le16()), Int(input.le16())])
  _ = input.bytes(palette_size(input.u8()) + 2)
  loop {
    match input.u8() {
      ';' => return
      '!' => _ = input.u8()  // an extension
      ',' => {               // a frame, which a browser makes room for
        (left, top) = (Int(input.le16()), Int(input.le16()))
        sides.extend([left + input.le16(), top + input.le16()])
        _ = input.bytes(palette_size(input.u8()) + 1)
      }
      else => fail Malformed {}
    }

    while not input.bytes(input.u8()).is_empty() {}
  }
}

fn palette_size(flags: u8) -> Int {
  if flags >= 0x80 { 6 << (flags & 7) } else { 0 }
}

fn read_webp(edit input: Cursor, edit sides: List<Int>) {
  _ = input.bytes(10)
  loop {
    (name, length) = (input.bytes(4), Int(input.le32()))
    var body = cursor.new(input.rest)
    if name == "VP8 " {
      _ = body.bytes(6)
      sides.extend([Int(body.le16() & 0x3fff), Int(body.le16() & 0x3fff)])
    } else if name == "VP8L" {
      _ = body.u8()
      bits = Int(body.le32())
      sides.extend([(bits & 0x3fff) + 1, ((bits >> 14) & 0x3fff) + 1])
    } else if name == "VP8X" {
      _ = body.bytes(4)
      sides.extend([Int(body.le24()) + 1, Int(body.le24()) + 1])
    } else if sides.is_empty() {
      fail Malformed {}
    } else if name == "ANMF" {  // an animation's frame, which has more chunks after these 16 bytes
      _ = body.bytes(6)
      sides.extend([Int(body.le24()) + 1, Int(body.le24()) + 1])
      _ = input.bytes(16)
      continue
    }

    _ = input.bytes(length + length % 2)
  }
}
