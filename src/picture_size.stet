// How large a PNG, JPEG, GIF or WebP picture is, without decoding it. A file can give a size in
// several places, and browsers differ in which they believe, so this goes by the largest.
//
// In the layouts below, a number in parentheses is a field's size in bytes.
import cursor { Cursor }

data Malformed {}

// The most pixels that it's wide or high, or none if that can't be told.
pub fn longest_side(file: [u8]) -> Int? {
  var sides = List<Int>()
  read_sides(file, edit sides) catch error {
    match error {
      Malformed(_) => return none
      cursor.Error(_) => {}  // A browser draws as much as there is of a file that's cut short.
    }
  }

  // A JPEG whose height is 0 only gives the real one after its pixels.
  if sides.has(0) { none } else { sides.max() }
}

// The first two bytes are enough to tell the formats apart. Each reader starts after those.
fn read_sides(file: [u8], edit sides: List<Int>) {
  var input = cursor.new(file)
  match input.bytes(2) {
    [0x89, 'P'] => read_png(edit input, edit sides)    // 0x89, and then "PNG"
    [0xff, 0xd8] => read_jpeg(edit input, edit sides)  // the marker for the start of an image
    ['G', 'I'] => read_gif(edit input, edit sides)     // "GIF"
    ['R', 'I'] => read_webp(edit input, edit sides)    // "RIFF", the container that WebP uses
    else => fail Malformed {}
  }
}

// ## PNG
// A signature (8) is followed by chunks. Each has its body's length (4), a name (4), the body and a
// checksum (4). Numbers are big-endian.

fn read_png(edit input: Cursor, edit sides: List<Int>) {
  _ = input.bytes(6)  // the rest of the signature
  loop {
    (length, name) = (Int(input.be32()), input.bytes(4))
    var body = cursor.new(input.rest)
    if name == "IHDR" {  // the header, which begins with the width and the height
      sides.extend([Int(body.be32()), Int(body.be32())])
    } else if sides.is_empty() {  // The header has to come first.
      fail Malformed {}
    } else if name == "fcTL" {  // an animation's frame
      _ = body.bytes(4)  // its sequence number, before its width and height
      sides.extend([Int(body.be32()), Int(body.be32())])
    } else if name == "IEND" {  // the end of the picture
      return
    }

    _ = input.bytes(length + 4)  // the body and the checksum
  }
}

// ## JPEG
// This is a series of markers, each of which is the byte 0xff and a code (1). Most begin a segment,
// which has a length (2) that counts itself, and then a body. Numbers are big-endian.

const marker_byte: u8 = 0xff
const length_size = 2

type Marker = frame | other_segment | no_segment | end_of_image

// Each of the codes from 0xc0 to 0xcf begins a frame, and says how it's compressed, apart from
// three that the standard uses for other things.
table marker_for(code: u8) -> Marker {
  0xc4        => :other_segment  // Huffman tables
  0xc8        => :other_segment  // reserved for extensions
  0xcc        => :other_segment  // settings for arithmetic coding
  0xc0..=0xcf => :frame
  0x00        => :no_segment  // not a marker, but how 0xff is written among the pixels
  0x01        => :no_segment  // for an arithmetic coder's own use
  0xd0..=0xd7 => :no_segment  // a place among the pixels where a decoder can restart
  0xd8        => :no_segment  // the start of an image
  0xd9        => :end_of_image
  else        => :other_segment
}

fn read_jpeg(edit input: Cursor, edit sides: List<Int>) {
  loop {
    // As a decoder does, this passes over anything that isn't a marker, such as the pixels.
    _ = input.bytes_until(marker_byte)
    var code = input.u8()
    while code == marker_byte { code = input.u8() }  // A marker may be padded with more of these.
    marker = marker_for(code)
    if marker is :end_of_image { return }
    if marker is :no_segment { continue }

    length = Int(input.be16())
    if length < length_size { fail Malformed {} }
    if marker is :frame {
      var body = cursor.new(input.rest)
      _ = body.u8()  // the bits per sample, before the height and the width
      sides.extend([Int(body.be16()), Int(body.be16())])
    }

    _ = input.bytes(length - length_size)
  }
}

// ## GIF
// A signature (6) is followed by the width (2) and height (2) of the whole picture, flags (1), the
// background color (1), the pixels' aspect ratio (1) and maybe a palette. Then come blocks, and the
// first byte of each says what it is. Numbers are little-endian.

fn read_gif(edit input: Cursor, edit sides: List<Int>) {
  _ = input.bytes(4)  // the rest of "GIF87a" or "GIF89a"
  sides.extend([Int(input.le16()), Int(input.le16())])
  _ = input.bytes(2 + palette_size(input.u8()))  // the background, the ratio and the palette
  loop {
    match input.u8() {
      ';' => return          // the end of the file
      '!' => _ = input.u8()  // an extension, such as a comment, whose next byte says which kind
      ',' => read_gif_frame(edit input, edit sides)
      else => fail Malformed {}
    }

    // An extension's data and a frame's pixels come in pieces, each of which begins with its length
    // (1). An empty piece ends them.
    while not input.bytes(input.u8()).is_empty() {}
  }
}

// A frame has its left (2), top (2), width (2), height (2) and flags (1), and maybe a palette. A
// browser makes room for one that sticks out of the picture, so this goes by its far edges.
fn read_gif_frame(edit input: Cursor, edit sides: List<Int>) {
  (left, top) = (Int(input.le16()), Int(input.le16()))
  sides.extend([left + input.le16(), top + input.le16()])
  _ = input.bytes(palette_size(input.u8()) + 1)  // the palette, and the size of its pixels' codes
}

const has_palette_flag: u8 = 0b1000_0000
const palette_depth_bits: u8 = 0b0000_0111  // These hold the bits per color number, less one.
const bytes_per_color = 3                   // red, green and blue

fn palette_size(flags: u8) -> Int {
  if (flags & has_palette_flag) == 0 { return 0 }
  color_count: Int = 1 << ((flags & palette_depth_bits) + 1)
  color_count * bytes_per_color
}

// ## WebP
// "RIFF", the length of the rest (4) and "WEBP" are followed by chunks. Each has a name (4), its
// body's length (4) and the body, which is padded to an even length. Numbers are little-endian.

// Both kinds of compressed pixels give a side in 14 bits.
const side_bits = 14
const side_mask = (1 << side_bits) - 1

// An animation's frame begins with its left (3), top (3), width (3), height (3), duration (3) and
// flags (1).
const frame_header_size = 16

fn read_webp(edit input: Cursor, edit sides: List<Int>) {
  _ = input.bytes(10)  // the rest of "RIFF", the length and "WEBP"
  loop {
    (name, length) = (input.bytes(4), Int(input.le32()))
    var body = cursor.new(input.rest)
    if name == "VP8 " {  // lossy pixels
      _ = body.bytes(6)  // a frame tag (3) and a start code (3)

      // The top two bits of each side only suggest how to scale it.
      sides.extend([Int(body.le16()) & side_mask, Int(body.le16()) & side_mask])
    } else if name == "VP8L" {  // lossless pixels
      _ = body.u8()  // a signature

      // The width is in the lowest bits, and then the height. Each is stored less one.
      bits = Int(body.le32())
      sides.extend([(bits & side_mask) + 1, ((bits >> side_bits) & side_mask) + 1])
    } else if name == "VP8X" {  // the header of a file that has more than pixels
      _ = body.bytes(4)  // flags (1) and reserved bytes (3)
      read_webp_size(edit body, edit sides)
    } else if sides.is_empty() {  // One of those three has to come first.
      fail Malformed {}
    } else if name == "ANMF" {  // an animation's frame
      _ = body.bytes(6)  // its left and top
      read_webp_size(edit body, edit sides)

      // The rest of its body is chunks of its own, which the loop goes on to read.
      _ = input.bytes(frame_header_size)
      continue
    }

    _ = input.bytes(length + length % 2)  // the body and its padding
  }
}

// Reads a width (3) and a height (3), each of which is stored less one.
fn read_webp_size(edit body: Cursor, edit sides: List<Int>) {
  sides.extend([Int(body.le24()) + 1, Int(body.le24()) + 1])
}
