// No photo over 2,000 pixels wide or high is accepted, however it's sent.
import test_tabs { css }
import server/scenarios { becomes_true }
import ./account { joined }
import ./main { play }
import ./photos
import ./picture_size { longest_side }
import ./scenes/requests { picture }
import ./scenes/shop { Shop }
import ./scenes/workshop { Workshop, pegboard }

with scenarios

const too_large = "A photo can't be over 2,000 pixels wide or high."
const unknown_size = "That picture's size can't be told. It may be damaged."

// ## Files
// Only the JPEG has real pixels, since the server doesn't read those.

fn little(number: Int, size: Int) -> List<u8> {
  List.filled_by(size, i => u8.wrap(number >> (8 * i)))
}

fn big(number: Int, size: Int) -> List<u8> { little(number, size).reversed() }
fn zeros(size: Int) -> List<u8> { List.filled(size, u8(0)) }

fn png(width: Int, height: Int) -> List<u8> {
  signature = concat([[0x89], "PNG\r\n\u{1a}\n"])
  concat([signature, big(13, 4), "IHDR", big(width, 4), big(height, 4), [1], zeros(8)])
}

fn segment(marker: u8, body: [u8]) -> List<u8> {
  concat([[0xff, marker], big(body.size + 2, 2), body])
}

fn jpeg_frame(width: Int, height: Int, marker: u8 = 0xc0) -> List<u8> {
  segment(marker, concat([[8], big(height, 2), big(width, 2), [1, 1, 0x11, 0]]))
}

fn jpeg_of(parts: [u8]) -> List<u8> { concat([[0xff, 0xd8], parts, [0xff, 0xd9]]) }

// It's plain gray, which takes two bits for each block of 8 by 8.
fn jpeg(width: Int, height: Int) -> List<u8> {
  jpeg_of(concat([
    segment(0xdb, concat([[0], List.filled(64, u8(1))])),
    jpeg_frame(width, height),
    segment(0xc4, concat([[0x00, 1], zeros(16), [0x10, 1], zeros(16)])),
    segment(0xda, [1, 1, 0, 0, 63, 0]),
    zeros((width.ceil_div(8) * height.ceil_div(8)).ceil_div(4)),
  ]))
}

fn gif_frame(width: Int, height: Int, left: Int = 0, top: Int = 0) -> List<u8> {
  place = concat([little(left, 2), little(top, 2), little(width, 2), little(height, 2)])
  concat([",", place, [0x80], ",;,;,;", [2, 2, 0x44, 1, 0]])
}

fn gif_of(width: Int, height: Int, blocks: [u8]) -> List<u8> {
  concat(["GIF89a", little(width, 2), little(height, 2), [0x81, 0, 0], ";".repeat(12), blocks, ";"])
}

fn gif(width: Int, height: Int) -> List<u8> { gif_of(width, height, gif_frame(width, height)) }

fn chunk(name: Str, body: [u8]) -> List<u8> {
  concat([name, little(body.size, 4), body, zeros(body.size % 2)])
}

fn lossy(width: Int, height: Int) -> List<u8> {
  chunk("VP8 ", concat([[0x10, 0, 0, 0x9d, 0x01, 0x2a], little(width, 2), little(height, 2)]))
}

fn webp_of(chunks: [u8]) -> List<u8> { chunk("RIFF", concat(["WEBP", chunks])) }

fn lossless(width: Int, height: Int) -> List<u8> {
  chunk("VP8L", concat([[0x2f], little((width - 1) | ((height - 1) << 14), 4)]))
}

fn canvas(width: Int, height: Int) -> List<u8> {
  chunk("VP8X", concat([zeros(4), little(width - 1, 3), little(height - 1, 3)]))
}

fn webp_frame(width: Int, height: Int, pixels: [u8]) -> List<u8> {
  chunk("ANMF", concat([zeros(6), little(width - 1, 3), little(height - 1, 3), zeros(4), pixels]))
}

// A file for each place where a format can give a size. Those that give several have one pixel in
// the other places, and some have a false size where a decoder wouldn't read it.
fn files_of_size(width: Int, height: Int) -> List<List<u8>> {
  (dot, frame) = (jpeg_frame(1, 1), jpeg_frame(width, height))
  scan = concat([segment(0xda, [1, 1, 0, 0, 63, 0]), [7, 0xff, 0, 7, 0xff, 0xd0, 7]])
  comment = concat([[0x21, 0xfe, 21], gif_frame(9999, 9999), [1, 0x3b, 0]])
  [
    png(width, height),
    concat([png(1, 1), big(26, 4), "fcTL", zeros(4), big(width, 4), big(height, 4), zeros(18)]),
    jpeg_of(concat([frame, scan])),
    jpeg_of(jpeg_frame(width, height, marker: 0xc2)),
    jpeg_of(concat([segment(0xe1, jpeg_of(dot)), segment(0xc4, zeros(20)), frame])),
    jpeg_of(concat([segment(0xe1, jpeg_of(jpeg_frame(9999, 9999))), [7, 0xff, 0xff], frame])),
    jpeg_of(concat([dot, scan, frame])),
    gif_of(width, height, gif_frame(1, 1)),
    gif_of(1, 1, concat([comment, gif_frame(width, height)])),
    gif_of(1, 1, concat([gif_frame(1, 1), gif_frame(1, 1, left: width - 1, top: height - 1)])),
    webp_of(lossy(width, height)),
    webp_of(lossless(width, height)),
    webp_of(concat([canvas(width, height), webp_frame(1, 1, lossy(1, 1))])),
    webp_of(concat([
      canvas(1, 1),
      chunk("ICCP", lossless(9999, 9999)[..13]),
      lossy(width, height),
    ])),
    webp_of(concat([canvas(1, 1), webp_frame(width, height, lossy(1, 1))])),
    webp_of(concat([canvas(1, 1), webp_frame(1, 1, lossless(width, height))])),
  ]
}

// ## The page and the server

test "a photo that's too large, or whose size can't be told, is refused, and the old one stays" {
  play(() => {
    board = Workshop()
    (id, first) = (board.id(pegboard), png(2000, 2000))
    board.sam.send(Server.photos.set(id, picture(first)))

    large = [
      png(22_000, 22_000), png(2001, 1), png(1, 2001), jpeg(2001, 2001), gif(2001, 2001),
      webp_of(lossy(2001, 2001)),
    ]

    for file in large {
      expect board.sam.send(Server.photos.set(id, picture(file))) fails e and e.message == too_large
    }

    expect board.sam.send(Server.photos.set(id, picture(first[..12]))) fails e
      and e.message == unknown_size
    expect board.maya.get("/photos/{id}").bytes() == first
  })
}

test "the page shrinks a camera's photo, which is then accepted" with test_tabs {
  play(() => {
    board = Workshop()
    id = board.id(pegboard)
    tab = board.sam.open_tab("/posts/{id}")
    tab.add_file("jig.jpg", "image/jpeg", jpeg(4032, 3024))
    tab.type(css("input[type=file]"), "jig.jpg")
    expect becomes_true(20s, () => tab.is_visible("Change the photo"))
    expect board.maya.get("/photos/{id}").bytes().contains(concat([[8], big(960, 2), big(1280, 2)]))
  })
}

// The most is what a WebP's 14 bits can hold.
type Side = Int where 1 <= it <= 16_383

test "a photo is accepted just if it's within the limit, wherever its file says so" (side: Side) {
  play(() => {
    ann = joined("ann")
    id = Shop().project(ann, "Shelf", ["rip"])
    small = 1 + side % 2000
    for (width, height) in [(side, small), (small, side), (2000, 2000), (2001, 1), (1, 2001)] {
      for file in files_of_size(width, height) {
        setting = Server.photos.set(id, picture(file))
        if width <= 2000 and height <= 2000 {
          ann.send(setting)
        } else {
          expect ann.send(setting) fails e and e.message == too_large
        }
      }
    }
  })
}

// ## Damaged files

test "a size can't be told from a file that doesn't give one where it should" {
  files = [
    png(0, 5),
    jpeg_of(jpeg_frame(5, 0)),
    jpeg_of(segment(0xe1, jpeg(5, 5))),
    gif_of(5, 5, "?"),
    concat([png(5, 5)[..8], zeros(4), "CgBI", zeros(4), png(5, 5)[8..]]),
    webp_of(concat([chunk("JUNK", zeros(2)), lossy(5, 5)])),
    png(5, 5)[..23],
    jpeg(5, 5)[..79],
    gif(5, 5)[..9],
    webp_of(lossy(5, 5))[..29],
  ]

  for file in files { expect longest_side(file) is none }
}

test "a file that's cut short is never larger, and no damage causes a panic" (at: u8, byte: u8) {
  for whole in files_of_size(300, 200) {
    place = at % whole.size
    expect (longest_side(whole[..place]) else 0) <= 300

    var damaged = copy whole
    damaged[place] = byte
    expect longest_side(damaged) != 0
  }
}
