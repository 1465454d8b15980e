// Redraws a photo before it's sent. That makes it small, and leaves behind the camera's record of
// where it was taken, which is often the member's home.
import browser
import calls

const longest_side = 1280.0

pub fn to_jpeg(file: File) -> File {
  await redraw(file) catch _ {
    fail calls.invalid("That file couldn't be read as a picture.")
  }
}

fn redraw(file: File) -> File {
  picture = await window.create_image_bitmap(file)
  scale = min(1.0, longest_side / F64(max(picture.width, picture.height)))
  (width, height) = ((F64(picture.width) * scale).ceil(), (F64(picture.height) * scale).ceil())
  canvas = OffscreenCanvas(width, height)
  pen = canvas.get_context("2d") else panic("a new canvas has a 2D context")

  // A JPEG has no transparency, so a drawing's background would otherwise turn black.
  pen.fill_style = "white"
  pen.fill_rect(0, 0, width, height)
  pen.image_smoothing_quality = :high
  pen.draw_image(picture, 0, 0, width, height)
  jpeg = await canvas.convert_to_blob(quality: 0.85, type: "image/jpeg")
  browser.File([jpeg], "photo.jpg", type: "image/jpeg")
}
