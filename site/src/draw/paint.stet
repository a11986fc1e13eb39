// Colors, and the strokes that the rest of the picture is made of.
import browser
import math { tau }
import ../rules/vector { Vector }
import ../rules/water { Strain }

pub type Pen = CanvasRenderingContext2D

// Each part runs from 0 to 255.
pub data Color { red: F64, green: F64, blue: F64 }
pub Color is vector

pub fn Color.new(red: F64, green: F64, blue: F64) -> Color { Color { red, green, blue } }

pub fn Color.mixed(self, other: Color, share: F64) -> Color { self + (other - self) * share }

pub fn Color.css(self, opacity: F64 = 1.0) -> Text {
  "rgb({@red.round()} {@green.round()} {@blue.round()} / {(opacity * 100.0).round()}%)"
}

pub table color_of(strain: Strain) -> Color {
  :seafoam   => Color(84.0, 240.0, 184.0)
  :brimstone => Color(255.0, 222.0, 60.0)
  :blush     => Color(255.0, 138.0, 196.0)
  :rust      => Color(255.0, 146.0, 54.0)
  :lagoon    => Color(66.0, 190.0, 255.0)
  :orchid    => Color(182.0, 118.0, 255.0)
}

pub fn disc(pen: Pen, center: Vector, radius: F64) {
  pen.begin_path()
  pen.arc(center.x, center.y, radius, 0, tau)
  pen.fill()
}

pub fn oval(pen: Pen, center: Vector, half_width: F64, half_height: F64, tilt: F64 = 0.0) {
  pen.begin_path()
  pen.ellipse(center.x, center.y, half_width, half_height, -tilt, 0, tau)
  pen.fill()
}

// Adds a line through `points` to the current path.
pub fn trace_through(pen: Pen, points: [Vector]) {
  for i, point in points {
    if i == 0 { pen.move_to(point.x, point.y) } else { pen.line_to(point.x, point.y) }
  }
}

pub fn stroke(pen: Pen, color: Str, width: F64) {
  pen.stroke_style = color
  pen.line_width = width
  pen.stroke()
}

pub fn line(pen: Pen, points: [Vector], color: Str, width: F64) {
  pen.begin_path()
  trace_through(pen, points)
  stroke(pen, color, width)
}

pub fn glow(pen: Pen, center: Vector, radius: F64, color: Color, opacity: F64) {
  light = pen.create_radial_gradient(center.x, center.y, 0, center.x, center.y, radius)
  light.add_color_stop(0, color.css(opacity))
  light.add_color_stop(0.5, color.css(opacity * 0.35))
  light.add_color_stop(1, color.css(0.0))
  pen.fill_style = light
  disc(pen, center, radius)
}

// A picture that's painted a pixel at a time. It starts out clear.
pub type Bitmap { width: Int, height: Int, bytes: List<u8> }

pub fn Bitmap.new(width: Int, height: Int) -> Bitmap {
  Bitmap { width, height, bytes: List.filled(width * height * 4, u8(0)) }
}

pub fn Bitmap.set(edit self, column: Int, row: Int, color: Color, opacity: F64) {
  at = (row * @width + column) * 4
  @bytes[at] = to_byte(color.red)
  @bytes[at + 1] = to_byte(color.green)
  @bytes[at + 2] = to_byte(color.blue)
  @bytes[at + 3] = to_byte(opacity * 255.0)
}

fn to_byte(value: F64) -> u8 { u8(value.to_int_clamped(0, 255)) }

pub fn Bitmap.copy_to(self, canvas: HTMLCanvasElement) {
  resize(canvas, @width, @height)
  pen = canvas.get_context("2d") else return
  pen.put_image_data(ImageData(Uint8ClampedArray(@bytes), @width), 0, 0)
  pen.line_width = picture_mark
}

// When the browser resets its graphics, it wipes a canvas and its pen's settings alike. So a
// setting can mark a canvas that still has its picture, however long ago anything looked at it.
const picture_mark = 2.0

// Whether a canvas still has what `Bitmap.copy_to` put there.
pub fn has_picture(canvas: HTMLCanvasElement) -> Bool {
  canvas.get_context("2d")?.line_width == picture_mark
}

// Setting a canvas's size is slow even when that doesn't change it.
pub fn resize(canvas: HTMLCanvasElement, width: Int, height: Int) {
  if canvas.width != width { canvas.width = width }
  if canvas.height != height { canvas.height = height }
}
