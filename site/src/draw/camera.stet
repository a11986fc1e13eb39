// Which part of the sea is on the screen.
import ../rules/noise { mix }
import ../rules/vector { Vector }

// `screen` is the canvas's size in CSS pixels, and `scale` is how many of those make a unit.
pub data Camera { center: Vector, scale: F64, screen: Vector }

// No part of a crab, down to the tips of its hair, gets this far below its feet.
pub const lowest_reach = 130.0

// Keeps the crab a little below the middle, and shows all of the chimney's width if there's room.
// `headroom` is how many pixels there are above the advice. With few, the crab is drawn smaller,
// and stays in the middle, between the gauges.
pub fn Camera.following(crab: Vector, screen: Vector, headroom: F64) -> Camera {
  scale = min(screen.x / 540.0, max(screen.y / 760.0, (headroom / 440.0).clamp(0.55, 0.7)))
  half = screen / scale / 2.0
  slack = if headroom < 280.0 { 0.0 } else { max(0.0, half.x - 230.0) }
  Camera {
    center: Vector(crab.x - crab.x.clamp(-slack, slack), max(crab.y + 0.1 * half.y, 0.45 * half.y)),
    scale,
    screen,
  }
}

// Shows `span` units around `subject` in the room that a card leaves, which is to its right on a
// wide screen and above it on a tall one.
pub fn Camera.beside_card(subject: Vector, span: F64, screen: Vector) -> Camera {
  (room, shift) = if screen.x > screen.y {
    (min(0.55 * screen.x, screen.y), Vector(0.2 * screen.x, 0.0))
  } else {
    (min(screen.x, 0.5 * screen.y), Vector(0.0, 0.27 * screen.y))
  }

  Camera { center: subject - shift * (span / room), scale: room / span, screen }
}

pub fn Camera.glide_to(edit self, goal: Camera, seconds: F64) {
  share = if @screen == goal.screen { 1.0 - (-3.0 * seconds).exp() } else { 1.0 }
  self = Camera {
    ..goal,
    center: @center.mixed(goal.center, share),
    scale: mix(@scale, goal.scale, share),
  }
}

// Looks lower, if that's what it takes to have all of the crab in the top `headroom` pixels.
pub fn Camera.keep_above(edit self, crab: Vector, headroom: F64) {
  @center.y -= max(0.0, @place_at(Vector(0.0, headroom)).y - (crab.y - lowest_reach))
}

// The place that a pixel shows.
pub fn Camera.place_at(self, pixel: Vector) -> Vector {
  @center + Vector(pixel.x - @screen.x / 2.0, @screen.y / 2.0 - pixel.y) / @scale
}

pub fn Camera.bottom_left(self) -> Vector { @place_at(Vector(0.0, @screen.y)) }
pub fn Camera.top_right(self) -> Vector { @place_at(Vector(@screen.x, 0.0)) }

pub fn Camera.shows_height(self, y: F64, margin: F64) -> Bool {
  (y - @center.y).abs() < @screen.y / @scale / 2.0 + margin
}
