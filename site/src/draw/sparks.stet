// Brief flashes that show a portion growing, burning or being eaten.
import browser
import math { tau }
import ../rules/news { News }
import ../rules/vector { Vector }
import ./paint { Color, Pen, color_of }

pub const spark_seconds = 0.7
const cinder = Color(255.0, 96.0, 48.0)

pub data Spark { news: News, born: F64 }

pub fn Spark.draw(self, pen: Pen, mouth: Vector, seconds: F64) {
  age = ((seconds - @born) / spark_seconds).clamp(0.0, 1.0)
  match @news {
    :grew(strain, spot) => draw_burst(pen, spot, color_of(strain) * 1.3, age)
    :burned(spot) => draw_burst(pen, spot + Vector(0.0, 50.0 * age), cinder, age)
    :eaten(strain, spot) => {
      pen.fill_style = color_of(strain).css()
      paint.disc(pen, spot.mixed(mouth, age * age), 6.0 - 4.0 * age)
    }
    :slipped => {}
  }
}

pub fn draw_burst(pen: Pen, center: Vector, color: Color, age: F64) {
  paint.glow(pen, center, 24.0, color, 0.7 * (1.0 - age))
  pen.fill_style = color.css()
  for i in 0..7 {
    outward = Vector.toward(center.x + F64(i) * tau / 7.0)
    paint.disc(pen, center + outward * (38.0 * age.sqrt()), 2.8 * (1.0 - age))
  }
}
