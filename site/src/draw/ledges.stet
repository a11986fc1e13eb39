// The ledges. The better one has been lately, the thicker the pale mat of bacteria along it.
import browser
import ../rules/chimney { Ledge }
import ../rules/noise { scatter }
import ../rules/vector { Vector }
import ./paint { Color, Pen }

const bare = Color(108.0, 118.0, 130.0)
const matted = Color(240.0, 240.0, 222.0)

// `number` gives each ledge a shape of its own.
pub fn draw(pen: Pen, ledge: Ledge, number: Int, mat: F64) {
  top = ledge.spot.point()
  pen.fill_style = "rgb(2 8 16 / 30%)"
  paint.oval(pen, top + Vector(7.0, -20.0), ledge.half_width, 20.0)
  draw_underside(pen, top, ledge.half_width + 6.0, number)
  pen.fill_style = bare.mixed(matted, 0.55 * mat).css()
  paint.oval(pen, top, ledge.half_width + 7.0, 5.5)

  pen.begin_path()
  for i in 0..30 {
    tuft = number * 30 + i
    root = top + Vector(ledge.half_width * (F64(i) / 14.5 - 1.0), 5.0 * scatter(tuft, 0) - 2.5)
    tip = root + Vector(5.0 * scatter(tuft, 1) - 2.5, 3.0 + 7.0 * scatter(tuft, 2)) * mat
    paint.trace_through(pen, [root, tip])
  }

  paint.stroke(pen, matted.css(0.8 * mat), 1.8)
}

fn draw_underside(pen: Pen, top: Vector, half_width: F64, number: Int) {
  for tier, color in ["#232c39", "#39414e", "#565c67"] {
    (width, depth) = (half_width * (0.6 + 0.2 * F64(tier)), 31.0 - 9.5 * F64(tier))
    pen.fill_style = color
    pen.begin_path()
    for i in -10..=10 {
      across = F64(i) / 10.0
      drop = depth * (1.0 - across * across).sqrt() * (0.8 + 0.35 * scatter(number * 21 + i, tier))
      pen.line_to(top.x + across * width, top.y - drop)
    }

    pen.fill()
  }
}
