// Signs around the crab, since that's where the player is looking.
import browser
import math { pi }
import ../rules/chimney { Ledge }
import ../rules/climber { Climber }
import ../rules/noise { ramp }
import ../rules/vector { Vector }
import ./paint { Color, Pen }
import ./yeti { boiled, ivory }

pub fn draw_held_ledge(pen: Pen, ledge: Ledge) {
  (top, half) = (ledge.spot.point(), Vector(ledge.half_width, 0.0))
  paint.line(pen, [top - half, top + half], ivory.css(0.18), 13.0)
  paint.stroke(pen, ivory.css(0.75), 3.0)
}

// The halo picks the player out from the neighbors, and swells and reddens with its heat.
pub fn draw_halo(pen: Pen, player: Climber) {
  color = ivory.mixed(boiled, ramp(0.0, 0.5, player.heat))
  paint.glow(
    pen,
    player.crab.pose.body(),
    95.0 + 110.0 * player.heat,
    color,
    0.3 + 0.5 * player.heat,
  )
}

// A bead rolls along an arc below the crab, and gets to its end when the crab slips.
pub fn draw_balance(pen: Pen, player: Climber) {
  opacity = ramp(0.05, 0.25, player.lean.abs())
  if opacity == 0.0 or player.is_falling() { return }
  (radius, sweep) = (66.0, 0.7)
  body = player.crab.pose.body()
  color = ivory.mixed(boiled, ramp(0.45, 0.75, player.lean.abs()))
  pen.begin_path()
  pen.arc(body.x, body.y, radius, -pi / 2.0 - sweep, -pi / 2.0 + sweep)
  paint.stroke(pen, Color(5.0, 14.0, 28.0).css(0.75 * opacity), 13.0)
  paint.stroke(pen, color.css(0.5 * opacity), 2.0)
  pen.fill_style = color.css(opacity)
  paint.disc(pen, body + Vector.toward(pi - sweep * player.lean) * radius, 5.5)
}
