// A yeti crab. Each hair is banded with what grew on its patch, with the oldest nearest the root.
import browser
import math { pi }
import ../rules/crab { Crab }
import ../rules/hair { Patch }
import ../rules/noise { ramp, scatter }
import ../rules/pose { Arm, Pose, share_of, side_of }
import ../rules/vector { Vector }
import ./paint { Color, Pen, color_of }

pub const ivory = Color(255.0, 246.0, 228.0)
pub const dusky = Color(142.0, 156.0, 166.0)
pub const boiled = Color(255.0, 92.0, 66.0)
const charred = Color(74.0, 44.0, 34.0)
const outline = "#141b28"

const hairs_per_patch = 18

// `heat` turns the shell red, as it goes from 0 to 1.
pub fn draw(pen: Pen, crab: Crab, color: Color, heat: F64, seconds: F64) {
  shell = color.mixed(boiled, heat)
  for side in [-1.0, 1.0] { draw_shadow(pen, crab.pose.arm(side)) }
  draw_legs(pen, crab.pose, shell)
  for i, patch in crab.farm.patches { draw_patch(pen, patch, hairs_of(crab, i, seconds), color) }
  for side in [-1.0, 1.0] { draw_arm(pen, crab.pose.arm(side), shell) }
  draw_body(pen, crab.pose, shell, heat)
}

fn draw_legs(pen: Pen, pose: Pose, shell: Color) {
  pen.begin_path()
  for side in [-1.0, 1.0] {
    for leg in [0.0, 1.0, 2.0] {
      phase = pose.gait + leg * 2.1 + side
      (slide, lift) = (4.0 * phase.cos(), 4.0 * max(0.0, phase.sin()))
      hip = pose.on_body(side * 17.0, 1.0 - 6.0 * leg)
      knee = pose.on_body(side * (41.0 - 6.5 * leg) + slide / 2.0, 6.0 - 8.0 * leg + lift)

      // The feet turn less than the shell, so that they stay on the ledge while it sways.
      foot = Vector(side * (52.0 - 12.0 * leg) + slide, lift - 26.0)
      foot_tilt = pose.tilt * ramp(0.3, 1.2, pose.tilt.abs())
      paint.trace_through(pen, [hip, knee, pose.body() + foot.turned(foot_tilt)])
    }
  }

  paint.stroke(pen, outline, 7.0)
  paint.stroke(pen, (shell * 0.88).css(), 4.4)
}

// The shadow sets the hair off from water of the same color.
fn draw_shadow(pen: Pen, arm: Arm) {
  for width in [64.0, 52.0, 40.0] {
    paint.line(pen, [arm.at(0.2), arm.elbow, arm.at(0.9)], "rgb(6 12 24 / 16%)", width)
  }
}

// A hair leaves `root` along `course`, and curves off it by `curl`.
data Hair { root: Vector, course: Vector, curl: Vector }

fn Hair.at(self, share: F64) -> Vector { @root + @course * share + @curl * (share * share) }

fn hairs_of(crab: Crab, index: Int, seconds: F64) -> List<Hair> {
  patch = crab.farm.patches[index]
  arm = crab.pose.arm(side_of(index))
  along = (arm.at(share_of(index) + 0.05) - arm.at(share_of(index) - 0.05)).bearing()
  center = crab.pose.patch_spot(index)
  length =
    (17.0 + 2.6 * (F64(patch.portions.size) + patch.budding())) * (1.0 - 0.3 * patch.charring())
  sway = 0.3 * crab.pose.vigor * (crab.pose.beat - F64(index) * 0.3).cos()
    + 0.08 * (2.0 * seconds + F64(index)).sin()
  List.filled_by(hairs_per_patch, i => {
    number = index * hairs_per_patch + i
    side = if i % 2 == 0 { -1.0 } else { 1.0 }
    offset = F64(i) / F64(hairs_per_patch) - 0.5
    bearing = along + side * (pi / 2.0 - 0.35 * offset - 0.35 * scatter(number, 0))
    Hair {
      root: center + Vector.toward(along) * (14.0 * offset),
      course: Vector.toward(bearing) * (length * (0.75 + 0.35 * scatter(number, 1))),
      curl: Vector.toward(along) * (length * (0.2 + side * sway)),
    }
  })
}

fn draw_patch(pen: Pen, patch: Patch, hairs: [Hair], color: Color) {
  burnt = ramp(0.0, 0.7, patch.charring())
  trace_hairs(pen, hairs, 0.0, 1.0)
  paint.stroke(pen, (color * 0.94).mixed(charred, burnt).css(0.9), 1.2)

  band = 0.75 / F64(max(1, patch.portions.size))
  for i, strain in patch.portions {
    trace_hairs(pen, hairs, 0.25 + band * F64(i), 0.25 + band * F64(i + 1))
    paint.stroke(pen, color_of(strain).mixed(charred, 0.6 * burnt).css(), 1.7)
  }
}

fn trace_hairs(pen: Pen, hairs: [Hair], from: F64, to: F64) {
  pen.begin_path()
  for hair in hairs {
    (start, end) = (hair.at(from), hair.at(to))
    pull = hair.at((from + to) / 2.0) * 2.0 - start.mixed(end, 0.5)
    pen.move_to(start.x, start.y)
    pen.quadratic_curve_to(pull.x, pull.y, end.x, end.y)
  }
}

fn draw_arm(pen: Pen, arm: Arm, shell: Color) {
  paint.line(pen, [arm.shoulder, arm.elbow, arm.claw], outline, 9.0)
  paint.stroke(pen, shell.css(), 7.0)

  pen.save()
  pen.translate(arm.claw.x, arm.claw.y)
  pen.rotate(-(arm.claw - arm.elbow).bearing())
  pen.begin_path()
  pen.move_to(0, -7)
  pen.bezier_curve_to(-13, -5, -12, 14, -3, 22)
  pen.quadratic_curve_to(-4, 12, 0, 7)
  pen.quadratic_curve_to(4, 12, 3, 20)
  pen.bezier_curve_to(12, 13, 13, -5, 0, -7)
  paint.stroke(pen, outline, 2.4)
  pen.fill_style = shell.css()
  pen.fill()
  pen.restore()
}

fn draw_body(pen: Pen, pose: Pose, shell: Color, heat: F64) {
  pen.save()
  pen.translate(pose.body().x, pose.body().y)
  pen.rotate(-pose.tilt)
  pen.begin_path()
  pen.move_to(0, 25)
  pen.bezier_curve_to(-25, 25, -38, -21, 0, -21)
  pen.bezier_curve_to(38, -21, 25, 25, 0, 25)
  paint.stroke(pen, outline, 2.8)
  sheen = pen.create_radial_gradient(-5, 9, 8, 0, 2, 30)
  sheen.add_color_stop(0, shell.css())
  sheen.add_color_stop(1, Color(shell.red * 0.9, shell.green * 0.8, shell.blue * 0.74).css())
  pen.fill_style = sheen
  pen.fill()
  draw_face(pen, pose, shell, heat)
  pen.restore()
}

fn draw_face(pen: Pen, pose: Pose, shell: Color, heat: F64) {
  for side in [-1.0, 1.0] {
    pen.begin_path()
    pen.move_to(side * 3.0, 24)
    pen.quadratic_curve_to(side * 3.0, 35, side * 9.0 + 3.0 * pose.beat.sin(), 40)
    paint.stroke(pen, shell.css(), 1.2)
    pen.fill_style = "rgb(255 130 130 / 35%)"
    paint.oval(pen, Vector(side * 13.0, 5.0), 4.0, 2.6)
    pen.fill_style = outline
    paint.disc(pen, Vector(side * 8.0, 11.0), 2.9)
    pen.fill_style = "white"
    paint.disc(pen, Vector(side * 8.0 - 0.8, 12.0), 0.9)
  }

  (frown, chew) = (ramp(0.1, 0.6, heat), (pose.combing * 3.0 * pi).sin().abs())
  pen.begin_path()
  pen.move_to(-3.5, 5)
  pen.quadratic_curve_to(0, 1.0 + 8.0 * frown - 9.0 * chew, 3.5, 5)
  paint.stroke(pen, outline, 1.3)
}
