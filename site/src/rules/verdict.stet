// How the arms are judged at the summit.
import ./farm { Farm }
import ./water { Strain }

// A strain counts as a color once there's this much of it.
pub const portions_for_a_color = 6
pub const points_per_color = 20

pub fn points_per_portion(strain: Strain) -> Int {
  if strain.loves_heat { 3 } else { 2 }
}

pub data Verdict { portion_points: Int, colors: Int }

pub fn Verdict.of(farm: Farm) -> Verdict {
  Verdict {
    portion_points: Strain.all.sum(strain => farm.portions_of(strain) * points_per_portion(strain)),
    colors: Strain.all.count(strain => farm.portions_of(strain) >= portions_for_a_color),
  }
}

pub fn Verdict.color_points(self) -> Int { @colors * points_per_color }

pub fn Verdict.points(self) -> Int { @portion_points + @color_points() }

pub table title(points: Int) -> Str {
  0..=29    => "Bald but Brave"
  30..=119  => "A Promising Fuzz"
  120..=199 => "A Fine Pair of Sleeves"
  200..=279 => "The Talk of the Chimney"
  else      => "The Wonder of the Abyss"
}
