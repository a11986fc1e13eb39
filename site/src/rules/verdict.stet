// How the arms are judged at the summit.
import ./farm { Farm, amount, portions_for_a_color }
import ./water { Strain }

pub const points_per_color = 20

pub fn points_per_portion(strain: Strain) -> Int {
  if strain.loves_heat { 3 } else { 2 }
}

pub data Verdict { portion_points: Int, colors: Int }

pub fn Verdict.of(farm: Farm) -> Verdict {
  claim result.portion_points
    == 2 * (amount(farm, :seafoam) + amount(farm, :blush) + amount(farm, :lagoon))
      + 3 * (amount(farm, :brimstone) + amount(farm, :rust) + amount(farm, :orchid))
  claim result.colors == Strain.all.count(strain => amount(farm, strain) >= 6)

  Verdict {
    portion_points: Strain.all.sum(strain => farm.portions_of(strain) * points_per_portion(strain)),
    colors: Strain.all.count(strain => farm.portions_of(strain) >= portions_for_a_color),
  }
}

pub fn Verdict.color_points(self) -> Int { @colors * points_per_color }

pub fn Verdict.points(self) -> Int {
  claim result == @portion_points + 20 * @colors

  @portion_points + @color_points()
}

// The best score once this verdict is in.
pub fn Verdict.new_best(self, best: Int) -> Int {
  claim result >= best and result >= @points()
  claim result == best or result == @points()

  max(best, @points())
}

pub table title(points: Int) -> Str {
  0..=29    => "Bald but Brave"
  30..=119  => "A Promising Fuzz"
  120..=199 => "A Fine Pair of Sleeves"
  200..=279 => "The Talk of the Chimney"
  else      => "The Wonder of the Abyss"
}
