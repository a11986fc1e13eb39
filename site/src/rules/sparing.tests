// Spares six of each color in `six`, and all of each in `all`.
pub fn spare(six: [Strain] = [], all: [Strain] = []) -> Sparing {
  var sparing = Sparing()
  for strain in six + all + all { sparing.cycle(strain) }
  sparing
}

test "each press of a color goes on from none to six, to all and back, and leaves the other colors" {
  var sparing = Sparing()
  for label in ["six", "all", "none", "six"] {
    sparing.cycle(:rust)
    expect Strain.all.map(strain => sparing.of(strain).label).join(" ")
      == "none none none {label} none none"
  }
}
