test "the middle of every ledge is on the rock, and no two ledges touch" (seed: u32) {
  var rng = random.new(seed)
  ledges = grow_ledges(edit rng)
  for i, ledge in ledges {
    middle = ledge.spot.point()
    expect on_rock(middle) == middle
    for other in ledges[..i] {
      apart = other.spot.point() - middle
      expect apart.y.abs() > 80.0 or apart.x.abs() > ledge.half_width + other.half_width
    }
  }
}
