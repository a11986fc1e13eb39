import ../rules/chimney

test "a crab and its arms are in view anywhere on the chimney, on any screen" (x: i16, y: u16) {
  crab = chimney.on_rock(Vector(F64(x), F64(y)))
  for screen in [Vector(1280.0, 800.0), Vector(390.0, 800.0), Vector(800.0, 360.0)] {
    camera = Camera.following(crab, screen, screen.y)
    (low, high) = (camera.bottom_left(), camera.top_right())
    expect low.x + 160.0 < crab.x < high.x - 160.0
    expect low.y + 100.0 < crab.y < high.y - 190.0
  }
}

test "the advice leaves room for a crab and its arms in the smallest windows" (x: i16, y: u16) {
  crab = chimney.on_rock(Vector(F64(x), F64(y)))
  for (screen, headroom) in [(Vector(320.0, 450.0), 270.0), (Vector(568.0, 250.0), 172.0)] {
    var camera = Camera.following(crab, screen, headroom)
    camera.keep_above(crab, headroom)
    (low, high) = (camera.place_at(Vector(0.0, headroom)), camera.top_right())
    expect low.x + 160.0 < crab.x < high.x - 160.0
    expect low.y + 129.9 < crab.y < high.y - 180.0
  }
}
