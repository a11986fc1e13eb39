import ./farm { patch_count }
import ./water { Water }

test "portions are scored by their strain, and six of a strain make a color" {
  // Six patches grow a portion of seafoam, and five grow one of brimstone.
  waters = List.filled_by(patch_count, i => Water {
    degrees: if i < 6 { 10 } else if i < 11 { 30 } else { 2 },
    mineral: :sulfur,
    richness: 100,
  })

  var grown = Farm(50)
  expect Verdict.of(grown).points() == 0
  for _ in 0..150 { grown.soak(waters, 20) }

  expect Verdict.of(grown) == Verdict { portion_points: 27, colors: 1 }
  expect Verdict.of(grown).points() == 47
}

test title {
  0   => "Bald but Brave"
  29  => "Bald but Brave"
  30  => "A Promising Fuzz"
  119 => "A Promising Fuzz"
  120 => "A Fine Pair of Sleeves"
  199 => "A Fine Pair of Sleeves"
  200 => "The Talk of the Chimney"
  279 => "The Talk of the Chimney"
  280 => "The Wonder of the Abyss"
}
