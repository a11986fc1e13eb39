// The lemmas by which `Farm.eat` proves that its meal lists just the portions that are gone.
part of farm

// Nothing below a patch's lowest mark has moved.
proof fn unmarked_below(portions: [Strain], meal: [Bite], patch: Int) {
  require every bite in meal { bite.patch != patch or bite.place >= portions.size }

  claim unmarked(portions, meal, patch) == portions

  if portions.size > 0 { unmarked_below(portions[..portions.size - 1], meal, patch) }
}

// So one more mark, below all the others on its patch, takes out what's now at its place.
proof fn one_more_mark(portions: [Strain], meal: [Bite], next: Bite, patch: Int) {
  require every bite in meal { bite.patch != next.patch or bite.place > next.place }
  require next.place >= 0

  spec (had, has) = (unmarked(portions, meal, patch), unmarked(portions, meal + [next], patch))
  claim if patch == next.patch and next.place < portions.size {
    next.place < had.size
      and had[next.place] == portions[next.place]
      and has == had[..next.place] + had[next.place + 1..]
  } else {
    has == had
  }

  if portions.size > 0 {
    one_more_mark(portions[..portions.size - 1], meal, next, patch)
    if patch == next.patch and next.place == portions.size - 1 {
      unmarked_below(portions[..portions.size - 1], meal, patch)
    }
  }
}

// So one more bite takes one portion out of its own patch, and leaves the other patches alone.
proof fn one_more_bite(farm: Farm, meal: [Bite], next: Bite) {
  require every bite in meal { bite.patch != next.patch or bite.place > next.place }
  require 0 <= next.patch < farm.patches.size and next.place >= 0

  spec portions = farm.patches[next.patch].portions
  spec had = unmarked(portions, meal, next.patch)
  spec has = unmarked(portions, meal + [next], next.patch)
  claim if next.place < portions.size {
    next.place < had.size
      and had[next.place] == portions[next.place]
      and has == had[..next.place] + had[next.place + 1..]
  }

  claim every i, patch in farm.patches {
    i == next.patch
      or unmarked(patch.portions, meal + [next], i) == unmarked(patch.portions, meal, i)
  } by {
    // A mark on another patch takes nothing from this one.
    one_more_mark(patch.portions, meal, next, i)
  }

  one_more_mark(portions, meal, next, next.patch)
}
