// What a meal is, in the words that claims use. None of this runs.
//
// Each spec function says again, in its own way and with its own figures, something that the code
// works out. Never merge the two, or have one call the other: a slip would then change both, and
// the proof would still pass.
part of farm

// ---- Which portions may be eaten

// This is kept apart from `Farm.portions_of`, so that the claims don't trust the code's count.
pub spec fn amount(farm: Farm, strain: Strain) -> Int {
  farm.patches.sum(patch => patch.portions.count(grown => grown == strain))
}

// This is kept apart from `Farm.is_edible`, which is proved to agree with it.
spec fn may_eat(farm: Farm, strain: Strain, sparing: Sparing) -> Bool {
  sparing.of(strain) == :nothing or (sparing.of(strain) == :six and amount(farm, strain) > 6)
}

pub spec fn is_picked_clean(farm: Farm, sparing: Sparing) -> Bool {
  every patch in farm.patches {
    every strain in patch.portions { not may_eat(farm, strain, sparing) }
  }
}

// ---- The rule of a meal, which compares the arms before and after it

// One meal turns `before` into `after`. The arms lose just what the energy gains, which is eight
// portions unless the crab runs out of edible ones or of room.
pub spec fn farm_ate_by_the_rule(before: Farm, after: Farm, sparing: Sparing) -> Bool {
  gain = after.energy - before.energy
  before.portions() - after.portions() == gain
    and 0 <= gain <= 8
    and (gain == 8 or is_picked_clean(after, sparing) or after.energy == 100)
    and is_bitten(before, after, sparing, gain)
    and keeps_what_is_spared(before, after, sparing)
    and if every strain: Strain { sparing.of(strain) == :nothing } {
      takes_fullest_tips(before.patches, after.patches)
    }
}

// `count` portions were taken one at a time, and each was judged afresh.
spec fn is_bitten(before: Farm, after: Farm, sparing: Sparing, count: Int) -> Bool {
  if count <= 0 { return identical(after.patches, before.patches) }
  any earlier: Farm, bite: Bite {
    is_bitten(before, earlier, sparing, count - 1)
      and is_next_bite(earlier, bite, sparing)
      and is_taken(earlier, after, bite)
  }
}

// It's an edible portion, and any other is in an emptier patch, or in one as full that comes later,
// or is nearer the same root.
spec fn is_next_bite(farm: Farm, bite: Bite, sparing: Sparing) -> Bool {
  is_best_of(farm, patch_count, bite, sparing)
}

spec fn is_best_of(farm: Farm, count: Int, bite: Bite, sparing: Sparing) -> Bool {
  require 0 <= count <= farm.patches.size

  is_on(farm, bite) and may_eat(farm, bite.strain, sparing) and every i in 0..count {
    patch = farm.patches[i]
    (size, most) = (patch.portions.size, farm.patches[bite.patch].portions.size)
    every place, strain in patch.portions {
      if may_eat(farm, strain, sparing) {
        size < most
          or (size == most and i > bite.patch)
          or (i == bite.patch and place <= bite.place)
      }
    }
  }
}

spec fn is_on(farm: Farm, bite: Bite) -> Bool {
  0 <= bite.patch < farm.patches.size
    and 0 <= bite.place < farm.patches[bite.patch].portions.size
    and farm.patches[bite.patch].portions[bite.place] == bite.strain
}

spec fn is_taken(before: Farm, after: Farm, bite: Bite) -> Bool {
  after.patches.size == before.patches.size and every i, patch in after.patches {
    if i == bite.patch {
      patch.is_combed_at(before.patches[i], bite.place)
    } else {
      identical(patch, before.patches[i])
    }
  }
}

// A color that's set to all loses nothing, and one that's set to six keeps its last six.
spec fn keeps_what_is_spared(before: Farm, after: Farm, sparing: Sparing) -> Bool {
  every strain: Strain {
    (had, has) = (amount(before, strain), amount(after, strain))
    match sparing.of(strain) {
      :nothing => true
      :six => has >= min(had, 6)
      :everything => has == had
    }
  }
}

// Only tips are gone, and none was taken while another patch was fuller.
spec fn takes_fullest_tips(before: [Patch], after: [Patch]) -> Bool {
  after.size == before.size and every i, patch in after {
    patch.is_combed_from(before[i])
      and if patch.portions.size < before[i].portions.size {
        every other in after { other.portions.size <= patch.portions.size + 1 }
      }
  }
}

// ---- The list of a meal's portions, which the chart marks and the crumbs show

// Each portion of `meal` was there, and no two are the same one. Each patch is left with just the
// others, in their order.
pub spec fn farm_lost_just_these(before: Farm, after: Farm, meal: [Bite]) -> Bool {
  (every bite in meal { is_on(before, bite) })
    and (every j, bite in meal { not is_marked(meal[..j], bite.patch, bite.place) })
    and every i, patch in before.patches {
      after.patches[i].portions == unmarked(patch.portions, meal, i)
    }
}

spec fn is_marked(meal: [Bite], patch: Int, place: Int) -> Bool {
  any bite in meal { bite.patch == patch and bite.place == place }
}

spec fn unmarked(portions: [Strain], meal: [Bite], patch: Int) -> [Strain] {
  claim result.size <= portions.size

  tip = portions.last() else return []
  rest = unmarked(portions[..portions.size - 1], meal, patch)
  if is_marked(meal, patch, portions.size - 1) { rest } else { rest + [tip] }
}
