// Who holds each ledge, and how the neighbors choose where to go.
import ./chimney { Ledge, Spot }
import ./water { Step }

// These are in a Spot's thousandths. The paces are for a millisecond.
pub const sensing_range = 370_000
const sideways_pace = 110
const upward_pace = 70

// A neighbor's `ledge` is none while it's out on the bare rock.
pub data Neighbor { spot: Spot, ledge: Int? = none }

pub type Colony {
  pub readonly ledges: List<Ledge>,
  pub readonly neighbors: List<Neighbor>,
  pub readonly player_ledge: Int? = none,
}
  // No two crabs ever hold the same ledge, and a neighbor is really on the one that it holds.
  claim every i, neighbor in @neighbors {
    if neighbor.ledge is some(held) {
      0 <= held < @ledges.size
        and neighbor.spot == @ledges[held].spot
        and @player_ledge != held
        and every j, other in @neighbors { i == j or other.ledge != held }
    }
  }

pub fn Colony.new(take ledges: List<Ledge>, spots: [Spot]) -> Colony {
  claim result.neighbors.size == spots.size and result.ledges.size == ledges.size

  Colony { ledges, neighbors: spots.map(spot => Neighbor { spot }) }
}

pub fn Colony.has_neighbor_on(self, ledge: Int) -> Bool {
  @neighbors.any(neighbor => neighbor.ledge == ledge)
}

// The player takes hold of a ledge, unless a neighbor has it.
pub fn Colony.grip(edit self, ledge: Int) -> Bool {
  claim result == not old @has_neighbor_on(ledge)
  claim identical(self, Colony {
    ..old self,
    player_ledge: if result { ledge } else { old @player_ledge },
  })

  if @has_neighbor_on(ledge) { return false }
  @player_ledge = ledge
  true
}

pub fn Colony.let_go(edit self) { @player_ledge = none }

// The spec functions here are kept apart from the code that they check, and spell out their own
// figures, so that one slip can't change both.

// Whether neighbor `who` can sense this ledge, and no other crab holds it.
spec fn is_open(colony: Colony, who: Int, ledge: Int) -> Bool {
  require 0 <= who < colony.neighbors.size and 0 <= ledge < colony.ledges.size

  gap(colony, who, ledge) <= 370_000
    and colony.player_ledge != ledge
    and every i, other in colony.neighbors { i == who or other.ledge != ledge }
}

spec fn gap(colony: Colony, who: Int, ledge: Int) -> Int {
  require 0 <= who < colony.neighbors.size and 0 <= ledge < colony.ledges.size

  (from, to) = (colony.neighbors[who].spot, colony.ledges[ledge].spot)
  max(from.x - to.x, to.x - from.x) + max(from.y - to.y, to.y - from.y)
}

// Going from `from` to `to` covers as much of the way to `goal` as a neighbor can in one step.
spec fn is_stride(from: Spot, to: Spot, goal: Spot, step: Step) -> Bool {
  covers(from.x, to.x, goal.x, 110 * step) and covers(from.y, to.y, goal.y, 70 * step)
}

spec fn covers(from: Int, to: Int, goal: Int, most: Int) -> Bool {
  (from <= to <= goal or goal <= to <= from)
    and max(to - from, from - to) == min(most, max(goal - from, from - goal))
}

// Moves neighbor `who` toward the best free ledge that it can sense, and returns that ledge.
// `worths` says how good each ledge is.
pub fn Colony.move(edit self, who: Int, worths: [Int], step: Step) -> Int? {
  require 0 <= who < @neighbors.size and worths.size == @ledges.size

  // No open ledge is better than its goal, or just as good and nearer.
  claim if result is some(goal) { 0 <= goal < @ledges.size and is_open(old self, who, goal) }
  claim every ledge in 0..worths.size {
    if is_open(old self, who, ledge) {
      result is some(goal)
        and worths[ledge] <= worths[goal]
        and (worths[ledge] < worths[goal] or gap(old self, who, goal) <= gap(old self, who, ledge))
    }
  }

  // It gets nearer, and holds the ledge once it's there. With nowhere to go, it stays put.
  claim if result is some(goal) {
    if gap(self, who, goal) == 0 {
      @neighbors[who].ledge == goal
    } else {
      gap(self, who, goal) < gap(old self, who, goal) and @neighbors[who].ledge is none
    }
  } else {
    identical(self, old self)
  }

  // It walks at its full pace, and never leaps.
  claim if result is some(goal) {
    is_stride((old @neighbors)[who].spot, @neighbors[who].spot, @ledges[goal].spot, step)
  }

  // Nobody else is moved.
  claim identical(@ledges, old @ledges) and @player_ledge == old @player_ledge
  claim @neighbors.size == old @neighbors.size
  claim every i, other in @neighbors { i == who or other == (old @neighbors)[i] }

  goal = try @best_ledge(@neighbors[who], worths)
  (from, to) = (@neighbors[who].spot, @ledges[goal].spot)
  spot = Spot {
    x: approach(from.x, to.x, sideways_pace * step),
    y: approach(from.y, to.y, upward_pace * step),
  }

  @neighbors[who] = Neighbor { spot, ledge: if spot == to { goal } else { none } }
  goal
}

// Gives every neighbor its move, one after another.
pub fn Colony.move_all(edit self, worths: [Int], step: Step) {
  require worths.size == @ledges.size

  claim is_round(old self, self, worths, step)
  claim identical(@ledges, old @ledges) and @player_ledge == old @player_ledge

  for who in 0..@neighbors.size { _ = @move(who, worths, step) }
}

// Between `before` and `after`, each neighbor went toward the best ledge that was open at its turn,
// or stayed put if there was none.
pub spec fn is_round(before: Colony, after: Colony, worths: [Int], step: Step) -> Bool {
  after.neighbors.size == before.neighbors.size
    and worths.size == before.ledges.size
    and every who in 0..before.neighbors.size {
      took_turn(before, after.neighbors, who, worths, step)
    }
}

spec fn took_turn(before: Colony, moved: [Neighbor], who: Int, worths: [Int], step: Step) -> Bool {
  require 0 <= who < before.neighbors.size and who < moved.size
  require worths.size == before.ledges.size

  (from, to) = (before.neighbors[who], moved[who])
  earlier = moved[..who]
  (to == from and every ledge in 0..worths.size { not was_open(before, earlier, ledge) })
    or any goal, ledge in before.ledges {
      was_best(before, earlier, goal, worths)
        and is_stride(from.spot, to.spot, ledge.spot, step)
        and if to.spot == ledge.spot { to.ledge == goal } else { to.ledge is none }
    }
}

// These two are about the neighbor whose turn comes next, once those in `earlier` have moved.
spec fn was_best(before: Colony, earlier: [Neighbor], goal: Int, worths: [Int]) -> Bool {
  require earlier.size < before.neighbors.size and 0 <= goal < worths.size
  require worths.size == before.ledges.size

  who = earlier.size
  was_open(before, earlier, goal) and every ledge in 0..worths.size {
    if was_open(before, earlier, ledge) {
      worths[ledge] < worths[goal]
        or (worths[ledge] == worths[goal] and gap(before, who, goal) <= gap(before, who, ledge))
    }
  }
}

spec fn was_open(before: Colony, earlier: [Neighbor], ledge: Int) -> Bool {
  require earlier.size < before.neighbors.size and 0 <= ledge < before.ledges.size

  gap(before, earlier.size, ledge) <= 370_000
    and before.player_ledge != ledge
    and every other in earlier { other.ledge != ledge }
    and every i, other in before.neighbors { i <= earlier.size or other.ledge != ledge }
}

fn Colony.best_ledge(self, neighbor: Neighbor, worths: [Int]) -> Int? {
  List
    .filled_by(@ledges.size, i => i)
    .filter(i => @ledges[i].spot.distance(neighbor.spot) <= sensing_range and @is_free(i, neighbor))
    .max_by(i => (worths[i], -@ledges[i].spot.distance(neighbor.spot)))
}

// A neighbor's own ledge is free for it to stay on.
fn Colony.is_free(self, ledge: Int, neighbor: Neighbor) -> Bool {
  neighbor.ledge == ledge or (@player_ledge != ledge and not @has_neighbor_on(ledge))
}

fn approach(from: Int, to: Int, stride: Int) -> Int { from + (to - from).clamp(-stride, stride) }
