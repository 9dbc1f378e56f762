// How many decayed piles a wall can lose, whichever they are, and still carry the given load.
//
// Losing a pile can also relieve its neighbors, so no choice of piles stands for another, and all
// of them are tried: every single pile, then every pair, and so on.
import ./climb { Obstacle }
import ./group { Group, Piles }
import ./joints { Joints }
import ./loads
import ./rating
import ./wall { Vehicles }

// This is enough to try every choice from ten decayed piles.
pub const default_trials = 1024

// A choice of vehicles that the wall can't carry, and what goes wrong under it.
pub data Overload { vehicles: Vehicles, obstacle: Obstacle }

// Why the count is no higher.
pub type End = none_left | fatal(lost: Piles, overload: Overload) | out_of_trials

// `pulled` has the unchecked joints that the wall needs, with all its piles or up to `count` lost.
pub data Losses { count: Size, end: End, pulled: Joints = Set() }

// What keeps the wall from carrying the given load without these piles, if anything.
pub spec fn obstacle_without(piles: Group, lost: [Size]) -> Obstacle? {
  rating.rate(piles, lost, loads.as_given).limit.obstacle
}

// Without these piles, the wall carries the given load whichever of its vehicles are there.
pub spec fn can_lose(piles: Group, lost: [Size]) -> Bool {
  every present: Vehicles {
    if piles.wall.has_any(present) {
      obstacle_without(piles.under(present), lost) is none
        and rating.survives(piles.under(present), lost)
    }
  }
}

// Without these piles, its vehicles do meet its obstacle, and no others meet one at a lower load.
pub spec fn governs_without(piles: Group, lost: [Size], overload: Overload) -> Bool {
  piles.wall.has_any(overload.vehicles)
    and obstacle_without(piles.under(overload.vehicles), lost) == overload.obstacle
    and every present: Vehicles {
      if piles.wall.has_any(present) and obstacle_without(piles.under(present), lost) is some(met) {
        met.intensity >= overload.obstacle.intensity
      }
    }
}

// The vehicles that govern without these piles, unless the wall carries every choice of them.
// It adds the unchecked joints that any choice pulls.
fn overload_without(piles: Group, lost: [Size], edit pulled: Joints) -> Overload? {
  claim match result {
    none => can_lose(piles, lost)
    some(overload) => governs_without(piles, lost, overload)
  }

  claim pulled.has_all(old pulled) and if result is none { joints.needs_only(piles, lost, pulled) }

  worst = rating.governing(piles, lost, loads.as_given)
  pulled.add_all(worst.pulled)
  proof joints.more_may_be_named(piles, lost, pulled)
  Overload { vehicles: worst.vehicles, obstacle: try worst.rating.limit.obstacle }
}

// Some of the decayed piles, in the order of the file.
pub spec fn is_choice(piles: Group, lost: [Size]) -> Bool {
  (every pile in lost {
    pile < piles.wall.piles.size and not piles.wall.piles[pile].sound
  }) and every at in 1..lost.size { lost[at - 1] < lost[at] }
}

// The wall has to be allowable with all of its piles, and `pulled` has the unchecked joints that it
// needs then. A trial is one choice of piles to lose, under every choice of vehicles.
pub fn count_losses(piles: Group, max_trials: Size, take pulled: Joints = Set()) -> Losses {
  claim every lost: Piles {
    if is_choice(piles, lost) and 1 <= lost.size <= result.count { can_lose(piles, lost) }
  }

  claim if result.end is :fatal(lost, overload) {
    is_choice(piles, lost)
      and lost.size == result.count + 1
      and governs_without(piles, lost, overload)
  }

  claim result.pulled.has_all(old pulled)
  claim every lost: Piles {
    if is_choice(piles, lost) and 1 <= lost.size <= result.count {
      joints.needs_only(piles, lost, result.pulled)
    }
  }

  claim result.count <= piles.wall.decayed_count()
  claim (result.end is :none_left) == (result.count == piles.wall.decayed_count())

  var trials_left = max_trials
  for count in 0..piles.wall.decayed_count() {
    invariant pulled.has_all(old pulled) and every lost: Piles {
      if is_choice(piles, lost) and 1 <= lost.size <= count {
        joints.needs_only(piles, lost, pulled)
      }
    }

    // These only count if the wall can lose every choice of this size.
    var more = Set<Size>()
    if try_choices(piles, [], count + 1, edit trials_left, edit more) is some(end) {
      return Losses { count, end, pulled }
    }

    pulled.add_all(more)
  }

  Losses { count: piles.wall.decayed_count(), end: :none_left, pulled }
}

spec fn extends(lost: [Size], chosen: [Size], size: Int) -> Bool {
  lost.size == size and chosen.size <= size and every at, pile in chosen { lost[at] == pile }
}

// Tries each choice of `size` piles that begins with `chosen`. Returns none if the wall can lose
// them all.
fn try_choices(
  piles: Group,
  chosen: [Size],
  size: Size,
  edit trials_left: Size,
  edit pulled: Joints,
) -> End? {
  proved require is_choice(piles, chosen) and chosen.size <= size

  claim if result is none {
    every lost: Piles {
      if is_choice(piles, lost) and extends(lost, chosen, size) {
        can_lose(piles, lost) and joints.needs_only(piles, lost, pulled)
      }
    }
  }

  claim pulled.has_all(old pulled)

  claim if result is some(:fatal(lost, overload)) {
    is_choice(piles, lost) and lost.size == size and governs_without(piles, lost, overload)
  }

  claim result is not some(:none_left)

  if chosen.size == size {
    if trials_left == 0 { return :out_of_trials }
    trials_left -= 1
    return :fatal(copy chosen, try overload_without(piles, chosen, edit pulled))
  }

  first = if chosen.last() is some(last) { last + 1 } else { 0 }
  for next in first..piles.wall.piles.size {
    invariant every lost: Piles {
      if is_choice(piles, lost) and extends(lost, chosen, size) and lost[chosen.size] < next {
        can_lose(piles, lost) and joints.needs_only(piles, lost, pulled)
      }
    }

    if piles.wall.piles[next].sound { continue }
    if try_choices(piles, chosen + [next], size, edit trials_left, edit pulled) is some(end) {
      return end
    }
  }

  none
}
