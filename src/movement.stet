// How far the cap has moved, at the points where `max_movement_mm` holds.
//
// The file doesn't give the floor's edges, so beyond the pile heads it's watched under its weights.
// Piles that have failed or are lost still count as heads.
import ./beam { Triple, across, along }
import ./group { Group, Member }
import ./wall { Load, Pile }

// A weight has to move this much more than the heads to be named, so that rounding can't decide.
const tie_mm = 1e-6

// The limit holds at every head, and under every permanent weight that's beyond them all.
pub spec fn is_within(piles: Group, cap: Triple, limit_mm: F64) -> Bool {
  (every member in piles.members { at_head_mm(member, cap) <= limit_mm })
    and every load in piles.wall.loads {
      is_between = (any pile in piles.wall.piles { pile.x_m <= load.x_m })
        and any pile in piles.wall.piles { pile.x_m >= load.x_m }
      if load.kind is :permanent and load.down_kn > 0.0 and not is_between {
        under_mm(piles, load, cap) <= limit_mm
      }
    }
}

pub fn largest_mm(piles: Group, cap: Triple) -> F64 {
  claim every limit_mm: F64 {
    if result <= limit_mm { is_within(piles, cap, limit_mm) }
  }

  weights = piles.wall.loads.filter(load => is_outer_weight(load, piles.wall.piles))
  moved = piles.members.map(member => at_head_mm(member, cap))
    + weights.map(load => under_mm(piles, load, cap))
  moved.max() else panic("a wall has piles")
}

pub fn is_largest_under_weight(piles: Group, cap: Triple) -> Bool {
  largest = largest_mm(piles, cap)
  piles.members.all(member => at_head_mm(member, cap) + tie_mm < largest)
}

fn is_outer_weight(load: Load, piles: [Pile]) -> Bool {
  load.kind is :permanent
    and load.down_kn > 0.0
    and (piles.all(pile => pile.x_m < load.x_m) or piles.all(pile => pile.x_m > load.x_m))
}

fn at_head_mm(member: Member, cap: Triple) -> F64 {
  moved = member.head_movement(cap)
  moved[along].hypot(moved[across]) * 1000.0
}

// This is at the heads' mean level. Like a head, the point swings on an arc.
fn under_mm(piles: Group, load: Load, cap: Triple) -> F64 {
  out = load.x_m - piles.center.x
  tilt = cap[2]
  (cap[0] - out * tilt * tilt / 2.0).hypot(cap[1] + out * tilt) * 1000.0
}
