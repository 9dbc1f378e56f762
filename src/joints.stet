// Joints that the cap pulls on, though the file doesn't say how much they can take.
import ./beam { along }
import ./climb
import ./equilibrium { Equilibrium, Share }
import ./group { Group }
import ./loads
import ./wall { Vehicles }

// The report gives an axial force in kN to this many places, and a pull counts only if it shows.
pub const axial_places = 1

// Positions in the wall's list of piles.
pub type Joints = Set<Size>

pub spec fn is_unchecked_pull(piles: Group, share: Share) -> Bool {
  piles.wall.piles.get(share.pile)?.joint_tension_kn is none
    and prints_as_pull(share.head_force()[along])
}

fn prints_as_pull(axial_kn: F64) -> Bool { axial_kn.round_to(axial_places) < 0.0 }

pub fn unchecked_pulls(piles: Group, found: Equilibrium?) -> Joints {
  claim every pile: Size {
    result.has(pile)
      == (found is some(state)
        and any share in state.shares { share.pile == pile and is_unchecked_pull(piles, share) })
  }

  state = found else return Set()
  pulled = state.shares.filter(share => {
    piles.wall.piles[share.pile].joint_tension_kn is none
      and prints_as_pull(share.head_force()[along])
  })

  Set.of(pulled.map(share => share.pile))
}

pub fn union_of(sets: [Joints]) -> Joints {
  claim every set in sets { result.has_all(set) }

  var all = Set<Size>()
  for set in sets { all.add_all(set) }
  all
}

// Without these piles the wall is safe under this load, and pulls no other unchecked joint.
pub spec fn pulls_only(piles: Group, lost: [Size], intensity: Int, named: Joints) -> Bool {
  any state: Equilibrium {
    state.is_at(intensity)
      and climb.is_safe(piles, state, piles.wall.max_movement_mm)
      and state.stands_without(piles, lost)
      and every share in state.shares {
        if is_unchecked_pull(piles, share) { named.has(share.pile) }
      }
  }
}

// The same under the permanent loads alone, and under the given load with any of the vehicles.
pub spec fn needs_only(piles: Group, lost: [Size], named: Joints) -> Bool {
  every present: Vehicles {
    if piles.wall.has_any(present) {
      pulls_only(piles.under(present), lost, loads.permanent_only, named)
        and pulls_only(piles.under(present), lost, loads.as_given, named)
    }
  }
}

// Naming more joints never leaves out one that's pulled.
pub proof fn more_may_be_named(piles: Group, lost: [Size], named: Joints) {
  claim every present: Vehicles {
    every intensity: Int {
      every fewer: Joints {
        if named.has_all(fewer) and pulls_only(piles.under(present), lost, intensity, fewer) {
          pulls_only(piles.under(present), lost, intensity, named)
        }
      }
    }
  }
}
