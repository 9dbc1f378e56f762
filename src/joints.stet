// Joints that the cap pulls on, though the file doesn't say how much they can take.
import ./beam { along }
import ./equilibrium { Equilibrium, Share }
import ./group { Group }

// Positions in the wall's list of piles.
pub type Joints = Set<Size>

pub spec fn is_unchecked_pull(piles: Group, share: Share) -> Bool {
  piles.wall.piles.get(share.pile)?.joint_tension_kn is none
    and prints_as_pull(share.head_force()[along])
}

// The report gives an axial force to a tenth of a kilonewton.
fn prints_as_pull(axial_kn: F64) -> Bool { axial_kn.round_to(1) < 0.0 }

pub fn unchecked_pulls(piles: Group, found: Equilibrium?) -> Joints {
  claim every pile: Size {
    result.has(pile)
      == (found is some(state)
        and any share in state.shares { share.pile == pile and is_unchecked_pull(piles, share) })
  }

  state = found else return Set()
  pulled = state.shares.filter(share => {
    piles.wall.piles[share.pile].joint_tension_kn is none
      and prints_as_pull(share.head_force()[along])
  })

  Set.of(pulled.map(share => share.pile))
}

pub fn union_of(sets: [Joints]) -> Joints {
  claim every set in sets { result.has_all(set) }

  var all = Set<Size>()
  for set in sets { all.add_all(set) }
  all
}
