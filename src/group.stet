// The rigid cap on its piles, and the iteration that balances it.
import math { dot }
import ./band { Equations }
import ./beam { Beam, Reduced, Shape, Triple, along }
import ./loads { Factors, Intensity, Loads, Point, Resultant, Stage }
import ./soil { meters }
import ./wall { Pile, Vehicles, Wall }

const max_iterations = 25
const max_short_iterations = 100  // if steps are cut short
const max_halvings = 30           // of a step
const max_splits = 6              // of a rise in load
const tolerance = 1e-6            // of the load

// A pile in its place. Row i of `axes` is how its head's unknown i follows the cap's movement from
// rest. The head swings on an arc, so the last column grows by `swing` for each radian of tilt.
pub data Member { beam: Beam, axes: [Triple; 3], swing: Triple }

fn Member.new(pile: Pile, wall: Wall, center: Point) -> Member {
  out = pile.x_m - center.x
  up = meters(pile.head_m) - center.level
  sin = pile.slant_degrees.to_radians().sin()
  cos = pile.slant_degrees.to_radians().cos()
  axes = [[0.0, 0.0, 1.0], [sin, cos, sin * up + cos * out], [cos, -sin, cos * up - sin * out]]
  Member { beam: Beam(pile, wall), axes, swing: [0.0, axes[2][2], -axes[1][2]] }
}

fn Member.axes_at(self, tilt: F64) -> [Triple; 3] {
  var axes = @axes
  for row in 0..3 { axes[row][2] += tilt * @swing[row] }
  axes
}

// How far the head moves when the cap, which has this tilt, moves by `step`.
fn Member.head_step(self, tilt: F64, step: Triple) -> Triple {
  axes = @axes_at(tilt + step[2] / 2.0)
  [dot(axes[0], step), dot(axes[1], step), dot(axes[2], step)]
}

pub fn Member.head_movement(self, cap: Triple) -> Triple { @head_step(0.0, cap) }

// The part of the cap's load that a force on this pile's head accounts for.
fn Member.resultant(self, force: Triple, tilt: F64) -> Resultant {
  axes = @axes_at(tilt)
  var total = [0.0; 3]
  for row in 0..3 {
    for axis in 0..3 { total[axis] += force[row] * axes[row][axis] }
  }

  total
}

pub type Group {
  pub readonly wall: Wall,
  pub readonly center: Point,  // of the pile heads. The cap's loads and movement are taken here.
  pub readonly members: List<Member>,
  loads: Loads,
}

pub fn Group.new(take wall: Wall) -> Group {
  var x = 0.0, level = 0.0
  for pile in wall.piles {
    x += pile.x_m
    level += meters(pile.head_m)
  }

  center = Point { x: x / F64(wall.piles.size), level: level / F64(wall.piles.size) }
  members = wall.piles.map(pile => Member(pile, wall, center))
  Group { center, members, loads: Loads(wall, center), wall }
}

// The same piles, with no other traffic than these vehicles.
pub fn Group.under(self, present: Vehicles) -> Group {
  wall = @wall.under(present)
  Group { ..self, loads: Loads(wall, @center), wall }
}

// A choice from the vehicles that were kept is also a choice from all of them.
pub proof fn choice_of_a_choice(piles: Group, kept: Vehicles) {
  claim every present: Vehicles {
    both = present.filter(name => kept.has(name))
    identical(piles.under(kept).under(present), piles.under(both))
      and if piles.under(kept).wall.has_any(present) { piles.wall.has_any(both) }
  } by {
    wall.filters_twice(piles.wall.loads, kept, present)
  }
}

// Positions in the wall's list of piles.
pub type Piles = List<Size>

pub fn Group.all_piles(self) -> Piles { List.filled_by(@wall.piles.size, pile => pile) }

pub fn Group.piles_without(self, gone: [Size]) -> Piles {
  claim every state: Equilibrium {
    if state.rests_on(result) { @stands_without(gone, state) }
  }

  @all_piles().filter(pile => not gone.has(pile))
}

// What one pile carries. `reduced` is worked out from `shape`, by `Beam.reduce`.
pub data Share { pile: Size, shape: Shape, reduced: Reduced }

pub fn Share.head_force(self) -> Triple { @reduced.force }

// `cap` is the cap's movement toward the canal, its settlement, and its tilt toward the canal.
pub data Equilibrium { stage: Stage, cap: Triple, shares: List<Share> }

pub fn Equilibrium.load(self) -> Factors { @stage.factors() }

// It carries just the load that this intensity stands for, and isn't on a short cut to another.
pub spec fn Equilibrium.is_at(self, intensity: Int) -> Bool {
  @stage.intensity == intensity and @stage.straight_to <= intensity
}

fn Equilibrium.tilt(self) -> F64 { @cap[2] }

// Only a pile that has a share carries anything.
pub spec fn Equilibrium.rests_on(self, standing: [Size]) -> Bool {
  @shares.size == standing.size and every at, share in @shares { share.pile == standing[at] }
}

// The piles that are gone carry nothing, and each of the wall's others stands exactly once.
pub spec fn Group.stands_without(self, gone: [Size], state: Equilibrium) -> Bool {
  shares = state.shares
  (every share in shares { share.pile < @wall.piles.size and not gone.has(share.pile) })
    and (every pile in 0..@wall.piles.size {
      gone.has(pile) or any share in shares { share.pile == pile }
    })
    and every later in 0..shares.size {
      every earlier in 0..later { shares[earlier].pile != shares[later].pile }
    }
}

// The forces that are left over, on the cap and along all the piles, are negligible. This is false
// if any of them isn't a number.
pub fn Group.is_converged(self, state: Equilibrium) -> Bool {
  var left_over = loads.magnitude(@unbalanced(state))
  for share in state.shares { left_over += share.reduced.imbalance }
  left_over <= tolerance * @loads.size_at(state.load())
}

// The part of the load on the cap that the piles don't account for.
fn Group.unbalanced(self, state: Equilibrium) -> Resultant {
  var unbalanced = @loads.at(state.load(), state.tilt())
  for share in state.shares {
    for axis, force in @members[share.pile].resultant(share.head_force(), state.tilt()) {
      unbalanced[axis] -= force
    }
  }

  unbalanced
}

// The piles push the cap back, whichever way it's nudged, and harder than the loads tip it on.
// Loads that steady it don't count, or a cap could hang from one hinge like a pendulum.
pub fn Group.holds_cap(self, state: Equilibrium) -> Bool {
  var equations = @cap_equations(state, max(@tipping(state), 0.0))
  diagonal = [equations.entry(0, 0), equations.entry(1, 1), equations.entry(2, 2)]
  equations.eliminate(3)

  // The pivot of a mechanism, such as a cap on one hinge, is rounding noise of either sign.
  every axis in 0..3 { equations.entry(axis, axis) > 1e-10 * diagonal[axis].abs() }
}

// The whole wall's stiffness is positive definite just when both of these hold.
pub spec fn Group.is_stable(self, state: Equilibrium) -> Bool {
  @holds_cap(state) and every share in state.shares { share.reduced.is_stable }
}

// The pile's head is where the cap puts it, and the rest of the share is what its shape gives.
pub spec fn Group.follows_cap(self, share: Share, cap: Triple) -> Bool {
  member = @members.get(share.pile) else return false
  member.beam.has_head_at(share.shape, member.head_movement(cap))
    and identical(share.reduced, member.beam.reduce(share.shape))
}

// The cap's movement, the piles' shapes and their forces belong together, and balance the load.
pub spec fn Group.is_solution(self, state: Equilibrium) -> Bool {
  (every share in state.shares { @follows_cap(share, state.cap) }) and @is_converged(state)
}

// The standing piles before any load is on.
pub fn Group.at_rest(self, standing: [Size]) -> Equilibrium {
  claim result.rests_on(standing)

  shares = @attach_all(standing, standing.map(pile => @members[pile].beam.at_rest()), [0.0; 3])
  Equilibrium { stage: Stage { intensity: 0 }, cap: [0.0; 3], shares }
}

// Ways to look for a balance, from the quickest to the surest.
pub type Method =
  // These can jump to and fro across a balance forever, as where a tip lifts off the soil in one
  // step and is driven into it in the next.
  | whole_steps
  // Any step that overshoots is cut short.
  | short_steps
  // The rise in load is split as well, for a cap that rocks a long way under very little.
  | in_parts

// Looks for a balance on the standing piles, by Newton's method. It starts from `near`, which rests
// on the same piles, or else from rest. A pile in it may be unstable, so that it's seen to buckle.
pub fn Group.balance(
  self,
  standing: [Size],
  intensity: Intensity,
  near: Equilibrium?,
  straight_to: Intensity = 0,
  method: Method = :whole_steps,
) -> Equilibrium? {
  claim if result is some(state) {
    @is_solution(state)
      and @holds_cap(state)
      and identical(state.stage, Stage { intensity, straight_to })
      and state.rests_on(standing)
  }

  var start = near else @at_rest(standing)
  lower = start.stage
  start.stage = Stage { intensity, straight_to }

  // Nothing has to move under a rise in load that's within the tolerance.
  if @is_converged(start) {
    shares = @attach_all(standing, start.shares.map(share => share.shape), start.cap)
    start = Equilibrium { ..start, shares }
    if @is_converged(start) and @holds_cap(start) { return start }
  }

  match method {
    :whole_steps => @iterate(standing, start, cuts_steps: false)
    :short_steps => @iterate(standing, start, cuts_steps: true)
    :in_parts => @iterate_in_parts(standing, start, lower)
  }
}

// Looks for the balance halfway between the loads of two others, by each method in turn.
pub fn Group.balance_between(
  self,
  standing: [Size],
  low: Equilibrium,
  high: Equilibrium,
) -> Equilibrium? {
  claim if result is some(state) { state.rests_on(standing) }

  start = Equilibrium { ..low, stage: high.stage.halfway_from(low.stage) }
  @iterate(standing, start, cuts_steps: false)
    else @iterate(standing, start, cuts_steps: true)
    else @iterate_in_parts(standing, start, low.stage)
}

// The piles in `state` still stand as they did under the `lower` load. This puts on half of the
// rise at a time, and splits again any half that's too much.
fn Group.iterate_in_parts(
  self,
  standing: [Size],
  take state: Equilibrium,
  lower: Stage,
  splits: Size = max_splits,
) -> Equilibrium? {
  claim if result is some(found) {
    @is_solution(found)
      and @holds_cap(found)
      and identical(found.stage, old state.stage)
      and found.rests_on(standing)
  }

  if splits == 0 { return none }

  middle = state.stage.halfway_from(lower)
  for (from, to) in [(lower, middle), (middle, state.stage)] {
    state.stage = to
    state = try (@iterate(standing, copy state, cuts_steps: true)
      else @iterate_in_parts(standing, state, from, splits - 1))
  }

  state
}

fn Group.iterate(
  self,
  standing: [Size],
  take state: Equilibrium,
  cuts_steps: Bool,
) -> Equilibrium? {
  if not @holds_cap(state) { return none }

  for _ in 1..if cuts_steps { max_short_iterations } else { max_iterations } {
    step = @newton_step(state, state.load())
    fraction = if cuts_steps { try @fraction_to_take(standing, state, step) } else { 1.0 }
    state = @moved(standing, state, step, fraction)
    if not @holds_cap(state) { return none }
    if @is_converged(state) { return state }
  }

  none
}

// A change in the cap's movement, and in the shape of each pile that stands.
data Step { cap: Triple, shapes: List<Shape> }

// The step that would balance this load, if the wall's stiffness stayed as it is.
fn Group.newton_step(self, state: Equilibrium, load: Factors) -> Step {
  cap = @cap_step(state, load)
  shapes = state.shares.map(share => {
    share.reduced.correction(@members[share.pile].head_step(state.tilt(), cap))
  })

  Step { cap, shapes }
}

// What a balance would become under another load, if everything went on changing at the same rate.
pub data Forecast { cap: Triple, piles: List<PileForecast> }
pub data PileForecast { pile: Size, shape: Shape, head_force: Triple }

pub fn Group.forecast(self, from: Equilibrium, load: Factors) -> Forecast {
  step = @newton_step(from, load)
  piles = List.filled_by(from.shares.size, at => {
    share = from.shares[at]
    member = @members[share.pile]
    head_step = member.axes_at(from.tilt()).map(axis => dot(axis, step.cap))
    var head_force = share.reduced.corrected_force
    for row in 0..3 {
      head_force[row] += dot(share.reduced.stiffness[row], head_step)
    }

    // A pile without friction that lifts off its tip isn't about to be pulled.
    head_force[along] = max(head_force[along], -member.beam.pull_limit())
    shape = member.beam.extrapolate(share.shape, step.shapes[at])
    PileForecast { pile: share.pile, shape, head_force }
  })

  var cap = from.cap
  for axis in 0..3 { cap[axis] += step.cap[axis] }
  Forecast { cap, piles }
}

// Ends a step near where the forces that are left over would begin to push the wall back. Every
// such step lowers the wall's potential energy, so they can't go round in a circle. There's
// no such place if the step goes uphill from the start, as it may where a pile has buckled.
fn Group.fraction_to_take(self, standing: [Size], from: Equilibrium, step: Step) -> F64? {
  slack = @work(from, step) / 2.0
  if not (slack > 0.0) { return none }
  if @work(@moved(standing, from, step, 1.0), step) >= -slack { return 1.0 }

  var fraction = 0.5, change = 0.25
  for _ in 0..max_halvings {
    work = @work(@moved(standing, from, step, fraction), step)
    if work.abs() <= slack { return fraction }
    fraction += if work > 0.0 { change } else { -change }
    change /= 2.0
  }

  none
}

// The work that the forces which are left over, on the cap and along the piles, do in a step.
fn Group.work(self, state: Equilibrium, step: Step) -> F64 {
  var work = dot(@unbalanced(state), step.cap)
  for at, share in state.shares { work += share.reduced.work(step.shapes[at]) }
  work
}

fn Group.moved(
  self,
  standing: [Size],
  from: Equilibrium,
  step: Step,
  fraction: F64,
) -> Equilibrium {
  var cap = from.cap
  for axis in 0..3 { cap[axis] += fraction * step.cap[axis] }
  shapes = List.filled_by(standing.size, at => {
    beam.moved_by(from.shares[at].shape, step.shapes[at], fraction)
  })

  shares = @attach_all(standing, shapes, cap)
  Equilibrium { ..from, cap, shares }
}

fn Group.attach_all(self, standing: [Size], take shapes: List<Shape>, cap: Triple) -> List<Share> {
  require shapes.size == standing.size

  claim result.size == standing.size
  claim every at, share in result { share.pile == standing[at] and @follows_cap(share, cap) }

  var shares = List<Share>()
  for at, shape in take shapes { shares.push(@attach(standing[at], shape, cap)) }
  shares
}

// Puts a pile's head on the cap, and works out what it carries there. A step of Newton's method
// moves the two together, but only to within rounding.
fn Group.attach(self, pile: Size, take shape: Shape, cap: Triple) -> Share {
  claim result.pile == pile and @follows_cap(result, cap)

  member = @members[pile]
  member.beam.place_head(edit shape, member.head_movement(cap))
  Share { pile, reduced: member.beam.reduce(shape), shape }
}

// How fast the unbalanced moment grows with the tilt, if the forces on the cap stay as they are.
fn Group.tipping(self, state: Equilibrium) -> F64 {
  var tipping = @loads.lean_at(state.load())
  for share in state.shares {
    tipping -= dot(share.head_force(), @members[share.pile].swing)
  }

  tipping
}

// The piles' stiffness against the cap's movement, less the tipping.
fn Group.cap_equations(self, state: Equilibrium, tipping: F64) -> Equations {
  var equations = Equations.new(3)
  for share in state.shares {
    equations.add_block(
      0,
      @members[share.pile].cap_stiffness(share.reduced.stiffness, state.tilt()),
    )
  }

  equations.add_block(2, [[-tipping]])
  equations
}

// Returns the correction to the cap's movement.
fn Group.cap_step(self, state: Equilibrium, load: Factors) -> Triple {
  var equations = @cap_equations(state, @tipping(state))
  equations.loads = copy @loads.at(load, state.tilt())[..]
  for share in state.shares {
    for axis, force in @members[share.pile].resultant(share.reduced.corrected_force, state.tilt()) {
      equations.loads[axis] -= force
    }
  }

  equations.eliminate(3)
  step = equations.substitute([])
  [step[0], step[1], step[2]]
}

fn Member.cap_stiffness(self, head: [Triple; 3], tilt: F64) -> [Triple; 3] {
  axes = @axes_at(tilt)
  var stiffness = [[0.0; 3]; 3]
  for axis in 0..3 {
    moved = [axes[0][axis], axes[1][axis], axes[2][axis]]
    force = [dot(head[0], moved), dot(head[1], moved), dot(head[2], moved)]
    stiffness[axis] = @resultant(force, tilt)
  }

  stiffness
}
