// This file is only here for its proofs, and the package's users can't import it.

// This covers the whole package.
must terminate

import ./frametree { Blender, MaxAge, Transform, Tree, is_exact }

// Moves a point on a ring of 2^64 places, after mirroring it if asked. This is exact and can't
// overflow, and its order of composition matters.
pub data Ring { is_mirrored: Bool, shift: u64 }

pub Ring is Transform {
  Blend = Jolt

  fn identity() -> Ring { Ring { is_mirrored: false, shift: 0 } }

  fn compose(self, inner: Ring) -> Ring {
    shift = if @is_mirrored { @shift -% inner.shift } else { @shift +% inner.shift }
    Ring { is_mirrored: @is_mirrored != inner.is_mirrored, shift }
  }

  fn inverse(self) -> Ring {
    Ring { ..self, shift: if @is_mirrored { @shift } else { 0 -% @shift } }
  }
}

// This lands nowhere near either sample, since the laws don't depend on what a blend returns.
pub data Jolt {}

pub Jolt is Blender<Ring> {
  fn blend(earlier: Ring, later: Ring, elapsed: Duration, interval: Duration) -> Ring {
    jolt = Ring { is_mirrored: true, shift: u64.wrap((interval - elapsed).micros()) }
    earlier.compose(jolt).compose(later)
  }
}

// The claims about exact transforms would say nothing if no type were exact.
pub proof fn ring_is_exact() { claim is_exact<Ring>() }

pub proof fn there_and_back(tree: Tree<Ring>, a: Str, b: Str, at: Moment) {
  claim if tree.lookup(b, a, at) fails _ { not (tree.lookup(a, b, at) returns _) }
  claim if tree.lookup(a, b, at) returns there and tree.lookup(b, a, at) returns back {
    back.transform.compose(there.transform) == Ring { is_mirrored: false, shift: 0 }
  }

  frametree.there_and_back(tree, a, b, at)
}

// The README's position along a line. It isn't exact, since it can overflow.
pub data Shift { meters: Int }

pub Shift is Transform {
  Blend = Linear

  fn identity() -> Shift { Shift { meters: 0 } }
  fn compose(self, inner: Shift) -> Shift { Shift { meters: @meters + inner.meters } }
  fn inverse(self) -> Shift { Shift { meters: -@meters } }
}

pub data Linear {}

pub Linear is Blender<Shift> {
  fn blend(earlier: Shift, later: Shift, elapsed: Duration, interval: Duration) -> Shift {
    moved = ((later.meters - earlier.meters) * elapsed.micros()).floor_div(interval.micros())
    Shift { meters: earlier.meters + moved }
  }
}

pub proof fn shift_goes_there_and_back(tree: Tree<Shift>, a: Str, b: Str, at: Moment) {
  claim if tree.lookup(a, b, at) returns there and tree.lookup(b, a, at) returns back {
    there.transform.meters + back.transform.meters == 0
  }

  // A Shift's measure is its meters.
  frametree.there_and_back_adds_to_zero(tree, a, b, at, shift => shift.meters)
}

pub proof fn shift_is_reparented_in_place(
  before: Tree<Shift>,
  after: Tree<Shift>,
  child: Str,
  parent: Str,
  at: Moment,
  max_age: MaxAge,
  a: Str,
  b: Str,
) {
  require after.is_reparented(before, child, parent, at, max_age)
  claim if before.lookup(a, b, at) returns was and after.lookup(a, b, at) returns now {
    now.transform == was.transform
  }

  frametree.reparenting_keeps_sums(
    before,
    after,
    child,
    parent,
    at,
    max_age,
    a,
    b,
    shift => shift.meters,
  )
}

// Only writes down how it was made, so it obeys no law at all. A proof can't lean on the order or
// the grouping of its offsets not mattering, as it could with a real transform.
pub type Formula =
  | identity
  | offset(Int)
  | composed(Formula, Formula)
  | inverted(Formula)
  | blended(Formula, Formula, Duration, Duration)

pub Formula is Transform {
  Blend = Spelled

  fn identity() -> Formula { :identity }
  fn compose(self, inner: Formula) -> Formula { :composed(self, copy inner) }
  fn inverse(self) -> Formula { :inverted(self) }
}

pub data Spelled {}

pub Spelled is Blender<Formula> {
  fn blend(earlier: Formula, later: Formula, elapsed: Duration, interval: Duration) -> Formula {
    :blended(copy earlier, copy later, elapsed, interval)
  }
}

// A generic function is proved for the types that it's called with.
pub fn call_with_ring(edit tree: Tree<Ring>, a: Str, b: Str, at: Moment) {
  call_each(edit tree, a, b, at)
}

pub fn call_with_formula(edit tree: Tree<Formula>, a: Str, b: Str, at: Moment) {
  call_each(edit tree, a, b, at)
}

fn call_each<T: Transform>(edit tree: Tree<T>, a: Str, b: Str, at: Moment) {
  if tree.parent(a, at) is none { tree = Tree.new() }
  tree.fix(a, b, T.identity())
  tree.reparent(a, b, at)
  tree.detach(a, at)
  tree.withdraw(a, at)
  tree.forget_before(at)
}

pub type Call = record(Formula, MaxAge, Bool) | fix(Formula) | reparent(MaxAge) | detach

// Whichever call adds a newer entry, an earlier answer that wasn't waiting stays as it was.
pub fn add_entry(
  edit tree: Tree<Formula>,
  take call: Call,
  node: Str,
  parent: Str,
  since: Moment,
  a: Str,
  b: Str,
  at: Moment,
) {
  spec is_newer = at < since and (old tree).has_only_entries_before(node, since)
  claim if succeeds
      and is_newer
      and (old tree).lookup(a, b, at) returns was
      and was.waiting is none
      and tree.lookup(a, b, at) returns now {
    identical(now.transform, was.transform) and now.waiting is none
  }

  match call {
    :record(offset, max_age, is_smooth) =>
      tree.record(node, parent, offset, since, max_age, is_smooth)
    :fix(offset) => tree.fix(node, parent, offset, since)
    :reparent(max_age) => tree.reparent(node, parent, since, max_age)
    :detach => tree.detach(node, since)
  }

  proof if is_newer {
    frametree.settled_answer_stays(old tree, tree, node, since, a, b, at)
  }
}

// Withdrawing a sample leaves the entries as they were before it was recorded, and so the answers.
pub fn record_and_withdraw(
  edit tree: Tree<Formula>,
  node: Str,
  parent: Str,
  take offset: Formula,
  since: Moment,
  max_age: MaxAge,
  is_smooth: Bool,
  a: Str,
  b: Str,
  at: Moment,
) {
  spec is_new = (old tree).has_room_for(node, parent, since)
  claim if succeeds and is_new { tree.has_entries_of(old tree) }
  claim if succeeds
      and is_new
      and (old tree).lookup(a, b, at) returns was
      and tree.lookup(a, b, at) returns now {
    identical(now.transform, was.transform) and now.span == was.span and now.waiting == was.waiting
  }

  tree.record(node, parent, offset, since, max_age, is_smooth)
  tree.withdraw(node, since)
  proof if is_new { frametree.same_entries_same_answer(old tree, tree, a, b, at) }
}
