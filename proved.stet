// This file is only here for its proofs, and the package's users can't import it.
import ./frametree { Transform, Tree, is_exact }

// Moves a point on a ring of 2^64 places, after mirroring it if asked. This is exact and can't
// overflow, and its order of composition matters.
pub data Ring { is_mirrored: Bool, shift: u64 }

pub Ring is Transform {
  fn identity() -> Ring { Ring { is_mirrored: false, shift: 0 } }

  fn compose(self, inner: Ring) -> Ring {
    shift = if @is_mirrored { @shift -% inner.shift } else { @shift +% inner.shift }
    Ring { is_mirrored: @is_mirrored != inner.is_mirrored, shift }
  }

  fn inverse(self) -> Ring {
    Ring { ..self, shift: if @is_mirrored { @shift } else { 0 -% @shift } }
  }
}

// The claims about exact transforms would say nothing if no type were exact.
pub proof fn ring_is_exact() { claim is_exact<Ring>() }

pub proof fn there_and_back(tree: Tree<Ring>, a: Str, b: Str, at: Moment) {
  claim if tree.lookup(a, b, at) returns there {
    tree.lookup(b, a, at).transform.compose(there.transform)
      == Ring { is_mirrored: false, shift: 0 }
  }

  frametree.there_and_back(tree, a, b, at)
}

// A generic function is proved for the types that it's called with.
pub fn change(edit tree: Tree<Ring>, a: Str, b: Str, at: Moment) {
  tree.reparent(a, b, at)
  tree.detach(a, at)
  tree.forget_before(at)
}
