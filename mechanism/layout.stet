// The parts of a machine that are fixed when it's built.
import ./resample { head_width }
import ./units { Cells }
import ./wear { Splice, WornPatch, flaws_fit, is_on_loop }

// Once the heads are mixed, their total goes on in 32 bits, which have room for this many.
pub const max_heads = 2048

// A loop of tape and its playback heads. Each head is given by how far the tape travels from the
// record head to reach it.
pub type Layout {
  pub readonly length: Cells,
  pub readonly heads: List<Cells>,
  pub readonly splice: Splice?,
  pub readonly worn: List<WornPatch>,
}
  claim 0 < @heads.size <= max_heads and heads_fit(@length, @heads)
  claim flaws_fit(@length, @splice, @worn)

// A number is an index into the list that was given.
pub type LayoutError =
  | no_heads
  | too_many_heads
  | head_does_not_fit(Size)
  | head_out_of_order(Size)
  | splice_does_not_fit
  | patch_does_not_fit(Size)

pub LayoutError is Shown {
  fn text(self) -> Text {
    match self {
      :no_heads => "a machine needs a playback head"
      :too_many_heads => "a machine can mix at most {max_heads} heads"
      :head_does_not_fit(i) =>
        "head {i} has to be on the loop, {head_width} cells clear of the record head on both sides"
      :head_out_of_order(i) => "head {i} has to be further along than the one before it"
      :splice_does_not_fit => "the splice has to be centered on the loop, and no longer than it"
      :patch_does_not_fit(i) => "patch {i} has to be centered on the loop, and no longer than it"
    }
  }
}

pub fn Layout.new(
  length: Cells,
  heads: [Cells],
  splice: Splice? = none,
  worn: [WornPatch] = [],
) -> Layout fails LayoutError {
  claim succeeds
    == (0 < heads.size <= max_heads
      and heads_fit(length, heads)
      and flaws_fit(length, splice, worn))
  claim if succeeds { result.length == length and result.heads == heads }
  claim if succeeds { result.splice == splice and result.worn == worn }

  check_heads(length, heads)
  if splice is some(joint) and not is_on_loop(length, joint.center, joint.reach) {
    fail :splice_does_not_fit
  }

  if worn.find_where(patch => not is_on_loop(length, patch.center, patch.reach)) is some(i) {
    fail :patch_does_not_fit(i)
  }

  Layout { length, heads, splice, worn }
}

fn check_heads(length: Cells, heads: [Cells]) fails LayoutError {
  claim succeeds == (0 < heads.size <= max_heads and heads_fit(length, heads))

  if heads.is_empty() { fail :no_heads }
  if heads.size > max_heads { fail :too_many_heads }
  for i, distance in heads {
    // Any closer, and it would play cells that are still being recorded.
    if not head_width <= distance <= length - head_width { fail :head_does_not_fit(i) }
    if i > 0 and distance <= heads[i - 1] { fail :head_out_of_order(i) }
  }
}

pub spec fn heads_fit(length: Cells, heads: [Cells]) -> Bool {
  every i in 0..heads.size {
    head_width <= heads[i] <= length - head_width and every j in 0..i { heads[j] < heads[i] }
  }
}
