// The parts of a machine that are fixed when it's built.
import ./resample { head_width }
import ./units { Cells }

// A loop of tape and its playback heads. Each head is given by how far the tape travels from the
// record head to reach it.
pub type Layout { pub readonly length: Cells, pub readonly heads: List<Cells> }
  claim @heads.size > 0 and heads_fit(@length, @heads)

// A number is an index into the list that was given.
pub type LayoutError = no_heads | head_does_not_fit(Size) | head_out_of_order(Size)

pub LayoutError is Shown {
  fn text(self) -> Text {
    match self {
      :no_heads => "a machine needs a playback head"
      :head_does_not_fit(i) =>
        "head {i} has to be on the loop, {head_width} cells clear of the record head on both sides"
      :head_out_of_order(i) => "head {i} has to be further along than the one before it"
    }
  }
}

pub fn Layout.new(length: Cells, heads: [Cells]) -> Layout fails LayoutError {
  claim succeeds == (heads.size > 0 and heads_fit(length, heads))
  claim if succeeds { result.length == length and result.heads == heads }

  check_heads(length, heads)
  Layout { length, heads }
}

fn check_heads(length: Cells, heads: [Cells]) fails LayoutError {
  claim succeeds == (heads.size > 0 and heads_fit(length, heads))

  if heads.is_empty() { fail :no_heads }
  for i, distance in heads {
    invariant heads_fit(length, heads[..i])

    // Any closer, and it would play cells that are still being recorded.
    if not head_width <= distance <= length - head_width { fail :head_does_not_fit(i) }
    if i > 0 and distance <= heads[i - 1] { fail :head_out_of_order(i) }
  }
}

pub spec fn heads_fit(length: Cells, heads: [Cells]) -> Bool {
  every i in 0..heads.size {
    head_width <= heads[i] <= length - head_width and every j in 0..i { heads[j] < heads[i] }
  }
}
