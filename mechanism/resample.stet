// Converts between samples, which are evenly spaced in time, and cells, which are evenly spaced in
// distance.
//
// Both directions use one low-pass kernel, whose width is fixed in cells as a real head's gap is.
// Playing weighs the cells around the head by it. Recording spreads each sample over those cells,
// in proportion to the tape that the sample covers. Cells never pass faster than samples, so that
// one kernel stops aliasing at every speed, and a slower tape holds less treble.
import math { pi, tau }
import ./units { Fraction, Sample, Speed, step_bits, steps_per_cell }

// A head covers this many cells. `trailing_cells` of them have passed its center, one is at it,
// and the rest are still coming.
pub const head_width = 32
pub const trailing_cells = head_width / 2 - 1

// The kernel has a row of weights for each of 1024 positions within a cell.
const phase_bits = 10
const phases = 1 << phase_bits
const weight_bits = 14

// In cycles per cell. It's low enough that the kernel has stopped passing anything by 0.5.
const cutoff = 0.42

type Weights = [i16; head_width]

const kernel: List<Weights> = List.filled_by(phases, phase => design_weights(phase))

// A sinc under a Blackman window. Floats are only used here, as the package is built.
fn windowed_sinc(cells: F64) -> F64 {
  angle = tau * cells / F64(head_width)
  window = 0.42 + 0.5 * angle.cos() + 0.08 * (2.0 * angle).cos()
  window * if cells == 0.0 { 2.0 * cutoff } else { (tau * cutoff * cells).sin() / (pi * cells) }
}

// Rounds the running total and not each weight, so that every row adds up to exactly 1. Otherwise
// the level would flicker from one phase to the next.
fn design_weights(phase: Int) -> Weights {
  center = F64(trailing_cells) + F64(phase) / F64(phases)
  exact = List.filled_by(head_width, k => windowed_sinc(F64(k) - center))
  scale = F64(1 << weight_bits) / math.sum(exact)
  var weights = [i16(0); head_width], total = 0.0, given = 0
  for k, weight in exact {
    total += weight * scale
    rounded = total.round().to_int() else panic("the kernel is finite")
    weights[k] = i16(rounded - given)
    given = rounded
  }

  weights
}

inline fn weights_at(fraction: Fraction) -> Weights { kernel[fraction >> (step_bits - phase_bits)] }

// Filtering can take a signal beyond full scale.
pub type HeadSignal = i32 where -(1 << 17) <= it <= 1 << 17

// Rounds a sum of weighted samples to the nearest whole number.
inline fn unweighted(sum: i32) -> HeadSignal {
  i32((Int(sum) + (1 << (weight_bits - 1))) >> weight_bits)
}

// Returns what a playback head picks up from the cells under it, which are given oldest first.
pub inline fn pick_up(cells: [Sample], fraction: Fraction) -> HeadSignal {
  require cells.size == head_width

  weights = weights_at(fraction)

  // This never wraps, since no row's magnitudes add up to 4, as a test checks for every row. A sum
  // in 64 bits takes twice as long.
  var sum: i32 = 0
  for k in 0..head_width { sum = sum +% i32(cells[k]) * i32(weights[k]) }
  unweighted(sum)
}

// The cells under the record head, oldest first, while they're still being written.
pub type RecordHead { sums: [i32; head_width], carry: Fraction }

pub fn RecordHead.new() -> RecordHead { RecordHead { sums: [0; head_width], carry: 0 } }

// Records a sample during which the tape moved at `speed`, and came to `fraction`.
pub inline fn RecordHead.record(edit self, sample: Sample, speed: Speed, fraction: Fraction) {
  // What's rounded off is carried to the next sample, or a slow tape would lose quiet sounds.
  exact = Int(sample) * speed + @carry
  dose = i16(exact >> step_bits)
  @carry = exact & (steps_per_cell - 1)

  weights = weights_at(fraction)
  for k in 0..head_width { @sums[k] += i32(dose) * i32(weights[k]) }
}

// Moves the tape on by a cell, and returns the signal in the one that leaves the head.
pub inline fn RecordHead.release(edit self) -> HeadSignal {
  finished = @sums[0]
  var moved = [i32(0); head_width]
  for k in 0..head_width {
    moved[k] = if k + 1 < head_width { @sums[k + 1] } else { 0 }
  }

  @sums = moved
  unweighted(finished)
}
