// Converts between samples, which are evenly spaced in time, and cells, which are evenly spaced in
// distance.
//
// Both directions use one low-pass kernel, whose width is fixed in cells as a real head's gap is.
// Playing weighs the cells around the head by it. Recording spreads each sample over those cells,
// in proportion to the tape that the sample covers. Cells never pass faster than samples, so that
// one kernel stops aliasing at every speed, and a slower tape holds less treble.
import math { pi, tau }
import ./units { Fraction, Sample, Speed, step_bits, steps_per_cell }

part proofs/resample

// A head covers this many cells. `trailing_cells` of them have passed its center, one is at it,
// and the rest are still coming.
pub const head_width = 32
pub const trailing_cells = head_width / 2 - 1

// The kernel has a row of weights for each of 1024 positions within a cell.
const phase_bits = 10
pub const phases = 1 << phase_bits
const weight_bits = 14

// In cycles per cell. It's low enough that the kernel has stopped passing anything by 0.5.
const cutoff = 0.42

// No row gives the kth cell under a head a larger weight than this. That's checked as the package
// is built, and it's all that the proofs need to know about the kernel.
pub table max_weight(k: Int) -> Int {
  15..=16 => 14_000
  12..=19 => 3000
  10..=21 => 1000
  else    => 400
}

type Weights = [i16; head_width]
  where every k in 0..head_width { Int(it[k]).abs() <= max_weight(k) }

const kernel: List<Weights> = List.filled_by(phases, phase => design_weights(phase))

// A sinc under a Blackman window. Floats are only used here, as the package is built.
fn windowed_sinc(cells: F64) -> F64 {
  angle = tau * cells / F64(head_width)
  window = 0.42 + 0.5 * angle.cos() + 0.08 * (2.0 * angle).cos()
  window * if cells == 0.0 { 2.0 * cutoff } else { (tau * cutoff * cells).sin() / (pi * cells) }
}

// Rounds the running total and not each weight, so that every row adds up to exactly 1. Otherwise
// the level would flicker from one phase to the next.
fn design_weights(phase: Int) -> Weights {
  center = F64(trailing_cells) + F64(phase) / F64(phases)
  exact = List.filled_by(head_width, k => windowed_sinc(F64(k) - center))
  scale = F64(1 << weight_bits) / math.sum(exact)
  var weights = [i16(0); head_width], total = 0.0, given = 0
  for k, share in exact {
    total += share * scale
    rounded = total.round().to_int() else panic("the kernel is finite")
    weights[k] = i16(rounded - given)
    given = rounded
  }

  weights
}

inline fn weights_at(fraction: Fraction) -> Weights {
  claim every k in 0..head_width { result[k] == weight_at(fraction, k) }

  kernel[fraction >> (step_bits - phase_bits)]
}

// Filtering can take a signal beyond full scale.
pub type HeadSignal = i32 where -(1 << 17) <= it <= 1 << 17

// Rounds a sum of weighted samples to the nearest whole number.
inline fn unweighted(sum: i32) -> HeadSignal {
  claim result == rounded(sum)

  i32((Int(sum) + (1 << (weight_bits - 1))) >> weight_bits)
}

// Returns what a playback head picks up from the cells under it, which are given oldest first.
pub inline fn pick_up(cells: [Sample], fraction: Fraction) -> HeadSignal {
  require cells.size == head_width
  claim result == rounded(range_list(0, head_width).sum(k => cells[k] * weight_at(fraction, k)))

  weights = weights_at(fraction)

  // The claim shows that this never wraps. A sum in 64 bits takes twice as long.
  var sum: i32 = 0
  for k in 0..head_width {
    invariant sum == range_list(0, k).sum(j => cells[j] * weight_at(fraction, j))
    invariant Int(sum).abs() <= 32_768 * total_weight(k)

    proof product_is_within(cells[k], 32_768, weights[k], max_weight(k))
    sum = sum +% i32(cells[k]) * i32(weights[k])
  }

  unweighted(sum)
}

// The cells under the record head, oldest first, while they're still being written.
pub type RecordHead { pub readonly sums: [i32; head_width], pub readonly carry: Fraction }

pub fn RecordHead.new() -> RecordHead { RecordHead { sums: [0; head_width], carry: 0 } }

// Records a sample during which the tape moved at `speed`, and came to `fraction`.
pub inline fn RecordHead.record(edit self, sample: Sample, speed: Speed, fraction: Fraction) {
  spec amount = sample * speed + old @carry
  spec whole = amount.floor_div(steps_per_cell)
  proved require every k in 0..head_width {
    (@sums[k] + whole * weight_at(fraction, k)).abs() < 1 << 31
  }

  claim never panics
  claim every k in 0..head_width { @sums[k] == (old @sums)[k] + whole * weight_at(fraction, k) }
  claim @carry == amount.floor_mod(steps_per_cell)

  // What's rounded off is carried to the next sample, or a slow tape would lose quiet sounds.
  exact = Int(sample) * speed + @carry
  dose = i16(exact >> step_bits)
  @carry = exact & (steps_per_cell - 1)
  prove dose == exact.floor_div(steps_per_cell)

  weights = weights_at(fraction)
  for k in 0..head_width {
    invariant every j in 0..k { @sums[j] == (old @sums)[j] + dose * weights[j] }
    invariant every j in k..head_width { @sums[j] == (old @sums)[j] }

    // The claim shows that this never wraps, so it needs no guard.
    @sums[k] = @sums[k] +% i32(dose) * i32(weights[k])
  }
}

// Moves the tape on by a cell, and returns the signal in the one that leaves the head.
pub inline fn RecordHead.release(edit self) -> HeadSignal {
  claim result == rounded((old @sums)[0]) and @carry == old @carry
  claim every k in 0..head_width {
    @sums[k] == if k + 1 < head_width { (old @sums)[k + 1] } else { 0 }
  }

  finished = @sums[0]
  var moved = [i32(0); head_width]
  for k in 0..head_width {
    moved[k] = if k + 1 < head_width { @sums[k + 1] } else { 0 }
  }

  @sums = moved
  unweighted(finished)
}

// How strongly a head touches the kth cell under it, when the tape is this far past a whole cell.
pub spec fn weight_at(fraction: Int, k: Int) -> Int {
  opaque

  require 0 <= fraction < steps_per_cell
  claim result.abs() <= if 0 <= k < head_width { max_weight(k) } else { 0 }

  if 0 <= k < head_width { kernel[phase_of(fraction)][k] } else { 0 }
}

pub spec fn phase_of(fraction: Int) -> Int { fraction / (steps_per_cell / phases) }

// Rounds a sum of weighted samples of any size.
pub spec fn rounded(sum: Int) -> Int { (sum + 8192).floor_div(16_384) }
