// The fixed-point numbers that the parts of the machine share.

// The tape is measured in cells. One cell passes a head in each sample at full speed. The limit,
// which is a day of tape at 48 kHz, lets any distance be counted in steps without overflow.
pub type Cells = Int where 0 <= it <= 1 << 32

// The tape moves in steps, which are much finer than its cells.
pub const step_bits = 24
pub const steps_per_cell = 1 << step_bits

// How far the tape is past a whole cell, in steps.
pub type Fraction = Int where 0 <= it < steps_per_cell

// A speed is in steps per sample.
pub const full_speed = steps_per_cell
pub type Speed = Int where 0 <= it <= full_speed

// A gain of `unity` leaves a signal as it is. A Level can only make it quieter.
pub const unity = 1 << 15
pub type Level = Int where 0 <= it <= unity
pub type Gain = Int where 0 <= it <= 2 * unity

// Sound is in 32 bits, in units of 16-bit audio, except while the heads are being mixed. A Signal
// has room for the sum of 2,048 heads.
pub type Signal = i32 where -(1 << 28) <= it <= 1 << 28
pub type NarrowGain = i32 where 0 <= it <= 2 * unity

// A Signal in 32,768ths of a unit, which takes 64 bits. The heads are mixed in these, since
// rounding each head's share would lose a sound that's spread over many.
pub type Mix = Int where -(1 << 43) <= it <= 1 << 43

// Rounds toward zero, so that sound on sound fades to silence and doesn't stick at a faint buzz.
pub inline fn scaled(signal: Signal, gain: NarrowGain) -> i32 {
  claim result == Int(signal) * gain / unity

  // In two halves, the product fits in 32 bits, so a vector holds twice as many.
  signal / unity * gain + signal % unity * gain / unity
}

// One sample of 16-bit audio, or the magnetism in one cell.
pub type Sample = i16

// Clips a signal at full scale, as an overloaded circuit does.
pub fn clipped(signal: i32) -> Sample {
  claim result == max(-32_768, min(signal, 32_767))

  i16(signal.clamp(-32_768, 32_767))
}

// Audio goes through the machine in batches, a stage at a time, so that each loop is small.
pub const max_batch = 64
pub type InBatch = Int where 0 <= it < max_batch
pub type BatchSize = Int where 1 <= it <= max_batch
