// Generated performances: loud noise, with a machine's knobs turned over it.
import random
import tapeecho { Corner, Knob, Movement, Sample, full_speed, unity }

// The first head's distance. It sets the size of a batch, from one sample to the most there can be.
pub type Nearest = Int where 32 <= it <= 100

pub data Performance { audio: List<Sample>, movements: List<Movement> }

pub fn Performance.new(seed: u32, size: Size, head_count: Size = 3) -> Performance {
  var rng = random.new(seed), movements = List<Movement>()
  spacing = if seed % 2 == 0 { 30 } else { 100 }
  for at in 0..size {
    // Several knobs are sometimes turned on the same sample.
    if rng.below(spacing) == 0 {
      for _ in 0..=rng.below(3) {
        movements.push(Movement { at, knob: any_knob(edit rng, head_count) })
      }
    }
  }

  Performance { audio: List.filled_by(size, _ => i16(rng.below(65_536) - 32_768)), movements }
}

// The same performance, with the feedback section's knobs turned over it too.
pub fn Performance.shaped(self, seed: u32, head_count: Size = 3) -> Performance {
  var rng = random.new(Int(seed) + 1), movements = copy @movements
  spacing = if seed % 3 == 0 { 200 } else { 20 }
  for at in 0..@audio.size {
    if at == 0 or rng.below(spacing) == 0 {
      for _ in 0..=rng.below(3) {
        movements.push(Movement { at, knob: any_shaping_knob(edit rng, head_count) })
      }
    }
  }

  Performance { audio: @audio, movements: movements.sorted_by(movement => movement.at) }
}

// The same performance, with a few wipes at any place among the other movements.
pub fn Performance.with_wipes(self, seed: u32) -> Performance {
  var rng = random.new(Int(seed) + 2), movements = copy @movements
  for _ in 0..=rng.below(4) {
    // Half of them share a sample with another movement.
    at = if rng.below(2) == 0 and rng.choice(movements) is some(other) {
      other.at
    } else {
      rng.below(@audio.size)
    }

    movements.insert(rng.below(movements.size + 1), Movement { at, knob: :wipe })
  }

  Performance { audio: @audio, movements: movements.sorted_by(movement => movement.at) }
}

fn any_shaping_knob(edit rng: random.Rng, head_count: Size) -> Knob {
  match rng.below(6) {
    0 => :feedback(any_setting(edit rng, 2 * unity))
    1 => :feed(rng.below(head_count), :follow)
    2 => :bass_cut(any_corner(edit rng, :toward_ends))
    3 => :treble_cut(any_corner(edit rng, :toward_ends))
    else => :feed(rng.below(head_count), :level(any_setting(edit rng, unity)))
  }
}

// Whether corners favor the ends of their range, or each octave is as likely as the others.
pub type Spread = toward_ends | by_octave

// A third of the time, the cut is off.
pub fn any_corner(edit rng: random.Rng, spread: Spread) -> Corner? {
  if rng.below(3) == 0 { return none }
  match spread {
    :toward_ends => 8 + any_setting(edit rng, 8184)
    :by_octave => {
      octave = 8 << rng.below(10)
      octave + rng.below(octave + 1)
    }
  }
}

fn any_knob(edit rng: random.Rng, head_count: Size) -> Knob {
  match rng.below(9) {
    0 | 1 => :speed(any_setting(edit rng, full_speed))
    2 | 3 => :head(rng.below(head_count), any_setting(edit rng, unity))
    4 => :feedback(any_setting(edit rng, 2 * unity))
    5 => :sound_on_sound(any_setting(edit rng, unity))
    6 => :send(any_setting(edit rng, 2 * unity))
    7 => :dry(any_setting(edit rng, 2 * unity))
    else => :echo(any_setting(edit rng, 2 * unity))
  }
}

// It favors the ends of the knob's travel.
fn any_setting(edit rng: random.Rng, top: Int) -> Int {
  match rng.below(8) {
    0 => 0
    1 => rng.below(top / 50)
    2 | 3 => top
    else => rng.below(top)
  }
}
