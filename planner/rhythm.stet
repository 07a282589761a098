// What a caller asks of the planner, and what it gets back. promises.stet says what makes a plan
// the right one, and search.stet finds it.
import ../mechanism/layout { Layout }
import ../mechanism/units { Cells, full_speed, steps_per_cell }

part promises

pub type RunningSpeed = Int where 1 <= it <= full_speed

// The speeds that a plan may use. A slower tape gives longer delays, but is duller: at an eighth of
// full speed, it holds about 2.5 kHz of audio that's sampled at 48 kHz. Below a 64th of full speed,
// the heads fade out too.
pub data SpeedRange { slowest: RunningSpeed = full_speed / 8, fastest: RunningSpeed = full_speed }
  where slowest <= fastest

// The head that plays one beat. Times are in samples, and `error` is positive if the echo is late.
pub data Tap { head: Size, delay: Size, error: Int }

// There's a tap for each beat, in order. `worst_error` is how far off the furthest one is.
pub data Plan { speed: RunningSpeed, taps: List<Tap>, worst_error: Size }

pub type RhythmError = no_beats | more_beats_than_heads | beats_out_of_order

pub RhythmError is Shown {
  fn text(self) -> Text {
    match self {
      :no_beats => "a rhythm needs a beat"
      :more_beats_than_heads => "each beat needs a head of its own, and there aren't enough"
      :beats_out_of_order => "the beats have to be in order of time"
    }
  }
}

// Returns how many samples it takes, at a steady speed, until the tape has gone this far.
pub fn delay(distance: Cells, speed: RunningSpeed) -> Size {
  claim (result - 1) * speed < distance * steps_per_cell <= result * speed

  (distance * steps_per_cell).ceil_div(speed)
}

internal fn delays(heads: [Cells], speed: RunningSpeed) -> List<Size> {
  heads.map(distance => delay(distance, speed))
}
