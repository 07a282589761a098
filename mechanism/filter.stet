// A one-pole filter, which cuts the bass or the treble by 6 dB an octave beyond its corner.
import math { pi }
import ../model/cuts { IdealFilter }
import ./repeats { Filtered, Repeat, max_repeat, worn_down }
import ./units { Level, unity }

pub type Band = bass | treble

// The pitch that loses 3 dB, in 32,768ths of the sample rate.
const lowest_corner = 8
const highest_corner = 8192
pub type Corner = Int where lowest_corner <= it <= highest_corner

// A low corner moves the average by far less than a whole unit in each sample.
const fine_steps = 1 << 16
type Average = Int where -max_repeat * fine_steps <= it <= max_repeat * fine_steps

// A filter keeps a running average of its input. In each sample, `pole` is how much of the gap
// between them is left. A treble cut puts out the average, and a bass cut `gain` times the gap.
//
// The limits are checked as the package is built. They mean that the average always catches up,
// and that no pitch comes out louder than it went in, which could start a runaway.
pub data Tuning { pole: Level, gain: Level } where pole < unity and 2 * gain <= unity + pole

const corner_count = highest_corner - lowest_corner + 1
const bass_tunings: List<Tuning> = List.filled_by(corner_count, i => design_bass(lowest_corner + i))

const treble_tunings: List<Tuning> =
  List.filled_by(corner_count, i => design_treble(lowest_corner + i))

// Floats are only used in these, as the package is built.
fn half_angle(corner: Int) -> F64 { pi * F64(corner) / 32_768.0 }

fn to_level(exact: F64) -> Int { exact.to_int() else panic("a tuning is finite") }

// This pole loses just 3 dB at the corner.
fn design_treble(corner: Int) -> Tuning {
  sine = half_angle(corner).sin()
  pole = ((1.0 + sine * sine).sqrt() - sine).powi(2)
  Tuning { pole: to_level((pole * F64(unity)).round()), gain: 0 }
}

// The gain makes the slope right far below the corner. The usual design, which passes the highest
// pitch whole, is 2 dB off there when the corner is high.
fn design_bass(corner: Int) -> Tuning {
  angle = half_angle(corner)
  pole = to_level(((-2.0 * angle).exp() * F64(unity)).round())
  Tuning { pole, gain: to_level((F64(unity + pole) / 2.0 * angle.tanh() / angle).floor()) }
}

pub inline fn tuning(band: Band, corner: Corner) -> Tuning {
  match band {
    :bass => bass_tunings[corner - lowest_corner]
    :treble => treble_tunings[corner - lowest_corner]
  }
}

// With no corner, it's off.
pub type Filter { pub readonly corner: Corner?, pub readonly average: Average }

pub fn Filter.new(corner: Corner?) -> Filter { Filter { corner, average: 0 } }

// Filters one sample. The output rounds toward zero, so that repeats fade to silence, and the
// average rounds toward the input, so that it gets there exactly.
pub inline fn Filter.run(edit self, band: Band, signal: Repeat) -> Filtered {
  claim never panics
  claim result == (old self).ideal().output(band, signal)
  claim @ideal() == (old self).ideal().next(band, signal)
  claim if band == :treble { Int(result).abs() <= max_repeat }

  corner = @corner else return signal
  Tuning { pole, gain } = tuning(band, corner)
  input = Int(signal) * fine_steps
  gap = input - @average
  @average = input - gap * pole / unity
  output = if band == :treble { @average / fine_steps } else { gap * gain / unity / fine_steps }
  i32(worn_down(output))
}

// Returns the filter that takes over from this one. A tone above the corner is in the average in
// proportion to the corner, so a lower one starts with that much less.
pub fn Filter.retuned(self, corner: Corner?) -> Filter {
  claim result.ideal() == @ideal().retuned(corner)

  from = @corner else return Filter(corner)
  to = corner else return Filter(none)
  Filter { corner, average: @average * min(from, to) / from }
}

pub spec fn Filter.ideal(self) -> IdealFilter { IdealFilter { corner: @corner, average: @average } }
