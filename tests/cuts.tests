// The bass cut and the treble cut, as they're heard.
import tapeecho { Cells, Corner, Knob, Layout, Machine, Movement, Sample, full_speed, unity }
import ./machines { four_head_machine, played, played_in_blocks }
import ./signals { burst, click, largest_step, peak, silence, tone }

fn power(audio: [Sample]) -> F64 { F64(audio.sum(sample => Int(sample).pow(2))) }

// How many dB the second and third echoes of a tone are below the first, on head 3.
fn losses(period: Int, slowed_by: Int, cuts: [Knob]) -> (F64, F64) {
  trip = 12_000 * slowed_by
  knobs: List<Knob> = [:feedback(unity), :speed(full_speed / slowed_by)]
  input = tone(9600, period, 8000) + silence(4 * trip - 9600)
  var machine = four_head_machine([3], knobs + cuts), uncut = four_head_machine([3], knobs)
  output = played(edit machine, input)
  expect output[..2 * trip - 100] == played(edit uncut, input)[..2 * trip - 100]

  [first, second, third] = List.filled_by(3, i => power(output[(i + 1) * trip + 4000..][..4096]))
    else panic("there are three")

  (10.0 * (first / second).log10(), 10.0 * (first / third).log10())
}

test "a tone at a cut's corner loses 3 dB on each trip after the first, at any speed" {
  (cut, period) = each((Knob.treble_cut(2048), 16), (Knob.bass_cut(128), 256))
  (second, third) = losses(period, each(1, 2), [cut])
  expect (second - 3.0).abs() <= 0.3 and (third - 6.0).abs() <= 0.6
}

test "a tone two octaves below the bass cut loses 12.3 dB" {
  expect (losses(1024, 1, [:bass_cut(128)]).0 - 12.3).abs() <= 1.0
}

// The tone is an octave from each corner, which takes off 0.97 dB on one side and 6.99 on the
// other.
test "with both cuts on, both apply, whichever corner is higher" {
  expect (losses(32, 1, [:bass_cut(512), :treble_cut(2048)]).0 - 1.94).abs() <= 0.3
  expect (losses(32, 1, [:bass_cut(2048), :treble_cut(512)]).0 - 13.98).abs() <= 0.3
}

test "the bass cut keeps an offset from building up" {
  var machine = four_head_machine([0], [:feedback(unity * 95 / 100), :bass_cut(128)])
  output = played(edit machine, List.filled(483_000, i16(100)))
  expect output[480_000..].all(sample => 98 <= sample <= 102)
}

test "the dry signal and sound on sound aren't cut" {
  knobs: List<Knob> = [:sound_on_sound(unity), :dry(each(0, unity))]
  var machine = four_head_machine([0], knobs + [:bass_cut(2048), :treble_cut(2048)])
  var uncut = four_head_machine([0], knobs)
  output = played(edit machine, burst(144_000))
  expect output == played(edit uncut, burst(144_000)) and peak(output[99_000..]) > 7900
}

test "a cut doesn't hold back the start of a repeat" {
  corner = each(8, 512, 8192)
  cut = each(Knob.bass_cut(corner), Knob.treble_cut(corner))
  var machine = Machine(Layout(3000, [1000]), 1, [:feedback(unity), cut])
  repeat = played(edit machine, click(2900))[1900..]
  expect repeat.find_where(sample => Int(sample).abs() > peak(repeat) / 2) is 99 | 100
}

// Plays 9,600 samples of 100 Hz into head 3 at unity feedback, in blocks of this size.
fn low_tone(movements: [Movement], block_size: Int = 36_000) -> List<Sample> {
  var machine = four_head_machine([3], [:feedback(unity)])
  audio = tone(9600, 480, 8000) + silence(26_400)
  played_in_blocks(edit machine, audio, movements, List.filled(audio.size / block_size, block_size))
}

test "the bass cut goes on and off without a click, in blocks of any size" {
  movements = [
    Movement { at: 15_000, knob: :bass_cut(8192) },
    Movement { at: 18_000, knob: :bass_cut(none) },
  ]

  output = low_tone(movements)
  expect largest_step(output[24_000..]) <= 400
  expect peak(output[28_024..=29_900]) <= 200
  for start in 31_100..=33_260 by 240 {
    expect (peak(output[start..start + 240]) - 8000).abs() <= 80
  }

  expect low_tone(movements, each(1, 257)) == output
}

// The tone's own steps are up to 105.
test "no turn of a cut clicks, even during another, and one that's off again changes nothing" {
  is_bass = each(false, true)
  first: Corner = each(8, 8192)
  wait = each(1, 300, 2000)
  cut: List<Knob> = [first, 8200 - first, none].map(to => turn_cut(is_bass, to))
  movements = List.filled_by(3, i => Movement { at: 15_120 + i * wait, knob: cut[i] })
  (output, uncut) = (low_tone(movements), low_tone([]))
  expect largest_step(output[24_000..]) <= 150

  // Neither what was on the tape before the turns, nor what's recorded after them, is changed.
  (from, to) = (27_120 - 32, 27_120 + 2 * wait + 1024 + 32)
  expect output[..from] == uncut[..from] and output[to..] == uncut[to..] and output != uncut
}

fn turn_cut(is_bass: Bool, corner: Corner?) -> Knob {
  if is_bass { :bass_cut(corner) } else { :treble_cut(corner) }
}

// The lowest corner takes longer than 1,024 samples to forget how it began, as it does when a tone
// begins.
test "within 1,024 samples of turning a cut, it's as if it had always been there" {
  is_bass = each(false, true)
  (corner, tolerance) = each((8192, 0), (128, 1), (8, 400))
  turn = turn_cut(is_bass, corner)
  always_there = low_tone([Movement { at: 0, knob: turn }])
  turned = low_tone([
    Movement { at: 14_999 + each(0, 120), knob: turn_cut(is_bass, each(9, 8191)) },
    Movement { at: 15_120, knob: turn },
  ])

  for time in 28_144..33_000 {
    expect (Int(turned[time]) - always_there[time]).abs() <= tolerance
  }
}

test "a plan's knobs leave the cuts as they're set" {
  cuts: List<Knob> = [:feedback(unity), :bass_cut(512), :treble_cut(2048)]
  var machine = four_head_machine([3], cuts), unplanned = copy machine
  plan = tapeecho.plan_rhythm(machine.layout, [12_000])
  for knob in tapeecho.knobs_for(machine.layout, plan) { machine.turn(knob) }
  expect played(edit machine, burst(25_000)) == played(edit unplanned, burst(25_000))
}

test "the most heads that a machine can have, all fed back unheard, don't overflow the cuts" {
  set_time_limit(120s)
  layout = Layout(2200, List.filled_by(2048, i => Cells(100 + i)))
  feeds = List.filled_by(2048, head => Knob.feed(head, :level(unity)))
  unheard = List.filled_by(2047, i => Knob.head(i + 1, 0))
  knobs: List<Knob> = [:feedback(2 * unity), :dry(0), :treble_cut(8192), :bass_cut(8)]
  var machine = Machine(layout, 1, feeds + unheard + knobs)
  output = played(edit machine, List.filled(3000, i16(-32_768)))
  expect output[200..].all(sample => -24_576 <= sample <= -16_384)
}
