// No setting of the feeds and cuts starts a runaway.
import random
import tapeecho { Cells, Corner, Knob, Layout, Machine, full_speed, unity }
import ./machines { four_head_layout, one_head_machine, played }
import ./performance { any_corner }
import ./signals { burst, peak, silence, steady, tone }

// This is 99.8% of unity.
const most_feedback = 32_702

test "a burst fades to exact silence with the cuts at the ends of their range" {
  set_time_limit(120s)
  cuts: List<Knob> = each(
    [:bass_cut(8), :treble_cut(8192)],
    [:bass_cut(8)],
    [:bass_cut(8192)],
    [:treble_cut(8)],
    [:treble_cut(8192)],
  )

  var machine = Machine(Layout(100, [40]), 1, cuts + [:dry(0), :feedback(most_feedback)])
  expect peak(played(edit machine, burst(480_000))[432_000..]) == 0
}

// Plays silence until the tape has been silent for a long while, and fails if it never is.
fn expect_to_fade(edit machine: Machine, within: Size) {
  for _ in 0..within / 4000 {
    if peak(played(edit machine, silence(4000))) == 0 {
      expect peak(played(edit machine, silence(8000))) == 0
      return
    }
  }

  expect peak(played(edit machine, silence(4000))) == 0
}

// Rounding is what could keep a repeat alive, so the noise is quiet, and has an offset.
test "a faint noise fades too, with any feeds and cuts at any steady speed" (seed: u32) {
  set_time_limit(120s)
  var rng = random.new(seed)
  speed = if rng.below(3) == 0 {
    full_speed
  } else {
    full_speed / 64 + rng.below(full_speed * 63 / 64)
  }

  knobs: List<Knob> = [
    :speed(speed),
    :feedback(most_feedback),
    :bass_cut(any_corner(edit rng, :by_octave)),
    :treble_cut(any_corner(edit rng, :by_octave)),
    :feed(0, :level(rng.below(2) * rng.below(unity))),
    :feed(1, :level(unity)),
  ]

  var machine = Machine(Layout(100, [32, 41]), 1, knobs)
  offset = rng.below(21)
  _ = played(edit machine, List.filled_by(500, _ => i16(rng.below(21) - offset)))
  expect_to_fade(edit machine, within: 400_000)
}

// At these speeds, the tape rounds some offsets up by a part of a step, and with several heads the
// feedback rounds off less than that.
test "a cut doesn't let rounding keep an offset going" {
  (heads, speed, offset): (List<Cells>, Int, i16) = each(
    ([39, 51, 53, 55], full_speed * 3 / 4, 2),
    ([36, 41, 51, 58], full_speed * 3 / 8, 3),
    ([40, 53, 56, 71, 88, 108, 119, 126], full_speed * 3 / 4, -7),
  )

  cut = each(Knob.treble_cut(8), Knob.treble_cut(8192), Knob.bass_cut(8))
  var machine = Machine(Layout(300, heads), 1, [:speed(speed), :feedback(most_feedback), cut])
  _ = played(edit machine, List.filled(4000, offset))
  expect_to_fade(edit machine, within: 200_000)
}

test "with both cuts off, a second of 12 kHz doesn't whistle on for five minutes" {
  set_time_limit(120s)
  knobs: List<Knob> = [:dry(0), :speed(full_speed * 3 / 4), :feedback(each(unity * 9 / 10, 32_440))]
  var machine = Machine(four_head_layout(), 1, knobs)
  _ = played(edit machine, silence(1) + tone(48_000, 4, 8000))

  // A second is three times as long as the longest trip.
  for _ in 1..300 {
    if peak(played(edit machine, silence(48_000))) == 0 { break }
  }

  expect peak(played(edit machine, silence(96_000))) == 0
}

test "nor does a tone or an offset stay on heads that are close together" {
  set_time_limit(120s)
  (layout, speed, audio) = each(
    (Layout(200, [44, 48, 52, 56]), full_speed / 2, tone(480, 8, 8000)),
    (
      Layout(400, List.filled_by(64, i => Cells(40 + 2 * i))),
      full_speed * 3 / 4,
      List.filled(400, i16(8000)),
    ),
    (Layout(300, [39, 51, 53, 55]), full_speed * 3 / 4, List.filled(4000, i16(2))),
  )

  var machine = Machine(layout, 1, [:dry(0), :speed(speed), :feedback(most_feedback)])
  _ = played(edit machine, audio)
  expect_to_fade(edit machine, within: 29 * 48_000)
}

// A sound that's in step at every head is rounded the same way on every trip, which is what lets
// rounding keep it going.
test "any faint sound that fits the heads' spacing fades" (seed: u32) {
  set_time_limit(120s)
  var rng = random.new(seed)

  // One cycle takes this many samples, and this many cells.
  samples = 1 + rng.below(8)
  cells = 1 + rng.below(samples)
  cycle = List.filled_by(samples, _ => i16(rng.below(121) - 60))
  (nearest, spacing) = (32 / cells + 1 + rng.below(4), 1 + rng.below(4))
  heads = List.filled_by(1 + rng.below(8), i => Cells(cells * (nearest + i * spacing)))
  knobs: List<Knob> = [:speed(full_speed * cells / samples), :feedback(most_feedback)]
  var machine = Machine(Layout(400, heads), 1, knobs)
  _ = played(edit machine, List.filled_by(3000, t => cycle[t % samples]))
  expect_to_fade(edit machine, within: 200_000)
}

test "so does one that rounding adds more than a whole unit to" {
  layout = Layout(200, [39, 51, 63, 75, 81, 93, 105])
  var machine = Machine(layout, 1, [:speed(full_speed * 3 / 4), :feedback(most_feedback)])
  cycle: [i16; 4] = [56, -14, -56, 14]
  _ = played(edit machine, List.filled_by(600, t => cycle[t % 4]))
  expect_to_fade(edit machine, within: 200_000)
}

// A treble cut passes an offset, and the lowest makes each of its trips 17 times as long.
test "so does a tape that's full to the amplifier's ceiling" {
  set_time_limit(120s)
  cut = each(Knob.treble_cut(8), Knob.treble_cut(8192), Knob.bass_cut(8))
  var machine = Machine(Layout(100, [40]), 1, [:feedback(most_feedback), cut])
  _ = played(edit machine, List.filled(2000, i16(-32_768)))
  expect_to_fade(edit machine, within: 2_000_000)
}

test "the most heads that a machine can have, all fed back unheard, don't overflow the cuts" {
  set_time_limit(120s)
  layout = Layout(2200, List.filled_by(2048, i => Cells(100 + i)))
  feeds = List.filled_by(2048, head => Knob.feed(head, :level(unity)))
  unheard = List.filled_by(2047, i => Knob.head(i + 1, 0))
  knobs: List<Knob> = [:feedback(2 * unity), :dry(0), :treble_cut(8192), :bass_cut(8)]
  var machine = Machine(layout, 1, feeds + unheard + knobs)
  output = played(edit machine, List.filled(3000, i16(-32_768)))
  expect output[200..].all(sample => -24_576 <= sample <= -16_384)
}

test "a faint repeat is held down at up to 99.8% feedback, and a cut takes one more unit" {
  (feedback, corner, repeat): (Int, Corner?, Int) = each(
    (16_384, none, 50),
    (32_702, none, 96),
    (32_703, none, 99),
    (32_702, 8192, 95),
    (32_703, 8192, 98),
  )

  var machine = one_head_machine([:feedback(feedback), :treble_cut(corner)])
  expect played(edit machine, steady(6000, 100) + silence(22_000))[27_000] == repeat
}
