// How repeats end. They fade to exact silence at up to 99.8% feedback, whatever the heads, feeds
// and cuts, and level off above unity. mechanism/repeats.stet says why they fade.
import random
import tapeecho { Cells, Corner, Knob, Layout, Machine, full_speed, unity }
import ./machines { four_head_layout, one_head_machine, played }
import ./performance { any_corner }
import ./signals { burst, peak, silence, steady, tone }

// This is 99.8% of unity.
const most_feedback = 32_702

// Plays silence until the tape has been silent for a long while, and fails if it never is.
fn expect_to_fade(edit machine: Machine, within: Size) {
  for _ in 0..within / 4000 {
    if peak(played(edit machine, silence(4000))) == 0 {
      expect peak(played(edit machine, silence(8000))) == 0
      return
    }
  }

  expect peak(played(edit machine, silence(4000))) == 0
}

test "at 95% feedback, the repeats fade to exact silence on one head or several" {
  heads: List<Cells> = [32, 41, 67]
  speed = full_speed * each(37, 100) / 100
  var machine =
    Machine(Layout(100, heads[..each(1, 3)]), 1, [:speed(speed), :feedback(unity * 95 / 100)])

  _ = played(edit machine, tone(2000, 150, 32_767))
  expect peak(played(edit machine, silence(24_000))[23_000..]) == 0
}

// The tape passes this pitch, of about 0.3 cycles a cell, most strongly.
test "a loud repeat fades to silence at 99.8% feedback" {
  var machine = Machine(Layout(100, [40]), 1, [:feedback(most_feedback)])
  fast_tone = tone(120, 10, 16_000)
  _ = played(edit machine, List.filled_by(40, t => fast_tone[3 * t]))
  expect peak(played(edit machine, silence(240_000))[239_000..]) == 0
}

test "repeats fade however a sluggish motor is shaken" {
  (slow, hold) = (full_speed / each(4, 1000), each(1, 8, 40, 160, 640))
  var machine = Machine(Layout(100, [40]), 128, [:feedback(unity * 95 / 100)])
  _ = played(edit machine, tone(400, 7, 16_000))
  for turn in 0..24_000 / hold {
    machine.turn(:speed(if turn % 2 == 0 { slow } else { full_speed }))
    _ = played(edit machine, silence(hold))
  }

  machine.turn(:speed(full_speed))
  expect peak(played(edit machine, silence(500))) == 0
}

test "a burst fades to exact silence with the cuts at the ends of their range" {
  set_time_limit(120s)
  cuts: List<Knob> = each(
    [:bass_cut(8), :treble_cut(8192)],
    [:bass_cut(8)],
    [:bass_cut(8192)],
    [:treble_cut(8)],
    [:treble_cut(8192)],
  )

  var machine = Machine(Layout(100, [40]), 1, cuts + [:dry(0), :feedback(most_feedback)])
  expect peak(played(edit machine, burst(480_000))[432_000..]) == 0
}

// A treble cut passes an offset, and the lowest makes each of its trips 17 times as long.
test "a tape that's full to the amplifier's ceiling fades to silence through a cut" {
  set_time_limit(120s)
  cut = each(Knob.treble_cut(8), Knob.treble_cut(8192), Knob.bass_cut(8))
  var machine = Machine(Layout(100, [40]), 1, [:feedback(most_feedback), cut])
  _ = played(edit machine, List.filled(2000, i16(-32_768)))
  expect_to_fade(edit machine, within: 2_000_000)
}

test "a faint repeat is held down at up to 99.8% feedback, and a cut takes one more unit" {
  (feedback, corner, repeat): (Int, Corner?, Int) = each(
    (16_384, none, 50),
    (32_702, none, 96),
    (32_703, none, 99),
    (32_702, 8192, 95),
    (32_703, 8192, 98),
  )

  var machine = one_head_machine([:feedback(feedback), :treble_cut(corner)])
  expect played(edit machine, steady(6000, 100) + silence(22_000))[27_000] == repeat
}

// Rounding is what could keep a repeat alive, so the noise is quiet, and has an offset.
test "a faint noise fades with any feeds and cuts, at any steady speed" (seed: u32) {
  set_time_limit(120s)
  var rng = random.new(seed)
  speed = if rng.below(3) == 0 {
    full_speed
  } else {
    full_speed / 64 + rng.below(full_speed * 63 / 64)
  }

  knobs: List<Knob> = [
    :speed(speed),
    :feedback(most_feedback),
    :bass_cut(any_corner(edit rng, :by_octave)),
    :treble_cut(any_corner(edit rng, :by_octave)),
    :feed(0, :level(rng.below(2) * rng.below(unity))),
    :feed(1, :level(unity)),
  ]

  var machine = Machine(Layout(100, [32, 41]), 1, knobs)
  offset = rng.below(21)
  _ = played(edit machine, List.filled_by(500, _ => i16(rng.below(21) - offset)))
  expect_to_fade(edit machine, within: 400_000)
}

// At these speeds, the tape rounds some offsets up by a part of a step, and with several heads the
// feedback rounds off less than that.
test "a cut doesn't let rounding keep an offset going" {
  (heads, speed, offset): (List<Cells>, Int, i16) = each(
    ([39, 51, 53, 55], full_speed * 3 / 4, 2),
    ([36, 41, 51, 58], full_speed * 3 / 8, 3),
    ([40, 53, 56, 71, 88, 108, 119, 126], full_speed * 3 / 4, -7),
  )

  cut = each(Knob.treble_cut(8), Knob.treble_cut(8192), Knob.bass_cut(8))
  var machine = Machine(Layout(300, heads), 1, [:speed(speed), :feedback(most_feedback), cut])
  _ = played(edit machine, List.filled(4000, offset))
  expect_to_fade(edit machine, within: 200_000)
}

test "with both cuts off, a second of 12 kHz doesn't whistle on for five minutes" {
  set_time_limit(120s)
  knobs: List<Knob> = [:dry(0), :speed(full_speed * 3 / 4), :feedback(each(unity * 9 / 10, 32_440))]
  var machine = Machine(four_head_layout(), 1, knobs)
  _ = played(edit machine, silence(1) + tone(48_000, 4, 8000))

  // A second is three times as long as the longest trip.
  for _ in 1..300 {
    if peak(played(edit machine, silence(48_000))) == 0 { break }
  }

  expect peak(played(edit machine, silence(96_000))) == 0
}

test "with both cuts off, no tone or offset stays on heads that are close together" {
  set_time_limit(120s)
  (layout, speed, audio) = each(
    (Layout(200, [44, 48, 52, 56]), full_speed / 2, tone(480, 8, 8000)),
    (
      Layout(400, List.filled_by(64, i => Cells(40 + 2 * i))),
      full_speed * 3 / 4,
      List.filled(400, i16(8000)),
    ),
    (Layout(300, [39, 51, 53, 55]), full_speed * 3 / 4, List.filled(4000, i16(2))),
  )

  var machine = Machine(layout, 1, [:dry(0), :speed(speed), :feedback(most_feedback)])
  _ = played(edit machine, audio)
  expect_to_fade(edit machine, within: 29 * 48_000)
}

// A sound that's in step at every head is rounded the same way on every trip, which is what lets
// rounding keep it going.
test "any faint sound that fits the heads' spacing fades" (seed: u32) {
  set_time_limit(120s)
  var rng = random.new(seed)

  // One cycle takes this many samples, and this many cells.
  samples = 1 + rng.below(8)
  cells = 1 + rng.below(samples)
  cycle = List.filled_by(samples, _ => i16(rng.below(121) - 60))
  (nearest, spacing) = (32 / cells + 1 + rng.below(4), 1 + rng.below(4))
  heads = List.filled_by(1 + rng.below(8), i => Cells(cells * (nearest + i * spacing)))
  knobs: List<Knob> = [:speed(full_speed * cells / samples), :feedback(most_feedback)]
  var machine = Machine(Layout(400, heads), 1, knobs)
  _ = played(edit machine, List.filled_by(3000, t => cycle[t % samples]))
  expect_to_fade(edit machine, within: 200_000)
}

test "a faint sound fades even if rounding adds more than a whole unit to it" {
  layout = Layout(200, [39, 51, 63, 75, 81, 93, 105])
  var machine = Machine(layout, 1, [:speed(full_speed * 3 / 4), :feedback(most_feedback)])
  cycle: [i16; 4] = [56, -14, -56, 14]
  _ = played(edit machine, List.filled_by(600, t => cycle[t % 4]))
  expect_to_fade(edit machine, within: 200_000)
}

test "runaway feedback levels off at the amplifier's ceiling" {
  var machine = Machine(Layout(100, [50]), 1, [:feedback(2 * unity)])
  sign = each(-1, 1)
  _ = played(edit machine, List.filled(100, i16(sign * 100)))
  expect played(edit machine, silence(2000))[1500..].all(sample => sample == sign * 24_576)
}
