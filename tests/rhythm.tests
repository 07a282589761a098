// The speeds and heads that are chosen for rhythms.
import random
import tapeecho {
  Cells, Layout, Machine, Plan, RunningSpeed, SpeedRange, Tap, full_speed, knobs_for, plan_rhythm,
}
import ./machines { four_head_layout, played }
import ./signals { click, peak, peak_time }

test "a rhythm that the heads can play exactly is exact" {
  taps = [Tap { head: 2, delay: 18_000, error: 0 }, Tap { head: 3, delay: 24_000, error: 0 }]
  expect plan_rhythm(four_head_layout(), [18_000, 24_000])
    == Plan { speed: full_speed / 2, taps, worst_error: 0 }
}

test "a rhythm that the heads can't play exactly is early and late by the same amount" {
  plan = plan_rhythm(four_head_layout(), [15_000, 24_000])
  expect plan.taps.map(tap => (tap.head, tap.error)) == [(1, 600), (2, -600)]
  expect plan.worst_error == 600
}

test "a tie between plans goes to the heads that let the tape run fastest" {
  expect plan_rhythm(four_head_layout(), [12_000, 24_000]).taps.map(tap => tap.head) == [1, 3]
}

test "two beats at the same time get a head each" {
  plan = plan_rhythm(four_head_layout(), [21_000, 21_000])
  expect plan.taps.map(tap => (tap.head, tap.error)) == [(2, -3000), (3, 2999)]
}

test "a beat that's out of reach gets the nearest end of the machine's range" {
  expect plan_rhythm(four_head_layout(), [0]).taps == [Tap { head: 0, delay: 3000, error: 3000 }]
  expect plan_rhythm(four_head_layout(), [1 << 56]).worst_error == (1 << 56) - 96_000

  longest = Layout(1 << 32, [(1 << 32) - 32])
  expect plan_rhythm(longest, [1 << 56], SpeedRange { slowest: 1 }).worst_error == 32 * full_speed
}

test "a beat that's out of reach doesn't cost another its nearest head" {
  expect plan_rhythm(four_head_layout(), [24_000, 150_000]).taps.map(tap => (tap.head, tap.error))
    == [(0, 0), (3, -54_000)]
}

test "two beats that pull the speed in opposite ways don't cost a third its nearest head" {
  expect plan_rhythm(four_head_layout(), [3000, 39_000, 81_000]).taps
      .map(tap => (tap.head, tap.error))
    == [(0, 13_800), (1, -5400), (3, -13_800)]
}

test "a beat gives up its nearest head if the next needs it more" {
  layout = Layout(48_000, [3000, 6000, 9000, 12_000, 15_000])
  plan = plan_rhythm(layout, [0, 7600, 9000], SpeedRange { slowest: full_speed })
  expect plan.taps.map(tap => (tap.head, tap.error)) == [(0, 3000), (1, -1600), (2, 0)]
}

test "a beat isn't left late when a slightly faster tape would play it exactly" {
  plan = plan_rhythm(Layout(100_000, [240, 48_000]), [144, 48_100])
  expect plan.taps.map(tap => tap.error) == [97, 0] and 16_742_337 <= plan.speed <= 16_742_684
}

test "a beat isn't left even one sample late when a faster tape would play it exactly" {
  plan = plan_rhythm(four_head_layout(), [3000, 12_002])
  expect plan.taps.map(tap => (tap.head, tap.error)) == [(0, 1), (3, 0)]
  expect 16_774_421 <= plan.speed <= 16_775_818
}

test "a beat moves to another head when a better speed makes that one nearer" {
  layout = Layout(100_000, [240, 24_000, 24_030, 48_000, 60_000])
  plan = plan_rhythm(layout, [144, 24_080, 48_100, 60_125])
  expect plan.taps.map(tap => (tap.head, tap.error)) == [(0, 97), (2, 0), (3, 0), (4, 0)]
  expect plan.speed == 16_742_519
}

test "errors that add up to more than an Int holds are still planned" {
  layout = Layout(400, List.filled_by(200, i => Cells(32 + i)))
  plan = plan_rhythm(layout, List.filled(199, Size(1 << 56)))
  expect plan.taps.map(tap => tap.head) == List.filled_by(199, i => Size(i + 1))
}

test "a plan keeps to the caller's speeds, though others would be closer" {
  speeds = SpeedRange { slowest: full_speed / 4, fastest: full_speed / 2 }
  expect plan_rhythm(four_head_layout(), [4000], speeds).taps
    == [Tap { head: 0, delay: 6000, error: 2000 }]
  expect plan_rhythm(four_head_layout(), [60_000], speeds).taps
    == [Tap { head: 3, delay: 48_000, error: -12_000 }]
}

test "a beat that every head can play goes to the furthest that the speeds allow" {
  head = each(0..4)
  speeds = SpeedRange { fastest: full_speed * (head + 1) / 8 + each(0, full_speed / 9) }
  expect plan_rhythm(four_head_layout(), [24_000], speeds).taps
    == [Tap { head, delay: 24_000, error: 0 }]
}

test "a rhythm that can't be planned is refused" {
  expect plan_rhythm(four_head_layout(), []) fails :no_beats
  expect plan_rhythm(four_head_layout(), [1, 2, 3, 4, 5]) fails :more_beats_than_heads
  expect plan_rhythm(four_head_layout(), [2, 1]) fails :beats_out_of_order
}

fn rising(edit rng: random.Rng, count: Int, least_gap: Int, spread: Int) -> List<Cells> {
  var total = 0
  List.filled_by(count, _ => {
    total += least_gap + rng.below(spread)
    Cells(total)
  })
}

// Tries every way of giving the beats different heads, even out of order.
fn least_error(delays: [Int], beats: [Size]) -> Int {
  beat = beats.first() else return 0
  var best = Int.max_value()
  for i, delay in delays {
    others = delays[..i] + delays[i + 1..]
    best = min(best, max((delay - beat).abs(), least_error(others, beats[1..])))
  }

  best
}

// At a crawl, a hundred speeds cover a wide range of delays, so all of them can be tried.
test "no speed and no choice of heads is closer than the plan" (seed: u32) {
  var rng = random.new(seed)
  layout = Layout(1000, rising(edit rng, 4, 32, 100))
  beats = rising(edit rng, 1 + rng.below(4), 0, 60_000_000).map(beat => Size(beat))
  plan = plan_rhythm(layout, beats, SpeedRange { slowest: 20, fastest: 120 })

  var best = Int.max_value()
  for speed in 20..=120 {
    delays = layout.heads.map(distance => (distance * full_speed + speed - 1) / speed)
    best = min(best, least_error(delays, beats))
  }

  expect plan.worst_error == best and plan.taps.map(tap => tap.error.abs()).max() == best
}

// The first head is so near that its delay is the same at many speeds, which tie if its beat is the
// worst. The other heads' delays change over those, from hardly at all to many samples a step.
test "no speed gives a plan's heads the same worst error and less in total" (seed: u32) {
  var rng = random.new(seed)
  spread = 1 << (8 + rng.below(20))
  layout = Layout(1 << 32, [32 + rng.below(100)] + rising(edit rng, 8, spread, spread))
  slowest = full_speed / 8 + rng.below(full_speed * 3 / 4)
  off_by = 1 + (spread >> rng.below(16))
  var beats: List<Size> = [layout.heads[0] * full_speed / slowest + 2 * off_by]
  for distance in layout.heads[1..] {
    if rng.below(4) > 0 {
      beats.push(distance * full_speed / (slowest + 500) + rng.below(off_by) - off_by / 2)
    }
  }

  beats.sort()
  plan = plan_rhythm(layout, beats, SpeedRange { slowest, fastest: slowest + 1000 })
  planned = (Int(plan.worst_error), plan.taps.sum(tap => tap.error.abs()))
  for speed in slowest..=slowest + 1000 {
    errors = List.filled_by(beats.size, i => {
      ((layout.heads[plan.taps[i].head] * full_speed + speed - 1) / speed - beats[i]).abs()
    })

    expect (errors.max() else 0, errors.sum()) >= planned
  }
}

// The first beat is so far off that half a million speeds tie. The rest crowd the first heads until
// the tape is faster, and each small step makes other heads nearer. A planner that took those
// steps one at a time, or tried every speed, would run out of time.
test "a dense rhythm on the most heads is planned quickly" {
  set_time_limit(20s)
  var rng = random.new(1)
  first = 1 << 25
  layout = Layout(1 << 32, [32] + List.filled_by(2047, i => Cells(first + 513 * i)))
  crowd = List.filled_by(1100, _ => Size(first + 100_000 + rng.below(840_000)))
  beats = [Size(first * 45 / 100)] + crowd.sorted()
  plan = plan_rhythm(layout, beats, SpeedRange { slowest: full_speed * 32 / 33 + 1 })
  expect plan.worst_error == beats[0] - 33
}

test "no beat passes over a nearer head that's left unused" (seed: u32, speed: RunningSpeed) {
  var rng = random.new(seed)
  layout = Layout(1100, rising(edit rng, 8, 32, 100))
  delays = layout.heads.map(distance => (distance * full_speed + speed - 1) / speed)
  spread = delays[7] / (1 + rng.below(4))
  var beats = List.filled_by(1 + rng.below(8), _ => Size(rng.below(2 * spread)))
  beats.sort()

  plan = plan_rhythm(layout, beats, SpeedRange { slowest: speed, fastest: speed })
  for head, delay in delays {
    if plan.taps.any(tap => tap.head == head) { continue }
    for i, tap in plan.taps { expect tap.error.abs() <= (delay - beats[i]).abs() }
  }
}

test "a plan's delay is heard within a sample, down to a 64th of full speed" {
  layout = Layout(200, [100])
  beat = each(799, 3333, 6399)
  plan = plan_rhythm(layout, [beat], SpeedRange { slowest: full_speed / 64 })
  var machine = Machine(layout, 1000, knobs_for(layout, plan) + [:dry(0)])
  expect plan.worst_error == 0 and (peak_time(played(edit machine, click(7000))) - beat).abs() <= 1
}

test "the machine plays a plan with the errors that the plan states" (seed: u32) {
  var rng = random.new(seed)
  layout = Layout(700, rising(edit rng, 4, 70, 60))
  beats = rising(edit rng, 1 + rng.below(4), 0, 400).map(beat => Size(beat))
  plan = plan_rhythm(layout, beats, SpeedRange { slowest: full_speed / 3 })
  var machine = Machine(layout, 1000, knobs_for(layout, plan) + [:dry(0)])
  var output = played(edit machine, click(1700))

  ringing = 33 * full_speed / plan.speed
  for i, tap in plan.taps {
    time = beats[i] + tap.error
    edit echo = output[time - ringing..time + ringing]
    expect ringing - 1 <= peak_time(echo) <= ringing
    echo.fill(0)
  }

  expect peak(output) == 0
}
