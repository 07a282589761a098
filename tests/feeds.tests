// Each head's feed, which says how much of it repeats.
import tapeecho { Knob, Layout, Machine, Movement, Sample, unity }
import ./machines { four_head_machine, played }
import ./signals { burst, expect_echoes, silence }

test "a head can be heard without repeating" {
  var machine = four_head_machine([2, 3], [:feedback(unity / 2), :feed(2, :level(0))])
  expect_echoes(played(edit machine, burst(40_000)), [
    (9000, 8000),
    (12_000, 8000),
    (21_000, 4000),
    (24_000, 4000),
    (33_000, 2000),
    (36_000, 2000),
  ])
}

test "a feed can be turned back to following" {
  var machine = four_head_machine([2, 3], [:feedback(unity / 2), :feed(2, :level(0))])
  var untouched = four_head_machine([2, 3], [:feedback(unity / 2)])
  audio = played(edit machine, burst(26_000), [Movement { at: 1000, knob: :feed(2, :follow) }])
  expect audio == played(edit untouched, burst(26_000))
  expect_echoes(audio, [
    (9000, 8000),
    (12_000, 8000),
    (18_000, 2000),
    (21_000, 4000),
    (24_000, 2000),
  ])
}

test "a head can repeat without being heard" {
  var machine =
    four_head_machine([0], [:feedback(unity / 2), :feed(0, :level(0)), :feed(3, :level(unity))])

  expect_echoes(played(edit machine, burst(30_000)), [(3000, 8000), (15_000, 4000), (27_000, 2000)])
}

test "feeds that add up to more than unity share the feedback" {
  var machine = four_head_machine([0], [:feedback(unity), :feed(3, :level(unity))])
  expect_echoes(played(edit machine, burst(17_000)), [
    (3000, 8000),
    (6000, 4000),
    (9000, 2000),
    (12_000, 1000),
    (15_000, 4500),
  ])
}

test "a feed for a head that isn't there is refused, and nothing changes" {
  missing = Knob.feed(4, each(:follow, :level(unity)))
  expect four_head_machine([0], [missing]) fails :no_such_head(4)

  var machine = four_head_machine([0], [:feedback(unity), :feed(3, :level(unity))])
  var untouched = copy machine, block = burst(17_000)
  expect machine.turn(missing) fails :no_such_head(4)
  movements = [Movement { at: 0, knob: :feed(3, :follow) }, Movement { at: 9, knob: missing }]
  expect machine.process(edit block, movements) fails :no_such_head(4)
  expect block == burst(17_000)
  expect played(edit machine, block) == played(edit untouched, block)
}

// Returns head 1's feed in 512ths, for each of 1,000 samples. It plays a steady 512 all the while,
// and head 0 is there to hear what it feeds back.
fn feed_over_time(knobs: [Knob], movements: [Movement]) -> List<Sample> {
  listening: List<Knob> = [:dry(0), :feedback(unity), :feed(0, :level(0)), :head(1, 0)]
  var machine = Machine(Layout(9000, [1500, 3000]), 1, listening + knobs)
  _ = played(edit machine, List.filled(1400, i16(512)) + silence(1700))
  copy played(edit machine, silence(2500), movements)[1500..]
}

// The tape rounds a ramp's corners a little.
fn expect_line(feeds: [Sample], line: fn(Int) -> Int) {
  for time in 32..feeds.size { expect (feeds[time] - line(time + 1)).abs() <= 1 }
}

test "a feed glides from where it is, and back to following" {
  feeds = feed_over_time(
    [],
    [
      Movement { at: 0, knob: :feed(1, :level(unity)) },
      Movement { at: 300, knob: :feed(1, :follow) },
    ],
  )

  expect_line(feeds, time => max(min(time, 600 - time), 0))
}

test "a feed catches up with a level that never rests" {
  var movements: List<Movement> = [Movement { at: 0, knob: :feed(1, :follow) }]
  for at in 0..1000 by 100 {
    movements.push(Movement { at, knob: :head(1, if at % 200 == 0 { unity } else { 0 }) })
  }

  feeds = feed_over_time([:feed(1, :level(unity))], movements)
  expect_line(feeds, time => max(512 - time, min(time % 200, 200 - time % 200)))
}

test "a plan's knobs leave the feeds as they're set" {
  var machine =
    four_head_machine([0], [:feedback(unity / 2), :feed(2, :level(0)), :feed(3, :level(unity))])
  plan = tapeecho.plan_rhythm(machine.layout, [9000])
  for knob in tapeecho.knobs_for(machine.layout, plan) { machine.turn(knob) }
  expect_echoes(played(edit machine, burst(30_000)), [(9000, 8000), (21_000, 4000)])
}
