// However many heads share the sound or the feedback, it's as loud as the knobs say.
import random
import tapeecho { Cells, Gain, Knob, Layout, Level, Machine, Sample, unity }
import ./machines { played }
import ./signals { peak, silence, tone }

test "many quiet heads in phase add up to the whole tone" {
  set_time_limit(120s)
  (count, height) = each((64, 50), (256, 200), (2048, 8000))
  layout = Layout(48 * count + 3000, List.filled_by(count, i => Cells(960 + 48 * i)))
  var machine = Machine(layout, 1, List.filled_by(count, head => Knob.head(head, 0)) + [:dry(0)])

  // A head that's off takes no time, so they're turned up once the tone is under nearly all.
  _ = played(edit machine, tone(48 * count, 48, height))
  for head in 0..count { machine.turn(:head(head, unity / count)) }
  output = played(edit machine, tone(2000, 48, height))
  expect (peak(output[1476..1524]) - height).abs() <= 5
}

// The first repeat of a steady level, from heads that are side by side and have these feeds. Only
// the first head is heard.
fn first_repeat(nearest: Cells, feeds: [Level], feedback: Gain, level: Sample) -> Int {
  layout = Layout(nearest * 10 / 3, List.filled_by(feeds.size, i => Cells(nearest + i)))
  var knobs: List<Knob> = [:dry(0), :feedback(feedback)]
  for head, feed in feeds {
    knobs += [:feed(head, :level(feed)), :head(head, if head == 0 { unity } else { 0 })]
  }

  var machine = Machine(layout, 1, knobs)
  _ = played(edit machine, List.filled(nearest * 5 / 6, level))
  _ = played(edit machine, silence(nearest * 7 / 4))
  played(edit machine, silence(1))[0]
}

test "many low feeds add up to the whole repeat" {
  set_time_limit(120s)
  expect (first_repeat(6000, List.filled(2048, Level(16)), unity / 2, 2000) - 1000).abs() <= 5
}

test "the feedback knob acts on 2,048 heads as it does on four" {
  set_time_limit(120s)
  (feedback, repeat) = each((1638, 400), (32_440, 7920), (34_734, 8480))
  feeds = List.filled(each(4, 2048), Level(unity))
  expect (first_repeat(6000, feeds, feedback, 8000) - repeat).abs() <= 5
}

type HeadCount = Int where 1 <= it <= 64

// Nothing clips, even with the heads at four times unity or the feedback at its top.
type CleanLevel = i16 where -8000 <= it <= 8000

fn any_levels(seed: u32, count: HeadCount, most: Level) -> List<Level> {
  var rng = random.new(seed)
  List.filled_by(count, _ => Level(rng.below(most + 1)))
}

test "an echo is as loud as any heads' levels say" (
  seed: u32,
  count: HeadCount,
  level: CleanLevel,
) {
  levels = any_levels(seed, count, min(4 * unity / count, unity))
  layout = Layout(200, List.filled_by(count, i => Cells(32 + i)))
  knobs = List.filled_by(count, head => Knob.head(head, levels[head]))
  var machine = Machine(layout, 1, knobs + [:dry(0)])
  echo = played(edit machine, List.filled(150, i16(level)))[149]
  expect (echo - level * levels.sum() / unity).abs() <= 1
}

test "a repeat is as loud as any feeds and feedback say" (seed: u32, level: CleanLevel) {
  var rng = random.new(Int(seed) + 1)
  feeds = any_levels(seed, 1 + rng.below(64), unity >> rng.below(8))
  feedback = rng.below(2 * unity + 1)
  exact = level * feeds.sum() * feedback / (max(feeds.sum(), unity) * unity)
  expect (first_repeat(240, feeds, feedback, level) - exact).abs() <= 4
}
