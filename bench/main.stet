// Times the machine on ten minutes of noise at 48 kHz, and times a wipe and two hard plans.
import random
import tapeecho { Cells, Knob, Layout, Machine, Movement, SpeedRange, full_speed, unity }

const sample_rate = 48_000
const seconds = 600

fn evenly_spaced(head_count: Size) -> Layout {
  Layout(4000 * (head_count + 1), List.filled_by(head_count, i => Cells(4000 * (i + 1))))
}

// The knobs never rest, so the motor and the faders are always at work.
fn time_blocks(head_count: Size, block_size: Size, knobs: [Knob] = []) {
  var machine = Machine(evenly_spaced(head_count), sample_rate / 4, knobs), rng = random.new(1)
  noise = List.filled_by(block_size, _ => i16(rng.below(65_536) - 32_768))
  var block = copy noise, checksum = 0
  start = Clock.monotonic()
  for _ in 0..seconds * sample_rate / block_size {
    block.copy_from(noise)
    machine.process(edit block, [
      Movement { at: 0, knob: :speed(full_speed / 2 + rng.below(full_speed / 2)) },
      Movement { at: 0, knob: :feedback(rng.below(2 * unity)) },
    ])

    checksum += block[0]
  }

  elapsed = (Clock.monotonic() - start).float_seconds()
  nanoseconds = (elapsed * 1e9 / F64(seconds * sample_rate)).to_fixed(1)
  Console.print(
    "{head_count} heads, blocks of {block_size}: {nanoseconds} ns a sample ({checksum})"
  )
}

// A wipe does the same work whatever is on the tape.
fn time_wipe(tape_seconds: Size) {
  var machine = Machine(Layout(tape_seconds * sample_rate, [4000]), 1)
  wipes = 60_000 / tape_seconds
  start = Clock.monotonic()
  for _ in 0..wipes { machine.turn(:wipe) }
  elapsed = (Clock.monotonic() - start).float_seconds()
  microseconds = (elapsed * 1e6 / F64(wipes)).to_fixed(1)
  Console.print("A wipe of {tape_seconds} s of tape: {microseconds} µs")
}

// The first head's beat is so far off that half a million speeds tie for the worst error. The other
// heads start at `first`, and play these beats.
fn time_plan(name: Str, first: Cells, spacing: Cells, beats: [Size]) {
  layout = Layout(1 << 32, [32] + List.filled_by(2047, i => Cells(first + spacing * i)))
  speeds = SpeedRange { slowest: full_speed * 32 / 33 + 1 }
  start = Clock.monotonic()
  plan = tapeecho.plan_rhythm(layout, [Size(first * 45 / 100)] + beats.sorted(), speeds)
  Console.print("A plan for {name}: {(Clock.monotonic() - start).ms()} ms ({plan.speed})")
}

fn main() {
  for (head_count, block_size) in [(1, 256), (4, 256), (16, 256), (4, 1), (4, 48_000)] {
    time_blocks(head_count, block_size)
  }

  Console.print("With both cuts on, and a feed for each head:")
  feeds = List.filled_by(4, head => Knob.feed(head, :level(unity / 2)))
  time_blocks(4, 256, feeds + [:bass_cut(128), :treble_cut(2048)])

  for tape_seconds in [1, 60] { time_wipe(tape_seconds) }

  var rng = random.new(1)
  minute = 60 * sample_rate
  crowded = List.filled_by(1500, _ => Size(minute + 10_000 + rng.below(70_000)))
  time_plan("a crowded rhythm", minute, 41, crowded)

  // Half of the echoes are late and half are early, so the total is nearly the same at every speed.
  for minutes in [1, 60] {
    first = minutes * minute
    balanced = List.filled_by(2046, i => Size(first / 10 * if i < 1023 { 8 } else { 12 }))
    time_plan("a balanced one on {minutes} min of tape", first, 1, balanced)
  }
}
