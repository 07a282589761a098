// Times the machine on ten minutes of noise at 48 kHz, and times a wipe.
import random
import tapeecho { Cells, Knob, Layout, Machine, Movement, full_speed, unity }

const sample_rate = 48_000
const seconds = 600

fn evenly_spaced(head_count: Size) -> Layout {
  Layout(4000 * (head_count + 1), List.filled_by(head_count, i => Cells(4000 * (i + 1))))
}

// The knobs never rest, so the motor and the faders are always at work.
fn time_blocks(head_count: Size, block_size: Size, knobs: [Knob] = []) {
  var machine = Machine(evenly_spaced(head_count), sample_rate / 4, knobs), rng = random.new(1)
  noise = List.filled_by(block_size, _ => i16(rng.below(65_536) - 32_768))
  var block = copy noise, checksum = 0
  start = Clock.monotonic()
  for _ in 0..seconds * sample_rate / block_size {
    block.copy_from(noise)
    machine.process(edit block, [
      Movement { at: 0, knob: :speed(full_speed / 2 + rng.below(full_speed / 2)) },
      Movement { at: 0, knob: :feedback(rng.below(2 * unity)) },
    ])

    checksum += block[0]
  }

  elapsed = (Clock.monotonic() - start).float_seconds()
  nanoseconds = (elapsed * 1e9 / F64(seconds * sample_rate)).to_fixed(1)
  Console.print(
    "{head_count} heads, blocks of {block_size}: {nanoseconds} ns a sample ({checksum})"
  )
}

// A wipe does the same work whatever is on the tape.
fn time_wipe(tape_seconds: Size) {
  var machine = Machine(Layout(tape_seconds * sample_rate, [4000]), 1)
  wipes = 60_000 / tape_seconds
  start = Clock.monotonic()
  for _ in 0..wipes { machine.turn(:wipe) }
  elapsed = (Clock.monotonic() - start).float_seconds()
  microseconds = (elapsed * 1e6 / F64(wipes)).to_fixed(1)
  Console.print("A wipe of {tape_seconds} s of tape: {microseconds} µs")
}

fn main() {
  for (head_count, block_size) in [(1, 256), (4, 256), (16, 256), (4, 1), (4, 48_000)] {
    time_blocks(head_count, block_size)
  }

  Console.print("With both cuts on, and a feed for each head:")
  feeds = List.filled_by(4, head => Knob.feed(head, :level(unity / 2)))
  time_blocks(4, 256, feeds + [:bass_cut(128), :treble_cut(2048)])

  for tape_seconds in [1, 60] { time_wipe(tape_seconds) }
}
