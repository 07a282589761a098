// Blocks of any size, and the knob movements inside them.
import tapeecho { Layout, Machine, Movement, Sample, full_speed, unity }
import ./machines { played, played_in_blocks, played_on_copy }
import ./performance { Nearest, Performance }
import ./signals { tone }

fn new_machine(nearest: Nearest) -> Machine {
  Machine(Layout(nearest + 118, [nearest, nearest + 25, nearest + 86]), 20, [:feedback(unity)])
}

fn expect_same_in_blocks(nearest: Nearest, performance: Performance, sizes: [Int]) {
  Performance { audio, movements } = performance
  var machine = new_machine(nearest)
  expect played_in_blocks(edit machine, audio, movements, sizes)
    == played_on_copy(new_machine(nearest), audio, movements)
}

test "uneven and empty blocks give the same samples as one block" (
  seed: u32,
  sizes: List<u8>,
  nearest: Nearest,
) {
  performance = Performance(seed, 500)
  expect_same_in_blocks(nearest, performance, sizes.map(size => Int(size)))
}

test "a host's regular blocks give the same samples as one block" {
  performance = Performance(7, 3000)
  nearest = each(32, 50, 95)
  size = each(1, 2, 31, 64, 441, 1024)
  expect_same_in_blocks(nearest, performance, List.filled(3000 / size, size))
}

test "block sizes change no sample while the feeds and cuts are turned" {
  seed = u32(each(1..=3))
  performance = Performance(seed, 3000).shaped(seed)
  nearest = each(32, 95)
  size = each(1, 31, 441)
  expect_same_in_blocks(nearest, performance, List.filled(3000 / size, size))
}

test "block sizes change no sample when the tape is wiped" (
  seed: u32,
  sizes: List<u8>,
  nearest: Nearest,
) {
  performance = Performance(seed, 500).shaped(seed).with_wipes(seed)
  expect_same_in_blocks(nearest, performance, sizes.map(size => Int(size)))
}

test "a movement is the same as turning the knob just before its sample" (
  seed: u32,
  nearest: Nearest,
) {
  performance = Performance(seed, 300)
  var machine = new_machine(nearest), output = List<Sample>()
  for at, sample in performance.audio {
    for movement in performance.movements {
      if movement.at == at { machine.turn(movement.knob) }
    }

    output.append(played(edit machine, [sample]))
  }

  expect output == played_on_copy(new_machine(nearest), performance.audio, performance.movements)
}

test "a bad movement is refused before anything has changed" {
  var machine = new_machine(32), block = tone(100, 9)
  first = Movement { at: 50, knob: :speed(full_speed / 2) }
  expect machine.process(edit block, [first, Movement { ..first, at: 49 }]) fails :out_of_order(1)
  expect machine.process(edit block, [first, Movement { ..first, at: 100 }]) fails :outside_block(1)
  expect machine.process(edit block, [Movement { at: 99, knob: :head(3, 0) }]) fails :no_such_head(
    3
  )

  var untouched = new_machine(32)
  expect played(edit machine, block) == played(edit untouched, tone(100, 9))
}
