// Machines that many tests use, and ways to play them.
import tapeecho {
  Inertia, Knob, Layout, Machine, Movement, Sample, Speed, Splice, WornPatch, unity,
}
import ./performance { Nearest }

// A second of flawless tape at 48 kHz.
pub fn four_head_layout() -> Layout { Layout(48_000, [3000, 6000, 9000, 12_000]) }

// That tape with no dry signal, and just these of its heads heard.
pub fn four_head_machine(heard: [Size], knobs: [Knob]) -> Machine {
  levels = List.filled_by(4, head => Knob.head(head, if heard.has(head) { unity } else { 0 }))
  Machine(four_head_layout(), 1, levels + [:dry(0)] + knobs)
}

// A second of flawless tape at 48 kHz, with no dry signal, and a head a quarter of a second along.
pub fn one_head_machine(knobs: [Knob]) -> Machine {
  Machine(Layout(48_000, [12_000]), 1, [:dry(0)] + knobs)
}

// A small loop with three heads and a worn patch. Given a thump, it has a splice too, which lies
// across the start of the loop.
pub fn flawed_layout(nearest: Nearest, thump: Sample?) -> Layout {
  splice = thump.map(height => Splice { center: 3, reach: 8, thump: height })
  worn = [WornPatch { center: 90, reach: 20, loss: 20_000 }]
  Layout(nearest + 69, [nearest, nearest + 15, nearest + 37], splice, worn)
}

pub fn echo_only(layout: Layout, inertia: Inertia, speed: Speed) -> Machine {
  Machine(layout, inertia, [:speed(speed), :dry(0)])
}

// Plays the audio as one block, and returns the output.
pub fn played(
  edit machine: Machine,
  take audio: List<Sample>,
  movements: [Movement] = [],
) -> List<Sample> {
  machine.process(edit audio, movements)
  audio
}

// Does the same on a copy, so that several takes can start from one machine.
pub fn played_on_copy(
  take machine: Machine,
  audio: [Sample],
  movements: [Movement] = [],
) -> List<Sample> {
  played(edit machine, audio, movements)
}

// Plays blocks of these sizes, and then the rest as one block. The movements are timed from the
// start of the audio.
pub fn played_in_blocks(
  edit machine: Machine,
  take audio: List<Sample>,
  movements: [Movement],
  sizes: [Int],
) -> List<Sample> {
  var start = 0
  for size in sizes + [audio.size] {
    end = min(start + size, audio.size)
    inside = movements
      .filter(movement => start <= movement.at < end)
      .map(movement => Movement { ..movement, at: movement.at - start })

    machine.process(edit audio[start..end], inside)
    start = end
  }

  audio
}
