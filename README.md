# tapeecho
A tape echo for Stet programs, with a moving loop of tape, several playback heads and a sluggish motor. Sound is stored by where it is on the tape, so a change of speed bends everything that's already recorded, and the splice, the worn patches and the repeats all move with it. Audio is 16-bit mono at any sample rate, and is processed in fixed point.

Add it to your project with `stet add DIR studio/tapeecho`, where DIR is this folder.

```stet
import studio/tapeecho { Layout, Machine, Movement, Splice, full_speed, unity }

fn main() {
  // At full speed, one cell of tape passes in each sample.
  layout = Layout(48_000, [3000, 6000, 9000, 12_000], Splice { center: 30_000, reach: 100 })

  // Ask for echoes 15,000 and 24,000 samples after each sound.
  plan = tapeecho.plan_rhythm(layout, [15_000, 24_000])
  for tap in plan.taps { Console.print("head {tap.head} at {tap.delay}, off by {tap.error}") }

  knobs = tapeecho.knobs_for(layout, plan) + [:feedback(unity / 2)]
  var machine = Machine(layout, inertia: 12_000, knobs: knobs)

  // In your audio callback, each block is replaced by its output.
  var block = [i16(0); 256]
  machine.process(edit block, [Movement { at: 100, knob: :speed(full_speed) }])
}
```
```text
head 1 at 15600, off by 600
head 2 at 23400, off by -600
```

To hear it, `stet build demo/main.stet -o tmp/demo && tmp/demo` writes a tune with bends, a runaway and a tape stop to echo.wav.

| Call | What it does |
|-|-|
| `Layout(length, heads, splice, worn)` | Describes the loop, in cells. The splice and the `WornPatch`es are optional. Heads go in order, 32 cells clear of the record head, and there can be 2,048. |
| `Machine(layout, inertia, knobs)` | Allocates a blank tape, at 6 bytes a cell. The motor takes `inertia` samples to make 63% of a change. |
| `machine.process(edit block, movements)` | Processes a block of any size, and turns knobs at exact samples inside it. |
| `machine.turn(knob)` | Turns `:speed`, `:head`, `:feedback`, `:sound_on_sound`, `:send`, `:dry` or `:echo` between blocks. tapeecho.stet describes each. |
| `machine.speed()` | Returns the tape's real speed. |
| `plan_rhythm(layout, beats, speeds)` | Chooses a speed and a head for each beat, and states the errors. It uses an eighth of full speed and up, unless you give a `SpeedRange`. It allocates. |
| `knobs_for(layout, plan)` | Returns the knobs that play a plan. It allocates. |

With four heads and the knobs always moving, a sample takes 40 to 70 ns on a shared x86-64 core, or about 0.3% of it at 48 kHz. bench/main.stet measures that.

## What's proved
- `process` and `turn` never allocate or free, and `process` always ends. It refuses movements exactly when one is out of order, outside the block or for a missing head, and then changes nothing.
- A plan has the smallest worst error, in whole samples, of any allowed speed and any choice of heads taken in order. Each delay and error that it states is that of the first sample by which the tape has reached the head. Every rhythm that's in order, and has from one beat to as many as there are heads, gets a plan, without a panic.
- In each sample the tape moves by exactly its speed, even where the loop comes around.
- Each step of the motor brings it closer to the knob until it's there, and never past it. That the motor is what drives the tape is only tested.
- The record amplifier is clean up to half of full scale, and never puts out more than three quarters.

## What's only tested
- Block sizes never change an output sample.
- The output is exactly that of a slow, plain model, for loud noise with every knob moving.
- An echo peaks within a sample of its tape reaching the head, at a steady or a changing speed, and so a machine plays a plan with the errors that it states.
- Pitch bends with speed, and the splice, the patches and the repeats stay on their stretch of tape.
- Resampling errors are 55 dB down on tones of up to 0.2 cycles a cell, and aliasing is 60 dB down.
- Repeats fade to exact silence at 95% feedback, and a runaway levels off.
- No audio or knob movement makes the machine panic or wrap. Indexes and sums that aren't proved are checked at run time, apart from a playback head's sum, whose bound is tested for every row of the kernel.
