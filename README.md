# tapeecho
This package is a tape echo for Stet programs. It has a moving loop of tape, a record head, several playback heads and a sluggish motor. Sound is stored by where it is on the tape, so a change of speed bends everything that's already recorded. The tape's splice, its worn patches and the repeats all move with it.

Audio is 16-bit mono at any sample rate, and time is counted in samples. There are three more measures to know:
- A **cell** is a length of tape. The loop's length, and each head's distance from the record head, are given in cells.
- **`full_speed`** is the fastest that the tape runs, which is one cell in each sample. So a head at 12,000 cells echoes after 12,000 samples at `full_speed`, and after 24,000 at `full_speed / 2`.
- **`unity`** is the level that leaves a sound as loud as it was, so `unity / 2` halves it.

## A first echo
Add the package to your project with `stet add DIR studio/tapeecho`, where DIR is this folder. Then put this in src/main.stet, and run it with `stet run src/main.stet`.

```stet
import studio/tapeecho { Layout, Machine, unity }

fn main() {
  // At 48 kHz, this is a second of tape, with one head a quarter of a second along.
  layout = Layout(48_000, [12_000])

  // The inertia is how many samples the motor takes to make 63% of a change in speed. The feedback
  // records half of each echo again, so that it repeats.
  var machine = Machine(layout, inertia: 12_000, knobs: [:feedback(unity / 2)])

  // Play a short beep with a height of 8,000, and then silence. The output replaces the input.
  var audio = List.filled(54_000, i16(0))
  cycle: [i16; 8] = [0, 5657, 8000, 5657, 0, -5657, -8000, -5657]
  for t in 0..480 { audio[t] = cycle[t % 8] }
  machine.process(edit audio)

  for at in 0..audio.size by 6000 {
    height = audio[at + 200..at + 280].max() else 0
    if height > 0 { Console.print("sample {at}: height {height}") }
  }
}
```
```text
sample 0: height 8000
sample 12000: height 7998
sample 24000: height 3999
sample 36000: height 1999
sample 48000: height 999
```
The first line is the dry signal, which is the beep itself, and the rest are its echoes. In an audio callback, call `process` on each block as it comes. The size of the blocks makes no difference to the sound.

To hear the machine, run `stet build demo/main.stet -o tmp/demo && tmp/demo` in this folder. It writes a tune with bends, a runaway and a tape stop to echo.wav.

## The calls
| Call | What it does |
|-|-|
| `Layout(length, heads, splice, worn)` | Describes the loop, in cells. The `Splice` and the `WornPatch`es are optional. Heads go in order, 32 cells clear of the record head, and there can be 2,048. |
| `Machine(layout, inertia, knobs)` | Allocates a blank tape, at 6 bytes a cell, with these knobs already set. |
| `machine.process(edit block, movements)` | Processes a block of any size. Each `Movement` turns a knob or wipes the tape at an exact sample inside it. |
| `machine.turn(knob)` | Turns `:speed`, `:head`, `:feed`, `:feedback`, `:bass_cut`, `:treble_cut`, `:sound_on_sound`, `:send`, `:dry` or `:echo` between blocks, or makes a `:wipe`. tapeecho.stet describes each. |
| `machine.speed()` | Returns the tape's real speed, which lags behind the knob. |
| `plan_rhythm(layout, beats, speeds)` | Chooses a speed and a head for each beat, and states the errors. It uses an eighth of full speed and up, unless you give a `SpeedRange`. It allocates. |
| `knobs_for(layout, plan)` | Returns the knobs that play a plan. They leave the feeds and the cuts alone. It allocates. |

## Playing a rhythm
A beat is how many samples after a sound you want its echo. The heads can't be moved, so a plan comes as close as it can, and says how far off each beat is. Each beat needs a head of its own. A plan's times hold for sound that's recorded once the motor is up to speed.

```stet
import studio/tapeecho { Layout, Machine, Movement, Splice, full_speed, unity }

fn main() {
  layout = Layout(48_000, [3000, 6000, 9000, 12_000], Splice { center: 30_000, reach: 100 })
  plan = tapeecho.plan_rhythm(layout, [15_000, 24_000])
  for tap in plan.taps { Console.print("head {tap.head} at {tap.delay}, off by {tap.error}") }

  knobs = tapeecho.knobs_for(layout, plan) + [:feedback(unity / 2)]
  var machine = Machine(layout, inertia: 12_000, knobs: knobs)

  // The knobs can still be played. This speeds the tape up from sample 100 of a block.
  var block = [i16(0); 256]
  machine.process(edit block, [Movement { at: 100, knob: :speed(full_speed) }])
}
```
```text
head 1 at 15600, off by 600
head 2 at 23400, off by -600
```

## Shaping the repeats
A head's level says how much of it is heard, and its feed says how much goes back to the record head.

| Knob | What it does |
|-|-|
| `:feed(head, :level(n))` | Sets a head's feed, from 0 to `unity`. When the feeds add up to more than `unity`, the feedback is divided by their total. |
| `:feed(head, :follow)` | Keeps the feed equal to the head's level, as it is at first. |
| `:bass_cut(corner)`, `:treble_cut(corner)` | Thins or darkens only what's fed back, once on each trip, by 3 dB at the corner and 6 dB an octave beyond it. A corner is from 8 to 8,192, in 32,768ths of the sample rate, or `none` for off, as it is at first. |

When every head feeds back, a rhythm fills in with echoes on other beats. Here only the last head does, so the two beats repeat cleanly, and the treble cut darkens them as they go.

```stet
import studio/tapeecho { Layout, Machine, unity }

fn main() {
  layout = Layout(48_000, [3000, 6000, 9000, 12_000])
  plan = tapeecho.plan_rhythm(layout, [18_000, 24_000])

  // Every beat is heard, but only the last is fed back. At 48 kHz, a corner of 2,048 is 3 kHz.
  var knobs = tapeecho.knobs_for(layout, plan) + [:feedback(unity * 9 / 10), :treble_cut(2048)]
  for tap in plan.taps[..plan.taps.size - 1] { knobs.push(:feed(tap.head, :level(0))) }
  var machine = Machine(layout, inertia: 12_000, knobs: knobs)

  // Play a short beep at 6 kHz, and list all that's heard, a sixteenth note at a time.
  var audio = List.filled(78_000, i16(0))
  cycle: [i16; 8] = [0, 5657, 8000, 5657, 0, -5657, -8000, -5657]
  for t in 0..480 { audio[t] = cycle[t % 8] }
  machine.process(edit audio)
  for at in 0..audio.size by 6000 {
    height = audio[at + 200..at + 280].max() else 0
    if height > 0 { Console.print("{at}: {height}") }
  }
}
```
```text
0: 8000
18000: 7999
24000: 7999
42000: 3266
48000: 3266
66000: 1329
72000: 1329
```
The feedback alone would take a tenth off each repeat. The beep loses more, since it's an octave above the corner.

## Wiping the tape
When a song stops or jumps, `:wipe` keeps the last take's repeats out of the next. It takes all of the recorded sound off the tape at once, at any speed, even with the tape stopped. It comes just before its sample, whose input echoes as usual. A wipe is done once, and turns no knob: the motor, and any glide or fade, carry on. It leaves the dry signal, the splice and the worn patches as they are.

A wipe has no fade, so it can click if an echo is sounding. To avoid that, turn `:echo` to 0 first. It takes 512 samples to glide there from `unity`, and 1,024 from its top. Then wipe, and turn it back up.

```stet
import studio/tapeecho { Layout, Machine, Movement, unity }

fn main() {
  var machine = Machine(Layout(48_000, [12_000]), 12_000, [:dry(0), :feedback(unity / 2)])

  // One take starts at sample 0, and the next at 30,000. Each is a steady 8,000.
  var audio = List.filled(48_000, i16(0))
  for start in [0, 30_000] { audio[start..start + 6000].fill(8000) }

  machine.process(edit audio, [
    Movement { at: 14_000, knob: :echo(0) },
    Movement { at: 14_512, knob: :wipe },
    Movement { at: 14_512, knob: :echo(unity) },
  ])

  for at in [13_999, 14_255, 14_511, 27_000, 45_000] { Console.print("{at}: {audio[at]}") }
}
```
```text
13999: 8000
14255: 4000
14511: 0
27000: 0
45000: 8000
```
The first take's echo fades out smoothly, and its repeat at 27,000 never comes. The second take echoes as usual.

## How long it takes
These times depend on the machine, and on what else it's doing. They're from a shared x86-64 core, so measure your own with `stet build bench/main.stet -o tmp/bench && tmp/bench`. For scale, a block of 256 samples lasts 5,333 µs at 48 kHz.

- With four heads, blocks of 256 and the knobs always moving, a sample takes 40 to 70 ns. Both cuts and a feed for each head add up to about 25 ns.
- A wipe doesn't allocate, but it goes over the whole loop. A second of tape (48,000 cells) takes about 3 µs, or about 20 µs if it has dropped out of the processor's cache. A minute of tape has taken from 185 to 2,900 µs.
- A plan for a few heads takes milliseconds at most, and a crowded rhythm on 2,048 heads takes under a second. The slowest that we could make has 2,046 beats, and takes about half a second on a minute of tape, and 5 to 9 s on an hour.

## Watch out for
- **A wipe has no fade.** An echo that's sounding is cut off there, which can click. Turn `:echo` down first, as [shown above](#wiping-the-tape).
- **A light motor clicks.** A jump from full speed to a quarter records a click of 32% of the signal at an inertia of 1, 5% at 10 and 0.5% at 100. At 1, repeated jumps can make 95% feedback run away. Use 128 or more if the speed will be played.
- **Turning dozens of heads off together can click in the repeats.** The heads that are left take over their share of the feedback in the last few samples of the glide.
- **The lowest cuts settle slowly.** They're still settling 1,024 samples after a turn, with a time constant of 652 samples at a corner of 8.
- **A very slow plan may not be heard.** The heads fade out below a 64th of full speed. If your `SpeedRange` goes lower, a plan's echoes can be quiet or silent, or peak more than a sample off, and the plan doesn't say so.
- **The hardest plans take seconds on an hour of tape.** Plan off the audio thread.
- **Levels that add up to far more than `unity` magnify each head's rounding,** since each head picks up a whole number of units of 16-bit audio.
- **Sound on sound builds up with feedback.** The two add, so with each at 60%, a quiet sound grows until the tape clips.
- **Repeats are only sure to fade at up to 99.8% feedback.** Above that, some pitches can grow slowly.

## What's proved
The output is proved to be exactly that of an ideal machine, in model/, whose tape is endless and whose numbers never wrap. These hold for any layout, audio and knob movements. `stet prove --list-claims` gives the exact terms.

- **Blocks.** Block sizes never change an output sample. `process` and `turn` never allocate, free or panic. A block is refused only for a bad movement, and then nothing changes.
- **Timing.** The point where a sample was recorded is under a head just when the tape has traveled that head's distance, whatever the motor did. On a machine that has never had sound on sound, no echo comes at another time.
- **Flaws.** The splice and the worn patches mark the same cells on every lap, and take their loss from a sound only once.
- **Loudness.** However many heads there are, the output, and what's fed back before the cuts, are within 4 units of exact arithmetic on the knobs, the input and what the heads pick up. The output clips at full scale. The record amplifier is clean up to half of that, and never puts out more than three quarters.
- **Feeds and cuts.** Before the cuts, the heads together feed back no more than the feedback times the loudest of them. A feed that's left to follow is at its head's level within 512 samples. From 1,024 samples after a cut was last turned, only its new setting is heard, and one that's off changes nothing.
- **Wipes.** Nothing that was played before a wipe affects the output from the wipe on. It leaves only the splice's thump on the tape, and disturbs no knob. Two in a row do what one does.
- **The motor.** It never overshoots, and if it's left alone, it ends at exactly the speed that was set. At an inertia of 128 or more, it makes 63% of a change in that many samples, to within rounding.
- **Plans.** Of the plans that keep to your speeds and take the heads in order, none has a smaller worst error. A tie goes to the heads that let the tape run fastest. Within that, changing just the heads, or just the speed, can't lessen the total error. Each delay is the first sample by which a steady tape has reached its head. A rhythm is refused only if it's empty, is out of order or has more beats than there are heads.

## What's only tested
How the machine sounds is left to tests. The ideal machine shares the real one's resampling and filter tables, its amplifier's curve, its fade at a crawl and its knobs' first settings, so a mistake in those would be in both. `stet test --scripts` runs the tests, and the examples on this page.

- **The samples** match those of a second, plain model that shares no code, on generated performances.
- **An echo peaks** within a sample of its tape reaching the head, down to a 64th of full speed, so a plan's errors are the ones that you hear. Its pitch bends with the speed.
- **A head picks up a sound** as loud as it was recorded. Resampling errors are 55 dB down on tones of up to 0.2 cycles a cell, and aliasing is 60 dB down.
- **Repeats fade** to exact silence at up to 99.8% feedback, on a steady tape with no thump and no sound on sound. Only parts of the reason are proved, and mechanism/repeats.stet says which. A runaway levels off.
- **The cuts** keep to their curves, and turning one makes no click. Nor does a wipe, if the echo is turned down first.
- **The motor** is at its speed within 18 times its inertia.
- **A plan** is no worse than one that takes the heads out of order, and a crowded one is found quickly.
