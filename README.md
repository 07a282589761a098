# tapeecho
A tape echo for Stet programs, with a moving loop of tape, several playback heads and a sluggish motor. Sound is stored by where it is on the tape, so a change of speed bends everything that's already recorded, and the splice, the worn patches and the repeats all move with it. Audio is 16-bit mono at any sample rate, and is processed in fixed point.

Add it to your project with `stet add DIR studio/tapeecho`, where DIR is this folder.

```stet
import studio/tapeecho { Layout, Machine, Movement, Splice, full_speed, unity }

fn main() {
  // At full speed, one cell of tape passes in each sample.
  layout = Layout(48_000, [3000, 6000, 9000, 12_000], Splice { center: 30_000, reach: 100 })

  // Ask for echoes 15,000 and 24,000 samples after each sound.
  plan = tapeecho.plan_rhythm(layout, [15_000, 24_000])
  for tap in plan.taps { Console.print("head {tap.head} at {tap.delay}, off by {tap.error}") }

  knobs = tapeecho.knobs_for(layout, plan) + [:feedback(unity / 2)]
  var machine = Machine(layout, inertia: 12_000, knobs: knobs)

  // In your audio callback, each block is replaced by its output.
  var block = [i16(0); 256]
  machine.process(edit block, [Movement { at: 100, knob: :speed(full_speed) }])
}
```
```text
head 1 at 15600, off by 600
head 2 at 23400, off by -600
```

To hear it, `stet build demo/main.stet -o tmp/demo && tmp/demo` writes a tune with bends, a runaway and a tape stop to echo.wav.

| Call | What it does |
|-|-|
| `Layout(length, heads, splice, worn)` | Describes the loop, in cells. The splice and the `WornPatch`es are optional. Heads go in order, 32 cells clear of the record head, and there can be 2,048. |
| `Machine(layout, inertia, knobs)` | Allocates a blank tape, at 6 bytes a cell. The motor takes `inertia` samples to make 63% of a change. |
| `machine.process(edit block, movements)` | Processes a block of any size, and turns knobs or wipes the tape at exact samples inside it. |
| `machine.turn(knob)` | Turns `:speed`, `:head`, `:feed`, `:feedback`, `:bass_cut`, `:treble_cut`, `:sound_on_sound`, `:send`, `:dry` or `:echo` between blocks, or makes a `:wipe`. tapeecho.stet describes each. |
| `machine.speed()` | Returns the tape's real speed. |
| `plan_rhythm(layout, beats, speeds)` | Chooses a speed and a head for each beat, and states the errors. It uses an eighth of full speed and up, unless you give a `SpeedRange`. It allocates. |
| `knobs_for(layout, plan)` | Returns the knobs that play a plan. They leave the feeds and the cuts alone. It allocates. |

With four heads, blocks of 256 and the knobs always moving, a sample takes 40 to 70 ns on a shared x86-64 core, or about 0.3% of it at 48 kHz. With both cuts on and a feed for each head, it takes about 25 ns more. bench/main.stet measures that.

A plan for a few heads takes milliseconds at most, and a crowded rhythm on 2,048 heads takes under a second. The slowest that we could make has 2,046 beats whose late and early errors cancel at half a million speeds. It takes half a second on a minute of tape, and 8 s on an hour. The benchmark measures those too.

## Shaping the repeats
| Knob | What it does |
|-|-|
| `:feed(head, :level(n))` | Sets how much of a head goes back to the record head, from 0 to `unity`, however much of it is heard. Feeds that add up to more than `unity` share the feedback. |
| `:feed(head, :follow)` | Keeps the feed equal to the head's level, as it is at first. |
| `:bass_cut(corner)`, `:treble_cut(corner)` | Thins or darkens what's fed back, once on each trip, by 3 dB at the corner and 6 dB an octave beyond it. A corner is from 8 to 8,192, in 32,768ths of the sample rate, or `none` for off. |

When every head feeds back, a rhythm fills in with echoes on other beats. Here only the last head does, so the two beats repeat cleanly, and the treble cut darkens them as they go.

```stet
import studio/tapeecho { Layout, Machine, unity }

fn main() {
  layout = Layout(48_000, [3000, 6000, 9000, 12_000])
  plan = tapeecho.plan_rhythm(layout, [18_000, 24_000])

  // Every beat is heard, but only the last is fed back. At 48 kHz, a corner of 2,048 is 3 kHz.
  var knobs = tapeecho.knobs_for(layout, plan) + [:feedback(unity * 9 / 10), :treble_cut(2048)]
  for tap in plan.taps[..plan.taps.size - 1] { knobs.push(:feed(tap.head, :level(0))) }
  var machine = Machine(layout, inertia: 12_000, knobs: knobs)

  // Play a short beep at 6 kHz, and list all that's heard, a sixteenth note at a time.
  var audio = List.filled(78_000, i16(0))
  cycle: [i16; 8] = [0, 5657, 8000, 5657, 0, -5657, -8000, -5657]
  for t in 0..480 { audio[t] = cycle[t % 8] }
  machine.process(edit audio)
  for at in 0..audio.size by 6000 {
    height = audio[at + 200..at + 280].max() else 0
    if height > 0 { Console.print("{at}: {height}") }
  }
}
```
```text
0: 8000
18000: 7999
24000: 7999
42000: 3266
48000: 3266
66000: 1329
72000: 1329
```
The feedback alone would take a tenth off each repeat. The beep loses more, since it's an octave above the corner.

## Wiping the tape
When a song stops or jumps, `:wipe` keeps the last take's repeats out of the next. It takes all of the recorded sound off the tape at once, at any speed, even with the tape stopped. Make it between blocks with `machine.turn(:wipe)`, or at an exact sample as a `Movement`. It comes just before that sample, whose input echoes as usual.

```stet
import studio/tapeecho { Layout, Machine, Movement, unity }

fn main() {
  var machine = Machine(Layout(48_000, [12_000]), 12_000, [:feedback(unity * 9 / 10)])

  // One take starts with a beep, and the next starts with another at sample 30,000.
  var audio = List.filled(60_000, i16(0))
  cycle: [i16; 8] = [0, 5657, 8000, 5657, 0, -5657, -8000, -5657]
  for start in [0, 30_000] {
    for t in 0..480 { audio[start + t] = cycle[t % 8] }
  }

  machine.process(edit audio, [Movement { at: 30_000, knob: :wipe }])
  for at in 0..audio.size by 6000 {
    height = audio[at + 200..at + 280].max() else 0
    if height > 0 { Console.print("{at}: {height}") }
  }
}
```
```text
0: 8000
12000: 7998
24000: 7196
30000: 8000
42000: 7998
54000: 7196
```
The first beep would have come again at 36,000 and 48,000. A wipe is done once, and turns no knob: the motor, and any glide or fade, carry on. It leaves the dry signal, the splice and the worn patches as they are.

**A wipe of a second of tape (48,000 cells) takes about 3 µs,** or about 20 µs if the tape has dropped out of the processor's cache. A block of 256 lasts 5,333 µs at 48 kHz. A wipe doesn't allocate, but it goes over the whole loop, so a minute of tape takes about 600 µs. bench/main.stet measures the first and the last of those.

## Watch out for
- **A wipe has no fade.** An echo that's sounding is cut off there, which can click.
- **A light motor clicks.** A jump from full speed to a quarter records a click of 32% of the signal at an inertia of 1, 5% at 10 and 0.5% at 100. At 1, repeated jumps can make 95% feedback run away. Use 128 or more if the speed will be played.
- **Turning dozens of heads off together can click in the repeats.** The heads that are left take over their share of the feedback in the last few samples of the glide.
- **A very slow plan may not be heard.** The heads fade out below a 64th of full speed. If your `SpeedRange` goes lower, a plan's echoes can be quiet or silent, or peak more than a sample off, and the plan doesn't say so.
- **Sound on sound builds up with feedback.** The two add, so with each at 60%, a quiet sound grows until the tape clips.
- **Repeats are only sure to fade at up to 99.8% feedback.** Above that, some pitches can grow slowly.

## What's proved
These hold for any layout, audio, knob movements and wipes, unless they say otherwise.

**Processing**
- Block sizes never change an output sample, or what the machine does next (proved.stet).
- The output is exactly that of an ideal machine, in model/, which takes one sample at a time and has an endless tape and numbers of any size. So nothing wraps.
- `Machine`, `process` and `turn` never panic, given the memory for the tape. That relies on limits on the resampling and filter tables, which are checked as the package is built.
- `process` and `turn` never allocate or free, and `process` always ends.
- `process` refuses a block exactly when a movement is out of order, outside the block or for a missing head. It then changes nothing.
- The record amplifier is clean up to half of full scale, and never puts out more than three quarters.

**The tape** (model/timing.stet)
- In each sample the motor takes one step, and the tape moves by exactly the motor's speed, even where the loop comes around.
- The point where a sample was recorded is under a head just when the tape has traveled that head's distance, whatever the motor did on the way. That the echo *peaks* then is only tested.
- The splice and each worn patch mark the same cells of the loop on every lap, and no others.
- Running a blank tape doesn't change it. Until something is recorded, a head plays only the splice's thump, the same on each lap.
- No echo comes at another time. A head plays only the splice's thump, unless a sound or a repeat was recorded within 32 cells of the point that's under it.
- Running the tape doesn't change a recording. A cell holds what was recorded on it, less what its flaws took, until it has passed every head or is wiped.

The last two are proved only for a machine that has never had sound on sound. With it, sounds come around again on each lap, and this holds:
- Whatever a cell's flaws, what it carries over from the last lap loses only what the sound on sound knob takes. New sound adds what it would to an erased cell, unless the tape clips.

**Loudness** (model/loudness.stet)
- However many heads there are, the output is within 4 units of what exact arithmetic makes of the input, what each head picks up and the knobs, once that's rounded and clipped.
- So is what's fed back, before the cuts. That a head picks up a sound as loud as it was recorded is only tested.
- At up to 99.8% feedback, what's fed back is at most 99.8% of what's left when 3.14 units are taken off what the heads return. That the tape's rounding adds less than that, and so that the repeats fade, is only tested.

**The feedback section** (model/feedback.stet)
- If no feed or cut is ever touched, each head feeds back at the level that it's heard at. Levels that add up to more than `unity` share the feedback.
- However the feeds are set, all the heads together feed back no more than the feedback times the loudest of them. That's before the cuts.
- A feed that's left to follow is equal to its head's level from 512 samples on, even if the level keeps moving.
- From 1,024 samples after a cut was last turned, only its new filter is heard, and a cut that's off changes nothing. At the lowest corners that filter is still settling then, with a time constant of 652 samples at a corner of 8.
- A cut can't ring on by itself: with nothing coming in, it dies away to exact silence. That the repeats fade is only tested.

**A wipe** (model/wipe.stet)
- Nothing that was played before a wipe has any effect on the output from the wipe on.
- It leaves nothing on the tape but the splice's thump. With no thump, the output is exactly 0 from a wipe until something is played, whatever is done to the knobs.
- The motor, the tape's position, and every glide and fade go on just as they would have without it.
- Two wipes in a row do what one does, and no other knob changes what's on the tape.

**The motor**
- Its speed never moves away from the knob's setting, or past it. If the knob is left alone, it ends at exactly that speed.
- At an inertia of 128 or more, it makes 63% of any change in `inertia` samples, up or down. That's to the nearest percent, give or take 2 of the 16,777,216 steps of speed. A lighter motor makes at least as much.

**Plans**
- A plan keeps to your speeds, and gives each beat a head of its own, in order. No other such plan has a smaller worst error, in whole samples.
- A tie goes to the heads that let the tape run fastest, and then to those with the least error in total at the plan's speed.
- No speed in your range gives a plan's heads the same worst error and less error in total. Other heads at another speed may have less.
- A plan states each delay and error truly: the delay is the first sample by which the tape has reached the head. That's on a machine that's up to speed and is left alone.
- A machine that's built with `knobs_for` is at the plan's speed, with just the plan's heads heard. Those knobs include no feed or cut.
- `plan_rhythm` never panics. It refuses a rhythm only if it's empty, is out of order or has more beats than there are heads.

## What's only tested
How the machine sounds is left to tests. The ideal machine shares the real one's resampling and filter tables, its amplifier's curve, its fade at a crawl and its knobs' first settings, so a mistake in those would be in both.
- The output is exactly that of a second, plain model that shares no code. That's tried with every knob moving, with and without wipes, on small loops and on a studio's loop with six heads, and with the knobs still on 2,048 heads.
- An echo peaks within a sample of its tape reaching the head, at a steady or a changing speed, and so a plan's errors are the ones that you hear. That's down to a 64th of full speed. The first machine above is among those tried, as is one with a dozen heads on three seconds of tape.
- Pitch bends with speed, and the splice and the patches are heard at the right times and depths.
- A loop that's held for 30 laps keeps its height on a worn patch, and the splice's dropout keeps its width.
- Echoes and repeats come out within 5 units of what the knobs say, on up to 2,048 heads.
- Resampling errors are 55 dB down on tones of up to 0.2 cycles a cell, and aliasing is 60 dB down.
- With no feedback, no sound on sound, and each head staying at `unity` or off, four long performances give exactly the samples that they always have.
- At every corner, a cut's tuning is within 0.3 dB of its curve at the corner, and within 1 dB up to an eighth of the sample rate and 30 dB of loss. Real tones are tried at a few corners.
- A cut doesn't hold back a repeat's start, or touch the dry signal, a first echo or sound on sound. Turning one makes no click.
- Repeats fade to exact silence at up to 99.8% feedback on a steady tape, with the cuts at the ends of their range, with generated feeds, cuts and speeds, and with both cuts off on generated sounds that fit the heads' spacing. With the feeds and cuts untouched, repeats also fade at 95% while a motor with an inertia of 128 is shaken. A runaway levels off.
- The motor is at exactly its speed within 18 times its inertia.
- Taking the heads out of order never gives a closer plan.
- A crowded rhythm on 2,048 heads is planned quickly.
