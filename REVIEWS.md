# Reviews
All five bugs below have since been fixed, and the owner has settled the questions.

## 2027-01-08, at cf81d83
I added the package to a project of my own, and called it as a user would. I found two bugs, and the second is slight.

### Bugs
**1. With sound on sound, a worn patch takes its loss again on every lap, until it's a silent hole.**

```stet
patch = WornPatch { center: 24_000, reach: 4000, loss: unity / 10 }
var machine = Machine(Layout(48_000, [12_000], worn: [patch]), 1, [:dry(0), :sound_on_sound(unity)])
```
Play 48,000 samples of 1 kHz at a height of 8,000, and then silence. The patch passes the head at sample 36,000 of each lap.

- **Right:** about 7,200 there on every lap, since nothing is recorded or erased after the first. NOTES.md says "Flaws affect sound as it's recorded" and "The tape doesn't wear any further with use", and README.md said, as proved, "Running the tape doesn't change it."
- **Seen:** 7,200 on lap 1, 6,481 on lap 2, 5,832 on lap 3, 2,788 on lap 10 and 334 on lap 30. The rest of the loop stays at 8,000. At a loss of a half, it goes 4,001, 2,001, 1,000, 500, and is 0 by lap 30.
- A splice's dropout widens too. With a reach of 1,000 and a steady 8,000, the stretch that's below half height is 1,001 samples long on lap 1, and 1,823 on lap 30.

The ideal machine in model/ does the same, so the proofs allow it. If the owner wants a held loop to crumble like this, it's NOTES.md that has to change.

**2. A plan can leave a beat late, where a faster speed on the same heads would play it exactly.**

Call `plan_rhythm(Layout(100_000, [240, 48_000]), [144, 48_100])`.

- **Right:** errors of 97 and 0, as at a speed of 16,742,337. That has the same heads and the same worst error, and rule 4 in NOTES.md says that of such plans "the one with the least error in total wins". `plan_rhythm` returns it when it's given only that speed.
- **Seen:** a speed of 16,708,641, with errors of 97 and 97. So the second echo is 2 ms late at 48 kHz, for no gain.
- On the README's four heads, beats of 3,000 and 12,002 get errors of 1 and 1, where a speed of 16,774,421 gives 1 and 0.

The errors that the plan states are true, and its worst error is the least.

### For the owner to decide
README.md warns of each of these, and I saw each one.
- **The offset with both cuts off isn't always small.** The question was settled when the README put it at about 2% of full scale, but it grows with the number of heads. Put the heads at 40, 42, 44 and so on, at 3/4 speed and a feedback of 32,702, and play a steady 8,000 for two trips. With 16 heads the output stays at 1,883 (6%), and with 64 at 5,355 (16%). One random layout of 256 heads stayed at 10,158 (31%). Either cut brought the first two to silence. The few layouts that I tried with heads 100 cells or more apart all faded. Does the ruling stand?
- **A very slow plan is quiet, and doesn't say so.** On the README's heads with `slowest: 1`, a beat at 1,536,000 gets an error of 0 and is heard at half height. One at 7,680,000 is heard at 7%.
- **Three settings below unity feedback don't fade.** On a head at 40 cells, 95% feedback reaches full scale when a motor with an inertia of 1 is shaken (it faded at 10 and 128). So does 60% feedback with 60% sound on sound. At a feedback of 32,767, a tone of 8,000 grew to 16,986.

### Tried, with nothing wrong
- **Fading at 99.8% with a cut on:** 384,000 machines of up to 8 heads, from a 64th of full speed up, at and near simple fractions. All reached exact silence. With both cuts off, 98 of 36,000 held an offset, and none held a tone.
- **Knobs rocked in time with the loop:** the speed at 95% feedback and an inertia of 128, and the heads' levels or a cut's corner at 99.8%. None of 121,000 ran away.
- **Wipes and blocks:** 5,000 random performances, each in one block and in blocks of one sample, with different audio before a wipe. They were the same from the wipe on.
- **Timing:** 3,000 one-beat plans down to a 64th of full speed. Each echo peaked within a sample of its stated delay.
- **The cuts, with real tones at random corners:** within 0.11 dB at the corner, and 0.18 dB elsewhere.
- **Planning time:** 120 rhythms of up to 2,048 beats on 2,048 heads, with any speed allowed. The slowest took 0.15 s.

## 2027-01-08, at 9ff8589
A second review, again through a caller of my own. I looked where the first didn't: at tones that fit the heads' spacing, at levels and feedback on many heads, and at other builds. I found three more bugs, and the last is slight. The two above are still open, since no code has changed.

### Bugs
**3. With both cuts off, the repeats can settle into a tone that never ends, even on the README's four heads.**

```stet
layout = Layout(48_000, [3000, 6000, 9000, 12_000])
var machine = Machine(layout, 12_000, [:speed(full_speed * 3 / 4), :feedback(unity * 99 / 100)])
```
Play one sample of 0, then 48,000 samples that cycle through 0, 8000, 0, -8000, and then silence. That's a second of 12 kHz at 48 kHz.

- **Right:** the repeats fade to exact silence, or at worst to an offset. That's rule 7 in NOTES.md, whose "one exception" is an offset. README.md says the same, and the owner's ruling in TICKET.md covers only an offset.
- **Seen:** after an hour, the output is still 0, 348, 0, -348, as it was after ten minutes. That's a 12 kHz whistle at 1% of full scale, which can be heard where an offset can't. It stays at 56 with 95% feedback, and at 24 with 90%.
- On `Layout(200, [44, 48, 52, 56])`, at half speed and a feedback of 32,702, 480 samples of 6 kHz at a height of 8,000 leave a 6 kHz tone of 1,432 (4%). It's the same after ten seconds and after an hour. Two heads can hold a tone too.

It takes a pitch that fits the heads' spacing, and depends on where the sound starts: without the first 0, the first input is silent in 121 s. With `:bass_cut(8)` or `:treble_cut(8192)`, it's silent within 94 s. The owner has put keeping today's samples first, so may choose to widen the exception in rule 7 and the README's warning.

**4. Many heads at a low level lose a sound, or its repeats, altogether.**

```stet
layout = Layout(48 * n + 3000, List.filled_by(n, i => Cells(960 + 48 * i)))
levels = List.filled_by(n, head => Knob.head(head, unity / n))
var machine = Machine(layout, 1, levels + [:dry(0)])
```
Play a steady 1 kHz at 48 kHz, until it's under every head.

- **Right:** an echo as high as the tone, since the heads are in phase and their levels add up to unity. NOTES.md says "A head's level says how much of it is heard". The same mix, made with the heads at unity and `:echo(unity / n)`, gives exactly that height in every row below.
- **Seen:**

| Heads | Tone | Echo |
|-|-|-|
| 64 | 50 | 0 |
| 256 | 200 | 0 |
| 256 | 1,000 | 768 |
| 2,048 | 2,000 | 0 |
| 2,048 | 8,000 | 6,144 |

Feeds do the same. On the machine in bug 5, with each feed at `unity / n` and feedback at a half, a steady 2,000 should repeat at 1,000. It repeats at 896 on 256 heads, and not at all on 2,048. With 16 heads or fewer, the echo was never off by more than 8. Nothing warns of this.

**5. With many heads feeding back, the feedback knob moves in coarse steps, and falls short.**

Take `Layout(20_000, …)` with n heads at 6,000, 6,001 and so on. Set every feed to `:level(unity)`, hear only head 0, and turn the dry signal off. Play 5,000 samples of a steady 8,000, and read the first repeat at sample 15,500.

- **Right:** 8,000 times the feedback, since NOTES.md says that the feedback is divided by the feeds' total. Four heads give that to within 1.
- **Seen:** on 2,048 heads, 5% gives no repeat at all, 10% gives 500 for 800, and 99% gives 7,500 for 7,920. At 104% and 106% it gives 8,000, though tapeecho.stet says that repeats build up above `unity`. On 1,000 heads, 5% gives 244 for 400, and on 256 it gives 375.

### For the owner to decide
- **Turning many heads off together clicks in the repeats.** Put one head at 4,000 and the rest from 30,001 on, with feedback at 90%. Play 3,000 samples of 8,000, and turn the rest to 0 at sample 5,000. The repeat, of 7,200, jumps in one sample by 44 with 4 heads, 707 with 64, 2,077 with 256 and 4,740 with 2,048. That follows from the rule for sharing the feedback, but `turn` says that a level glides "so that it doesn't click".
- **NOTES.md says that a cut "takes full effect within 1,024 samples", and the lowest corners don't.** README.md warns of it. After either cut goes from off to 8, a repeat of 8,000 is still up to 843 from where it settles at 20 Hz, and 380 at 50 Hz. For a turn to 64 or more it was within 1. It doesn't click, so I'd only reword the note.

### Tried, with nothing wrong
- **Fading at 99.8% with a cut on:** 255,000 machines of 4 to 127 heads, many with tones that fit the heads' spacing. None held a tone, and the 208,000 that I also checked for an offset reached exact silence. So did 68,000 just below a 64th of full speed, with or without a cut.
- **A held loop,** through 20,000 stops and changes of speed, played exactly the same lap afterward. A stopped tape was silent under a loud tone.
- **Tones through the whole machine,** at eight speeds down to a 64th: 2 dB down at 0.385 cycles a cell, 12 dB at 0.42 (the 20 kHz in NOTES.md), and over 60 dB from 0.5 up.
- **Plans:** 20,000 rhythms built from a known speed and heads all came out exact. Near misses and ties on 2,048 heads took at most 0.18 s.
- **A flickering knob.** A cut's corner that flips every 512 samples stays within about 1% of what the two corners give. A speed that flips every 256 keeps within 5 steps of an exact motor. One that flips every sample, between two speeds `inertia` steps apart, drifts to one of them and not to the middle.
- **Builds:** a caller's development, plain and release builds gave the same samples on a flawed tape with the speed, feeds and cuts moving, and so did a copy of a running machine. It also builds for JavaScript, Wasm and ARM, which I didn't run. The demo writes a valid WAV file, and the benchmark beats the README's times.
- **Size:** an hour of tape is built in 1 s. A second of audio on 2,048 heads takes 0.2 s, or 1 s if the first head is at 32 cells.
