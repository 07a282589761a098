# Reviews

## 2027-01-08, at cf81d83
I added the package to a project of my own, and called it as a user would. I found two bugs, and the second is slight.

### Bugs
**1. With sound on sound, a worn patch takes its loss again on every lap, until it's a silent hole.**

```stet
patch = WornPatch { center: 24_000, reach: 4000, loss: unity / 10 }
var machine = Machine(Layout(48_000, [12_000], worn: [patch]), 1, [:dry(0), :sound_on_sound(unity)])
```
Play 48,000 samples of 1 kHz at a height of 8,000, and then silence. The patch passes the head at sample 36,000 of each lap.

- **Right:** about 7,200 there on every lap, since nothing is recorded or erased after the first. NOTES.md says "Flaws affect sound as it's recorded" and "The tape doesn't wear any further with use", and README.md said, as proved, "Running the tape doesn't change it."
- **Seen:** 7,200 on lap 1, 6,481 on lap 2, 5,832 on lap 3, 2,788 on lap 10 and 334 on lap 30. The rest of the loop stays at 8,000. At a loss of a half, it goes 4,001, 2,001, 1,000, 500, and is 0 by lap 30.
- A splice's dropout widens too. With a reach of 1,000 and a steady 8,000, the stretch that's below half height is 1,001 samples long on lap 1, and 1,823 on lap 30.

The ideal machine in model/ does the same, so the proofs allow it. If the owner wants a held loop to crumble like this, it's NOTES.md that has to change.

**2. A plan can leave a beat late, where a faster speed on the same heads would play it exactly.**

Call `plan_rhythm(Layout(100_000, [240, 48_000]), [144, 48_100])`.

- **Right:** errors of 97 and 0, as at a speed of 16,742,337. That has the same heads and the same worst error, and rule 4 in NOTES.md says that of such plans "the one with the least error in total wins". `plan_rhythm` returns it when it's given only that speed.
- **Seen:** a speed of 16,708,641, with errors of 97 and 97. So the second echo is 2 ms late at 48 kHz, for no gain.
- On the README's four heads, beats of 3,000 and 12,002 get errors of 1 and 1, where a speed of 16,774,421 gives 1 and 0.

The errors that the plan states are true, and its worst error is the least.

### For the owner to decide
README.md warns of each of these, and I saw each one.
- **The offset with both cuts off isn't always small.** The question was settled when the README put it at about 2% of full scale, but it grows with the number of heads. Put the heads at 40, 42, 44 and so on, at 3/4 speed and a feedback of 32,702, and play a steady 8,000 for two trips. With 16 heads the output stays at 1,883 (6%), and with 64 at 5,355 (16%). One random layout of 256 heads stayed at 10,158 (31%). Either cut brought the first two to silence. The few layouts that I tried with heads 100 cells or more apart all faded. Does the ruling stand?
- **A very slow plan is quiet, and doesn't say so.** On the README's heads with `slowest: 1`, a beat at 1,536,000 gets an error of 0 and is heard at half height. One at 7,680,000 is heard at 7%.
- **Three settings below unity feedback don't fade.** On a head at 40 cells, 95% feedback reaches full scale when a motor with an inertia of 1 is shaken (it faded at 10 and 128). So does 60% feedback with 60% sound on sound. At a feedback of 32,767, a tone of 8,000 grew to 16,986.

### Tried, with nothing wrong
- **Fading at 99.8% with a cut on:** 384,000 machines of up to 8 heads, from a 64th of full speed up, at and near simple fractions. All reached exact silence. With both cuts off, 98 of 36,000 held an offset, and none held a tone.
- **Knobs rocked in time with the loop:** the speed at 95% feedback and an inertia of 128, and the heads' levels or a cut's corner at 99.8%. None of 121,000 ran away.
- **Wipes and blocks:** 5,000 random performances, each in one block and in blocks of one sample, with different audio before a wipe. They were the same from the wipe on.
- **Timing:** 3,000 one-beat plans down to a 64th of full speed. Each echo peaked within a sample of its stated delay.
- **The cuts, with real tones at random corners:** within 0.11 dB at the corner, and 0.18 dB elsewhere.
- **Planning time:** 120 rhythms of up to 2,048 beats on 2,048 heads, with any speed allowed. The slowest took 0.15 s.
