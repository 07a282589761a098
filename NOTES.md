# Notes

## Open questions
None.

## Rules that must always hold
1. However I cut my audio into blocks, I get the same samples out.
2. An echo arrives when its stretch of tape reaches the head, whatever the motor did on the way, unless I've wiped it.
3. The splice, the worn patches and the repeats stay on their own stretch of tape, at any speed.
4. My rhythm gets the closest speed and heads that the machine has, which is the least error on the worst beat. Down to a 64th of full speed, the error that I'm told is the error that I hear. Of equally close plans, the one whose heads let the tape run fastest wins, since it sounds brightest. Of those, the heads with the least error in total at the plan's speed win, so one hard beat doesn't cost the others their heads. No speed in my range gives a plan's heads the same worst error and less error in total.
5. Processing a block never allocates, and no audio or knob movement crashes it or wraps a sample around.
6. The motor takes its time, over a small change as much as a large one. It never overshoots, and it ends at exactly the speed that I set.
7. No setting of the feeds and cuts starts a runaway. On a steady tape with no thump and no sound on sound, at up to 99.8% feedback, the repeats fade to exact silence, with the cuts on or off.
8. With no feedback, no sound on sound, and each head staying at unity or off, I get exactly the samples that I always have.
9. Nothing that I played before a wipe has any effect on the output from the wipe on.
10. A flaw takes its loss from a sound once, as it's recorded, however many laps I keep it. What's carried over from the last lap loses only what the sound on sound knob takes.
11. However many heads share the sound or the feedback, echoes and repeats are as loud as my knobs say, to within a few units.

## Other rules
- Each beat of a rhythm has a head of its own, so extra beats are refused. Repeats from feedback don't count as beats.
- A plan needn't weigh other heads at other speeds for the total, so changing both may give less error in total. Any speed that ties will do.
- A plan's times hold for sound that's recorded once the motor is up to speed.
- A plan's knobs leave the feeds and the cuts as they're set. So a head with a feed of its own goes on repeating when a plan turns it off.
- Any inertia and any range of speeds are allowed.
- A slower tape holds less treble: about 20 kHz at full speed and 48 kHz, and in proportion below that.
- The heads fade out below a 64th of full speed. A stopped tape is silent, records nothing and keeps what it has until it's wiped.
- A head's level says how much of it is heard, and its feed how much goes back to the record head. A feed is a level from 0 to unity, or follows its head's level, as it does at first. A feed for a missing head is refused.
- A feed glides as a level does, from where it is. On its way back to following, it makes for where the level is at that moment, so it's there within 512 samples even if the level keeps moving.
- Each head picks up a whole number of units, so heads whose levels add up to far more than unity magnify that rounding along with the sound. Rule 8 keeps it so, and rule 11 counts from what the heads pick up.
- When the feeds add up to more than unity, the feedback is divided by that total. Sound on sound adds to the feedback.
- The bass cut and the treble cut are each off, as they start, or have a corner from 8 to 8,192, in 32,768ths of the sample rate, whatever the tape's speed. They act only on what's fed back, once on each trip, and with both on, both apply.
- With a corner c, the treble cut multiplies a tone f by 1/√(1 + (f/c)²), and the bass cut by 1/√(1 + (c/f)²). That holds within 0.3 dB at the corner, and within 1 dB for tones up to an eighth of the sample rate that lose less than 30 dB.
- At up to 99.8% feedback, a repeat is at most 99.8% of what's left when 3.15 units of 16-bit audio are taken off what the heads return, so that rounding can't keep it going. That only touches a repeat that's faint, or whose feedback is close to 99.8%.
- A cut that's on takes one more unit off each repeat, at any feedback.
- A cut may smear a repeat's tail, but doesn't hold back its start. The cuts come after the feedback knob, so a tail dies away by itself when the feedback is turned down.
- A cut that's turned fades to its new setting over 512 samples, once any fade that's under way has ended. So it makes no click, and within 1,024 samples only its new setting is heard. From then on, a cut that's off changes nothing. At the lowest corners, a cut is still settling then.
- Flaws affect sound as it's recorded, so every head hears the same dropout. The tape doesn't wear any further with use, and the splice's thump is the same on every lap, from the first.
- A wipe takes all of the recorded sound off the tape at once, with no fade, at any speed and any settings. That includes the sound that's still under the record head or ringing in a cut.
- A wipe comes just before its sample, so that sample's input is recorded as usual. It's done once, and two at the same sample do what one does. A wipe in a block that's refused isn't made.
- A wipe turns no knob and doesn't move the tape. The motor, and any glide or fade, carry on as they were, and the dry signal is untouched.
- The splice and the worn patches aren't recorded sound, so a wipe leaves them. The splice's thump goes on, but the repeats that it had made are wiped.
- A wipe among the knobs that a machine is built with does nothing, since the tape is blank.
- The dry signal isn't delayed or colored. The output clips at full scale.
