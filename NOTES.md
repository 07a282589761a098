# Notes

## Open questions
None.

## Rules that must always hold
1. However I cut my audio into blocks, I get the same samples out.
2. An echo arrives when its stretch of tape reaches the head, whatever the motor did on the way, unless I've wiped it.
3. The splice, the worn patches and the repeats stay on their own stretch of tape, at any speed.
4. My rhythm gets the closest speed and heads that the machine has, which is the least error on the worst beat. Down to a 64th of full speed, the error that I'm told is the error that I hear. Of equally close plans, the one whose heads let the tape run fastest wins, since it sounds brightest. Within that, neither other heads at the plan's speed nor another speed in my range on its heads give less error in total. Changing both may, and any speed that ties will do.
5. Processing a block never allocates, and no audio or knob movement crashes it or wraps a sample around.
6. The motor takes its time, over a small change as much as a large one. It never overshoots, and it ends at exactly the speed that I set.
7. No setting of the feeds and cuts starts a runaway. On a steady tape with no thump and no sound on sound, at up to 99.8% feedback, the repeats fade to exact silence, with the cuts on or off.
8. Nothing that I played before a wipe has any effect on the output from the wipe on, even if it was still under the record head or ringing in a cut.
9. A flaw takes its loss from a sound once, as it's recorded, so every head hears the same dropout, however many laps I keep it. What's carried over from the last lap loses only what the sound on sound knob takes, and the tape wears no further with use.
10. However many heads share the sound or the feedback, echoes and repeats are as loud as my knobs say, to within a few units. That counts from what the heads pick up, which is a whole number of units each. Levels that add up to far more than unity magnify that rounding.

## Other rules
- **Plans.** Repeats from feedback don't count as beats, and any range of speeds is allowed. A head with a feed of its own goes on repeating when a plan turns it off.
- **The tape.** Any inertia is allowed. The tape holds about 20 kHz of treble at full speed and 48 kHz, and less in proportion below that. A stopped tape is silent, records nothing and keeps what it has until it's wiped. The splice's thump is the same on every lap, from the first.
- **Feeds.** A feed glides as a level does, from where it is. On its way back to following, it makes for where the level is at that moment. A feed for a missing head is refused.
- **What a cut does.** With a corner c, the treble cut multiplies a tone f by 1/√(1 + (f/c)²), and the bass cut by 1/√(1 + (c/f)²), whatever the tape's speed. That holds within 0.3 dB at the corner, and within 1 dB for tones up to an eighth of the sample rate that lose less than 30 dB. With both on, both apply. They may smear a repeat's tail, but don't hold back its start. They come after the feedback knob, so a tail dies away by itself when the feedback is turned down.
- **Turning a cut.** It fades to its new setting over 512 samples, once any fade that's under way has ended, so it makes no click.
- **Faint repeats.** At up to 99.8% feedback, a repeat is at most 99.8% of what's left when 3.15 units of 16-bit audio are taken off what the heads return. That only touches a repeat that's faint, or whose feedback is close to 99.8%. A cut that's on takes one more unit off each repeat, at any feedback.
- **Wipes.** A wipe takes off the repeats of the splice's thump, though the thump goes on. One in a block that's refused isn't made, and one among the knobs that a machine is built with does nothing.
- **The output.** The dry signal isn't delayed or colored. The output clips at full scale.
