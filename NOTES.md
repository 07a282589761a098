# Notes

## Open questions
- What makes a rhythm "closest"? It's taken to be the smallest error on the worst beat. The total only settles ties, after brightness, so one beat that's out of reach still pulls the speed away from the others.
- What should a rhythm with more beats than heads get? It's refused. Each beat has a head of its own, and repeats from feedback don't count as beats.
- Is 16-bit mono enough? The spec names no format. Two machines that are given the same knob movements stay in step, for stereo.

## Rules that must always hold
1. However I cut my audio into blocks, I get the same samples out.
2. An echo arrives when its stretch of tape reaches the head, whatever the motor did on the way.
3. The splice, the worn patches and the repeats stay on their own stretch of tape, at any speed.
4. My rhythm gets the closest speed and heads that the machine has, and the error that I'm told is the error that I hear. Of equally close plans, the one whose heads let the tape run fastest wins, since it sounds brightest. Of those, the one with the least error in total wins, so one hard beat doesn't cost the others their heads.
5. Processing a block never allocates, and no audio or knob movement crashes it or wraps a sample around.
6. The motor takes its time, over a small change as much as a large one. It never overshoots, and it ends at exactly the speed that I set.

## Other rules
- A plan's times hold for sound that's recorded once the motor is up to speed.
- A slower tape holds less treble: about 20 kHz at full speed and 48 kHz, and in proportion below that.
- The heads fade out below a 64th of full speed. A stopped tape is silent, records nothing and keeps what it has.
- When the heads' levels add up to more than unity, the feedback is divided by that total. Sound on sound adds to the feedback, so the two together can build up when neither would alone.
- Flaws affect sound as it's recorded, so every head hears the same dropout. The tape doesn't wear any further with use.
- The dry signal isn't delayed or colored. The output clips at full scale.
