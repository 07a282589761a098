# Notes

## Open questions
- What makes a rhythm "closest"? It's taken to be the smallest error on the worst beat. The total only settles ties, after brightness, so one beat that's out of reach still pulls the speed away from the others.
- What should a rhythm with more beats than heads get? It's refused. Each beat has a head of its own, and repeats from feedback don't count as beats.
- Should beats that are close together be able to share a head? They can't, so on the README's machine, beats at 12,000 and 12,010 are each 1,710 samples off, where one head would be 5 off.
- Should a very light motor be refused? It's allowed, but a jump in speed then records a click: from full speed to a quarter, it's 32% of the signal at an inertia of 1, 5% at 10 and 0.5% at 100. At 1, repeated jumps can make 95% feedback run away. A least inertia of 128 would stop that, and rule out instant changes.
- Should every feedback below unity fade? The tape passes some pitches about 0.1% louder, so above 99.8% a repeat can grow slowly, to about half of full scale. Turning the loop down by that much would stop it, but then unity would fade.
- Should a plan be able to use speeds at which the heads fade out? It can, if the caller's `SpeedRange` goes below a 64th of full speed. Its echoes are then quiet or silent, and may peak more than a sample off, and the plan doesn't say so.
- Should sound on sound share the feedback, as the heads do? It doesn't, so with each at 60%, a quiet sound builds up until the tape clips.
- Is 16-bit mono enough? The spec names no format. Two machines that are given the same knob movements stay in step, for stereo.

## Rules that must always hold
1. However I cut my audio into blocks, I get the same samples out.
2. An echo arrives when its stretch of tape reaches the head, whatever the motor did on the way.
3. The splice, the worn patches and the repeats stay on their own stretch of tape, at any speed.
4. My rhythm gets the closest speed and heads that the machine has, and the error that I'm told is the error that I hear. Of equally close plans, the one whose heads let the tape run fastest wins, since it sounds brightest. Of those, the one with the least error in total wins, so one hard beat doesn't cost the others their heads.
5. Processing a block never allocates, and no audio or knob movement crashes it or wraps a sample around.
6. The motor takes its time, over a small change as much as a large one. It never overshoots, and it ends at exactly the speed that I set.

## Other rules
- A plan's times hold for sound that's recorded once the motor is up to speed.
- A slower tape holds less treble: about 20 kHz at full speed and 48 kHz, and in proportion below that.
- The heads fade out below a 64th of full speed. A stopped tape is silent, records nothing and keeps what it has.
- When the heads' levels add up to more than unity, the feedback is divided by that total. Sound on sound adds to the feedback, so the two together can build up when neither would alone.
- Flaws affect sound as it's recorded, so every head hears the same dropout. The tape doesn't wear any further with use, and the splice's thump is the same on every lap, from the first.
- The dry signal isn't delayed or colored. The output clips at full scale.
