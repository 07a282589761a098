# Notes

## Rules that must always hold
1. However I cut my audio into blocks, I get the same samples out.
2. An echo arrives when its stretch of tape reaches the head, whatever the motor did on the way.
3. The splice, the worn patches and the repeats stay on their own stretch of tape, at any speed.
4. My rhythm gets the closest speed and heads that the machine has, and the error that I'm told is the error that I hear.
5. Processing a block never allocates, and no audio or knob movement crashes it or wraps a sample around.
6. The motor takes its time, but it never overshoots, and it ends at exactly the speed that I set.
