// What the heads feed back, and why it fades.
//
// On each trip, a repeat is recorded, played, shared among the heads, scaled by the feedback knob
// and put through the cuts. It has to come out of that smaller than it went in. This is why it does
// on a steady tape with no thump and no sound on sound, at up to 99.8% feedback.
//
// 1. The tape makes no pitch more than 0.11% louder on a trip, which 99.8% more than takes back.
//    resample.tests measures that.
// 2. More heads add no gain, since they share the feedback, in `shared_return`. That's proved as
//    `feeds_never_add_gain`.
// 3. The record amplifier and the flaws only take away. A cut makes no pitch louder, by the limits
//    on its `Tuning`, and can't ring on by itself, which is proved as `a_filter_falls_silent`.
// 4. That leaves the tape's rounding, which adds under 3.14 units on a trip. It could make up all
//    that a faint repeat loses, and keep it going for good. So the first guard, in `fed_back`,
//    takes that much off before the 99.8%. That's proved as `repeats_lose_more_than_rounding_adds`.
//
// The second guard, `worn_down`, takes one more unit off in each cut that's on. That's too little
// to stop rounding by itself, but it also acts above 99.8%, where the first guard doesn't.
//
// The steps aren't joined into one proof. That repeats reach silence is left to tests/fading.tests.
import ./units { Mix, NarrowGain, unity }

// What the heads feed back is at most twice a Signal. A bass cut can double that at a sharp edge.
pub const max_repeat = 1 << 29
pub type Repeat = i32 where -max_repeat <= it <= max_repeat
pub type Filtered = i32 where -2 * max_repeat <= it <= 2 * max_repeat

// Repeats are sure to fade at up to this much feedback, which is 32,702.
const fading_feedback = unity * 998 / 1000

// What the first guard takes off. The margin is written in three ways:
// - 3.14 units is the limit on the tape's rounding. resample.tests works it out from the kernel,
//   and the law promises that at least that much is taken off.
// - 3.15 units is what's taken off. The margin is rounded down to whole 32,768ths, so 3.14 would
//   fall just short of the law, and this is the next hundredth up.
// - 103,219 is 3.15 units in 32,768ths, and so is this constant's value. The ideal machine spells
//   it out, so that a slip here can't change both.
const rounding_margin = unity * 315 / 100

// Returns what the heads return together, in 32,768ths, from their total and their feeds. Feeds
// that add up to more than unity share the feedback, so that bringing in another head can't start a
// runaway.
pub inline fn shared_return(total: Mix, total_feed: i32, pickup: NarrowGain) -> Int {
  total * pickup / max(total_feed, unity)
}

// Applies the feedback knob to that. A repeat that has to fade is held down to where rounding can't
// keep it going, which only touches one that's faint, or whose feedback is close to 99.8%.
pub inline fn fed_back(returned: Mix, feedback: NarrowGain) -> Repeat {
  wanted = returned.abs() * feedback
  fading = max(returned.abs() - rounding_margin, 0) * fading_feedback
  height =
    (if feedback <= fading_feedback { min(wanted, fading) } else { wanted }) / (unity * unity)
  i32(if returned < 0 { -height } else { height })
}

// Takes a filter's output one unit nearer to silence.
pub inline fn worn_down(output: Int) -> Int { output - output.sign() }
