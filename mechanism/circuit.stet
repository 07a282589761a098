// How the electronics around the heads respond.
import ./filter { Repeat }
import ./units { Mix, NarrowGain, Speed, full_speed, unity }

// The record amplifier is clean up to half of full scale. Its ceiling leaves the tape room for the
// ripple that filtering adds to a flattened wave.
const knee = 16_384
const ceiling = 24_576
const bend_width = 2 * (ceiling - knee)

// What the record amplifier puts out.
pub type Drive = i16 where -ceiling <= it <= ceiling

// Rounds off a loud signal along a parabola, which keeps runaway feedback in bounds.
pub inline fn saturated(drive: i32) -> Drive {
  claim if -16_384 <= drive <= 16_384 { result == drive }
  claim if drive > 16_384 { 16_384 <= result <= min(drive, 24_576) }
  claim if drive < -16_384 { max(drive, -24_576) <= result <= -16_384 }

  limited = drive.clamp(-knee - bend_width, knee + bend_width)
  excess = max(i32(limited.abs()) - knee, 0)
  bend = excess * excess / (2 * bend_width)
  i16(if limited < 0 { limited + bend } else { limited - bend })
}

const crawl = full_speed / 64

// A head only responds to tape that's moving, so it fades out as the tape crawls to a stop.
pub fn pickup_level(speed: Speed) -> NarrowGain {
  claim (result == unity) == (64 * speed >= full_speed)
  claim if speed == 0 { result == 0 }

  i32(min(speed, crawl) * unity / crawl)
}

// Repeats are sure to fade at up to this much feedback.
const fading_feedback = unity * 998 / 1000

// The tape's rounding adds less than this to a sound on one trip, as resample.tests works out.
const most_rounding = unity * 315 / 100

// Applies the feedback to what the heads return. Rounding could make up what a faint repeat loses,
// and keep it going for good, so one that has to fade is held down to where that can't happen.
pub inline fn fed_back(returned: Mix, feedback: NarrowGain) -> Repeat {
  wanted = returned.abs() * feedback
  fading = max(returned.abs() - most_rounding, 0) * fading_feedback
  height =
    (if feedback <= fading_feedback { min(wanted, fading) } else { wanted }) / (unity * unity)
  i32(if returned < 0 { -height } else { height })
}
