// How the electronics around the heads respond.
import ./units { NarrowGain, Speed, full_speed, unity }

// The record amplifier is clean up to half of full scale. Its ceiling leaves the tape room for the
// ripple that filtering adds to a flattened wave.
const knee = 16_384
pub const ceiling = 24_576
const bend_width = 2 * (ceiling - knee)

// What the record amplifier puts out.
pub type Drive = i16 where -ceiling <= it <= ceiling

// Rounds off a loud signal along a parabola, which keeps runaway feedback in bounds.
pub inline fn saturated(drive: i32) -> Drive {
  claim if -16_384 <= drive <= 16_384 { result == drive }
  claim if drive > 16_384 { 16_384 <= result <= min(drive, 24_576) }
  claim if drive < -16_384 { max(drive, -24_576) <= result <= -16_384 }

  limited = drive.clamp(-knee - bend_width, knee + bend_width)
  excess = max(i32(limited.abs()) - knee, 0)
  bend = excess * excess / (2 * bend_width)
  i16(if limited < 0 { limited + bend } else { limited - bend })
}

const crawl = full_speed / 64

// A head only responds to tape that's moving, so it fades out as the tape crawls to a stop.
pub fn pickup_level(speed: Speed) -> NarrowGain {
  claim (result == unity) == (64 * speed >= full_speed)
  claim if speed == 0 { result == 0 }

  i32(min(speed, crawl) * unity / crawl)
}
