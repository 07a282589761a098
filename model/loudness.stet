// How loud the echoes and the repeats are, however many heads share them. These are laws of the
// ideal machine, and so of the real one. Each compares it with exact arithmetic on the knobs.
import ../mechanism/circuit { pickup_level }
import ../mechanism/units { Sample, unity }
import ./model { Model, repeat_of }
import ./strip { limited }

part proofs/loudness

pub proof fn echoes_are_as_loud_as_the_knobs_say(model: Model, input: Sample) {
  spec now = model.advanced()
  spec dry = input * now.mixer.dry.gain / unity
  spec echo = heard(now, now.heads.size) * pickup_level(now.motor.speed) * now.mixer.echo.gain
    / (unity * unity * unity)

  claim (Int(model.output(input)) - limited(dry + echo)).abs() <= 4

  mixes_exactly(now, now.heads.size)
}

// Feeds that add up to more than unity share the feedback.
pub proof fn repeats_are_as_loud_as_the_knobs_say(now: Model) {
  spec repeat = fed(now, now.heads.size) * pickup_level(now.motor.speed) * now.mixer.feedback.gain
    / (max(now.total_feed(now.heads.size), unity) * unity * unity)

  claim (now.repeat() - repeat).abs() <= 4

  mixes_exactly(now, now.heads.size)
  sharing_loses_little(
    fed(now, now.heads.size) * pickup_level(now.motor.speed),
    max(now.total_feed(now.heads.size), unity),
    now.mixer.feedback.gain,
  )
}

// At up to 99.8% feedback, what's fed back is at most 99.8% of what the heads return, once the 3.14
// units that the tape's rounding can add are taken off that. So rounding can't keep a repeat going.
// mechanism/repeats.stet has the whole argument, and says why the machine takes off 3.15.
pub proof fn repeats_lose_more_than_rounding_adds(now: Model) {
  require now.mixer.feedback.gain * 1000 <= 998 * unity

  spec returned = fed(now, now.heads.size) * pickup_level(now.motor.speed)
  spec unit = max(now.total_feed(now.heads.size), unity) * unity
  claim 100_000 * now.repeat().abs() * unit <= 998 * max(100 * returned.abs() - 314 * unit, 0)

  mixes_exactly(now, now.heads.size)
  holds_a_repeat_down(
    fed(now, now.heads.size),
    now.total_feed(now.heads.size),
    pickup_level(now.motor.speed),
    now.mixer.feedback.gain,
  )
}

// The total of each head's sound times its level, for the first few heads.
pub spec fn heard(now: Model, count: Int) -> Int {
  range_list(0, count).sum(head => {
    now.sound(now.heads.get(head) else 0) * (now.mixer.heads.get(head)?.level.gain else 0)
  })
}

// The same for their feeds.
pub spec fn fed(now: Model, count: Int) -> Int {
  range_list(0, count).sum(head => {
    now.sound(now.heads.get(head) else 0) * (now.mixer.heads.get(head)?.feed else 0)
  })
}
