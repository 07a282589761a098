// An ideal machine, which the real one is proved to match. It's never compiled.
//
// It takes one sample at a time, and so knows nothing of blocks or batches.
import ../mechanism/circuit { Drive, pickup_level, saturated }
import ../mechanism/mixer { Mixer }
import ../mechanism/motor { Motor }
import ../mechanism/units { Cells, Sample, steps_per_cell, unity }
import ./cuts { IdealCuts }
import ./strip { Strip, amplified, limited }

pub spec data Model {
  heads: List<Cells>,
  motor: Motor,
  mixer: Mixer,
  cuts: IdealCuts,
  strip: Strip,
} where heads.size == mixer.heads.size

// The machine one sample later.
pub spec fn Model.next(self, input: Sample) -> Model { @advanced().recorded(input) }

// What it puts out for that sample.
pub spec fn Model.output(self, input: Sample) -> Sample {
  opaque

  now = @advanced()
  limited(amplified(input, now.mixer.dry.gain) + amplified(now.echo(), now.mixer.echo.gain))
}

// In each sample, the motor and the faders move first, and the motor pulls the tape.
pub spec fn Model.advanced(self) -> Model {
  opaque

  (motor, mixer) = (@motor.next(), @mixer.later(1))
  Model { ..self, motor, mixer, strip: @strip.moved(motor.speed, mixer.sound_on_sound.gain) }
}

// Then the input is recorded, with what the cuts leave of the feedback.
pub spec fn Model.recorded(self, input: Sample) -> Model {
  opaque

  Model { ..self, cuts: @cuts.next(@repeat()), strip: @strip.recorded(@drive(input), @motor.speed) }
}

// The machine with no sound left in it.
pub spec fn Model.wiped(self) -> Model {
  Model { ..self, cuts: @cuts.wiped(), strip: @strip.wiped() }
}

pub spec fn Model.drive(self, input: Sample) -> Drive {
  opaque

  signal = amplified(input, @mixer.send.gain) + @cuts.output(@repeat())

  // The amplifier is flat beyond this.
  saturated(i32(signal.clamp(-32_768, 32_768)))
}

// What the heads feed back.
pub spec fn Model.repeat(self) -> Int {
  opaque

  (total_return, total_feed) = (@total_return(@heads.size), @total_feed(@heads.size))
  repeat_of(total_return, total_feed, pickup_level(@motor.speed), @mixer.feedback.gain)
}

// Feeds that add up to more than unity share the feedback. At up to 99.8%, a repeat is no more than
// 99.8% of what's left when 3.15 units are taken off their return. Both numbers are in 32,768ths
// here, and mechanism/repeats.stet says why they're needed.
pub spec fn repeat_of(total_return: Int, total_feed: Int, pickup: Int, feedback: Int) -> Int {
  returned = total_return * pickup / max(total_feed, unity)
  wanted = returned * feedback
  most = max(returned.abs() - 103_219, 0) * 32_702
  (if feedback <= 32_702 { wanted.clamp(-most, most) } else { wanted }) / (unity * unity)
}

pub spec fn Model.echo(self) -> Int {
  amplified(@total_sound(@heads.size) / unity, pickup_level(@motor.speed))
}

// A head plays the point that has traveled exactly its distance from the record head.
pub spec fn Model.sound(self, distance: Int) -> Int {
  @strip.sound_at(@strip.position - distance * steps_per_cell)
}

// What the first few heads play together, each at its own level, in 32,768ths.
pub spec fn Model.total_sound(self, count: Int) -> Int {
  if not 0 < count <= @heads.size { return 0 }
  @total_sound(count - 1) + @sound(@heads[count - 1]) * @mixer.heads[count - 1].level.gain
}

// What they return to the record head together, each at its own feed, in 32,768ths.
pub spec fn Model.total_return(self, count: Int) -> Int {
  if not 0 < count <= @heads.size { return 0 }
  @total_return(count - 1) + @sound(@heads[count - 1]) * @mixer.heads[count - 1].feed
}

pub spec fn Model.total_feed(self, count: Int) -> Int {
  if not 0 < count <= @heads.size { return 0 }
  @total_feed(count - 1) + @mixer.heads[count - 1].feed
}

// The machine after the first few samples of this audio, if no knob is turned.
pub spec fn Model.after(self, audio: [Sample], count: Int) -> Model {
  if 0 < count <= audio.size { @after(audio, count - 1).next(audio[count - 1]) } else { self }
}
