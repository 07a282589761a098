// What the ideal machine does with knobs, and with audio that has knob movements in it.
import ../mechanism/layout { Layout }
import ../mechanism/mixer { Mixer }
import ../mechanism/motor { Inertia, Motor }
import ../mechanism/units { Sample, full_speed }
import ../tapeecho { Knob, Movement }
import ./cuts { IdealCuts, cut_at }
import ./model { Model }
import ./strip { blank_strip }

part proofs/performance

// A machine, and what's played into it from then on.
pub spec data Performance { start: Model, audio: List<Sample>, movements: List<Movement> }

// What the machine puts out for one sample.
pub spec fn Performance.output(self, time: Int) -> Sample {
  require 0 <= time < @audio.size

  @before(time).output(@audio[time])
}

// The machine just before a sample, once that sample's knobs have been turned.
pub spec fn Performance.before(self, time: Int) -> Model {
  all_turned(@after(time), knobs_at(@movements, time))
}

// The machine during a sample, as its heads play.
pub spec fn Performance.during(self, time: Int) -> Model { @before(time).advanced() }

// The machine after this many samples.
pub spec fn Performance.after(self, count: Int) -> Model {
  if not 0 < count <= @audio.size { return @start }
  all_turned(@after(count - 1), knobs_at(@movements, count - 1)).next(@audio[count - 1])
}

// How many steps of tape the motor pulls after one sample, up to and including another.
pub spec fn Performance.tape_pulled(self, from: Int, to: Int) -> Int {
  decreases to - from

  if to <= from { 0 } else { @tape_pulled(from, to - 1) + @during(to).motor.speed }
}

pub spec fn knobs_at(movements: [Movement], time: Int) -> [Knob] {
  last = movements.last() else return []
  earlier = knobs_at(movements[..movements.size - 1], time)
  if last.at == time { earlier + [last.knob] } else { earlier }
}

pub spec fn all_turned(model: Model, knobs: [Knob]) -> Model {
  // A knob doesn't move the tape, and only a wipe changes what's on it.
  claim result.heads == model.heads
  claim identical(result.strip, if knobs.has(:wipe) { model.strip.wiped() } else { model.strip })
  claim result.motor.speed == model.motor.speed and result.motor.inertia == model.motor.inertia

  last = knobs.last() else return model
  turned(all_turned(model, knobs[..knobs.size - 1]), last)
}

pub spec fn turned(model: Model, knob: Knob) -> Model {
  opaque

  var motor = model.motor, mixer = model.mixer, cuts = model.cuts
  match knob {
    :speed(speed) => motor.target = speed
    :head(head, level) => if head < mixer.heads.size { mixer.heads[head].level.target = i32(level) }
    :feed(head, feed) => if head < mixer.heads.size { mixer.heads[head].feed_knob = feed }
    :feedback(gain) => mixer.feedback.target = i32(gain)
    :bass_cut(corner) => cuts.bass.knob = corner
    :treble_cut(corner) => cuts.treble.knob = corner
    :sound_on_sound(level) => mixer.sound_on_sound.target = i32(level)
    :send(gain) => mixer.send.target = i32(gain)
    :dry(gain) => mixer.dry.target = i32(gain)
    :echo(gain) => mixer.echo.target = i32(gain)
    :wipe => return model.wiped()
  }

  Model { ..model, motor, mixer, cuts }
}

// A machine with a blank tape, whose knobs haven't been touched.
pub spec fn untouched(layout: Layout, inertia: Inertia) -> Model {
  Model {
    heads: layout.heads,
    motor: Motor(full_speed, inertia),
    mixer: Mixer(layout.heads.size),
    cuts: IdealCuts { treble: cut_at(none), bass: cut_at(none) },
    strip: blank_strip(layout),
  }
}

// The machine with its motor, its faders and its cuts where their knobs are.
pub spec fn settled(model: Model) -> Model {
  Model {
    ..model,
    motor: Motor(model.motor.target, model.motor.inertia),
    mixer: model.mixer.later(1024),
    cuts: IdealCuts { treble: cut_at(model.cuts.treble.knob), bass: cut_at(model.cuts.bass.knob) },
  }
}
