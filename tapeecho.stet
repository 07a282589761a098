// A tape echo, with a moving loop of tape, several playback heads and a sluggish motor.
//
// Sound is stored by where it is on the tape, and not by when it was played. So a change of speed
// bends the pitch and the timing of everything that's already recorded.

pub module

import ./mechanism/batch { Batch }
import ./mechanism/cuts { Cuts }
import ./mechanism/filter
import ./mechanism/layout
import ./mechanism/mixer { Mixer }
import ./mechanism/motor { Motor }
import ./mechanism/tape { Tape }
import ./mechanism/units
import ./mechanism/wear
import ./model/model { Model }
import ./model/performance { Performance, all_turned, knobs_at, settled, turned, untouched }
import ./planner/rhythm
import ./planner/search

part proofs/tapeecho

// One sample of 16-bit mono audio, at whatever rate you use.
pub type Sample = units.Sample

// A distance along the tape. One cell passes a head in each sample at full speed.
pub type Cells = units.Cells

// From 0, which stops the tape, to `full_speed`.
pub type Speed = units.Speed
pub const full_speed = units.full_speed

// How many samples the motor takes to make 63% of a change. At 1 it follows the knob at once, but a
// jump in speed records a click, and feedback can build on those. Use 128 or more to play the knob.
pub type Inertia = motor.Inertia

// A gain of `unity` leaves a signal as it is. A Level goes from 0 to that, and a Gain to twice it.
pub type Level = units.Level
pub type Gain = units.Gain
pub const unity = units.unity

// How much of a head goes back to the record head. It's a `:level(…)` of its own, or `:follow`,
// which keeps it equal to the head's level. Feeds that add up to more than `unity` share the
// feedback, which is divided by their total.
pub type Feed = mixer.Feed

// The pitch at which a cut takes off 3 dB, from 8 to 8,192, in 32,768ths of the sample rate. At
// 48 kHz, 2,048 is 3 kHz. A cut acts only on what's fed back, once on each trip.
pub type Corner = filter.Corner

pub type Layout = layout.Layout
pub type LayoutError = layout.LayoutError
pub type Splice = wear.Splice
pub type WornPatch = wear.WornPatch

pub type RunningSpeed = rhythm.RunningSpeed
pub type SpeedRange = rhythm.SpeedRange
pub type Plan = rhythm.Plan
pub type Tap = rhythm.Tap
pub type RhythmError = rhythm.RhythmError

// A knob, and where to turn it to. `:wipe` is a button, which acts once and doesn't stay on.
pub type Knob =
  | speed(Speed)           // It starts at `full_speed`.
  | head(Size, Level)      // A head's index in the layout, and how much is heard, at first `unity`.
  | feed(Size, Feed)       // A head's index, and how much of it repeats. It starts at `:follow`.
  | feedback(Gain)         // Repeats fade up to 99.8%, and build up above `unity`. It starts at 0.
  | bass_cut(Corner?)      // Thins the repeats. It starts at `none`, which is off.
  | treble_cut(Corner?)    // Darkens the repeats. It starts at `none` too.
  | sound_on_sound(Level)  // How much of the last lap gets past the erase head. It starts at 0.
  | send(Gain)             // How much of the input is recorded. It starts at `unity`.
  | dry(Gain)              // How much of the input is in the output. It starts at `unity`.
  | echo(Gain)             // How much of the tape is in the output. It starts at `unity`.
  | wipe                   // Takes all of the recorded sound off the tape at once.

// A knob that's turned just before sample `at` of a block.
pub data Movement { at: Size, knob: Knob }

// The number is the index of the head, or of the movement.
pub type KnobError = no_such_head(Size) | outside_block(Size) | out_of_order(Size)

pub KnobError is Shown {
  fn text(self) -> Text {
    match self {
      :no_such_head(head) => "the machine has no head {head}"
      :outside_block(i) => "movement {i} is past the last sample of its block"
      :out_of_order(i) => "movement {i} is earlier than the one before it"
    }
  }
}

pub type Machine {
  pub readonly layout: Layout,
  motor: Motor,
  tape: Tape,
  mixer: Mixer,
  cuts: Cuts,
  batch: Batch,
}
  claim @tape.is_ready() and @batch.suits(@tape.transport.length)
  claim @batch.distances == @layout.heads and @mixer.heads.size == @layout.heads.size
  claim @mixer.boosts_no_head()

// The ideal machine that this one matches. The files in model/ say what that does.
internal spec fn Machine.model(self) -> Model {
  Model {
    heads: @layout.heads,
    motor: @motor,
    mixer: @mixer,
    cuts: @cuts.ideal(),
    strip: @tape.strip,
  }
}

// Builds a machine with a blank tape. These knobs are already set, and the motor is up to speed.
pub fn Machine.new(take layout: Layout, inertia: Inertia, knobs: [Knob] = []) -> Machine
    fails KnobError {
  claim never panics
  claim succeeds == every knob in knobs { has_knob(layout, knob) }
  claim if succeeds {
    identical(result.layout, layout)
      and identical(result.model(), settled(all_turned(untouched(layout, inertia), knobs)))
  }

  var machine = Machine {
    motor: Motor(full_speed, inertia),
    tape: Tape.new(layout),
    mixer: Mixer.new(layout.heads.size),
    cuts: Cuts(none, none),
    batch: Batch.new(layout),
    layout,
  }

  for i, knob in knobs {
    invariant identical(machine.model(), all_turned(untouched(old layout, inertia), knobs[..i]))

    machine.turn(knob)
  }

  machine.motor = Motor(machine.motor.target, inertia)
  machine.mixer.settle()
  machine.cuts = Cuts(machine.cuts.treble.knob, machine.cuts.bass.knob)
  machine
}

// The speed of the tape, which lags behind the knob.
pub fn Machine.speed(self) -> Speed {
  claim result == @model().motor.speed

  @motor.speed
}

// Turns a knob just before the next sample. The motor follows as its inertia allows, and a level
// or a feed glides at the rate of `unity` in 512 samples, so that it doesn't click. A cut fades
// to its new setting within 1,024 samples. A wipe has no fade, and the time that the call takes is
// in proportion to the loop's length.
pub fn Machine.turn(edit self, knob: Knob) fails KnobError {
  claim never allocates
  claim never frees
  claim never panics
  claim succeeds == has_knob(@layout, knob)
  claim identical(@model(), turned((old self).model(), knob))

  @check(knob)
  @set(knob)
}

fn Machine.check(self, knob: Knob) fails KnobError {
  if knob is :head(head, _) | :feed(head, _) and head >= @layout.heads.size {
    fail :no_such_head(head)
  }
}

fn Machine.set(edit self, knob: Knob) {
  proved require has_knob(@layout, knob)
  claim identical(@model(), turned((old self).model(), knob))

  match knob {
    :speed(speed) => @motor.target = speed
    :head(head, level) => @mixer.heads[head].level.target = i32(level)
    :feed(head, feed) => @mixer.heads[head].feed_knob = feed
    :feedback(gain) => @mixer.feedback.target = i32(gain)
    :bass_cut(corner) => @cuts.bass.knob = corner
    :treble_cut(corner) => @cuts.treble.knob = corner
    :sound_on_sound(level) => @mixer.sound_on_sound.target = i32(level)
    :send(gain) => @mixer.send.target = i32(gain)
    :dry(gain) => @mixer.dry.target = i32(gain)
    :echo(gain) => @mixer.echo.target = i32(gain)
    :wipe => {
      @tape.wipe()
      @cuts.wipe()
    }
  }
}

// Replaces a block of input with the machine's output. The block may be of any size. The movements
// have to be in order of time. If one is refused, neither the machine nor the block is changed.
pub fn Machine.process(edit self, edit block: [Sample], movements: [Movement] = [])
    fails KnobError {
  claim never allocates
  claim never frees
  claim never panics
  claim terminates
  claim if fails { identical(self, old self) and block == old block }
  claim succeeds == are_acceptable(@layout, block.size, movements)

  // It does exactly what the model does.
  spec performance = Performance { start: (old self).model(), audio: old block, movements }
  claim if succeeds {
    every time, sample in block { sample == performance.output(time) }
  }

  claim if succeeds { identical(@model(), performance.after(block.size)) }

  for i, movement in movements {
    invariant are_acceptable(@layout, block.size, movements[..i])

    @check(movement.knob)
    if movement.at >= block.size { fail :outside_block(i) }
    if i > 0 and movement.at < movements[i - 1].at { fail :out_of_order(i) }
  }

  spec ideal = Performance { start: @model(), audio: block, movements }

  var done: Size = 0
  for made, movement in movements {
    invariant done == if made == 0 { 0 } else { movements[made - 1].at }
    invariant identical(@model(), partway(ideal, made, done))
    invariant every time in 0..done { block[time] == ideal.output(time) }
    invariant every time in done..block.size { block[time] == ideal.audio[time] }

    proof { runs_between_movements(ideal, made, done, movement.at) }

    @run(edit block[done..movement.at])
    @set(movement.knob)
    done = movement.at
  }

  proof {
    runs_between_movements(ideal, movements.size, done, block.size)
    other_times_are_ignored(movements, 0, block.size)
    prove block[done..] == ideal.audio[done..block.size]
  }

  @run(edit block[done..])
}

internal spec fn are_acceptable(layout: Layout, block_size: Int, movements: [Movement]) -> Bool {
  every j, movement in movements {
    movement.at < block_size
      and has_knob(layout, movement.knob)
      and every i in 0..j { movements[i].at <= movement.at }
  }
}

spec fn has_knob(layout: Layout, knob: Knob) -> Bool {
  not (knob is :head(head, _) | :feed(head, _) and head >= layout.heads.size)
}

fn Machine.run(edit self, edit audio: [Sample]) {
  spec model = (old self).model()
  claim never panics
  claim every i, input in old audio { audio[i] == model.after(old audio, i).output(input) }
  claim identical(@model(), model.after(old audio, audio.size))

  var start: Size = 0
  while start < audio.size {
    // Between batches, the machine is where the model is after the same samples.
    invariant identical(@model(), (old self).model().after(old audio, start))
    invariant every i in 0..start {
      audio[i] == (old self).model().after(old audio, i).output((old audio)[i])
    }

    invariant every i in start..audio.size { audio[i] == (old audio)[i] }

    end = min(start + @batch.limit, audio.size)

    // A batch takes up the model's run where the last one left it.
    prove every i in start..=end {
      identical(
        @model().after(audio[start..end], i - start),
        (old self).model().after(old audio, i),
      )
    } by {
      carries_on((old self).model(), old audio, audio[start..end], start, i - start)
    }

    @batch.run(edit @motor, edit @tape, edit @mixer, edit @cuts, edit audio[start..end])
    start = end
  }
}

// Chooses a speed, and a different head for each beat, so that the worst timing error is as small
// as it can be. Within that, the heads have the least error in total for the speed, and so does the
// speed for the heads. A beat is how many samples after a sound you want its echo. This allocates,
// so call it off the audio thread.
pub fn plan_rhythm(layout: Layout, beats: [Size], speeds: SpeedRange = SpeedRange {}) -> Plan
    fails RhythmError {
  claim succeeds == (0 < beats.size <= layout.heads.size and beats.is_sorted())
  claim terminates
  claim never panics
  claim if succeeds { speeds.slowest <= result.speed <= speeds.fastest }
  claim if succeeds { result.states_its_errors(layout, beats) }
  claim if succeeds { result.is_closest(layout, beats, speeds) }
  claim if succeeds { result.wins_ties(layout, beats, speeds) }
  claim if succeeds { result.has_nearest_heads(layout, beats, speeds) }
  claim if succeeds { result.has_nearest_speed(layout, beats, speeds) }

  search.closest_plan(layout, beats, speeds)
}

// Returns the knobs that play a plan for this layout: its speed, its heads on, and the rest off.
// They leave the feeds and the cuts alone. The plan's times hold for what's recorded once the motor
// is up to speed.
pub fn knobs_for(layout: Layout, plan: Plan) -> List<Knob> {
  require plan.taps.all(tap => tap.head < layout.heads.size)
  claim result.size == layout.heads.size + 1 and result.last() == :speed(plan.speed)
  claim every head in 0..layout.heads.size {
    result[head] == :head(head, if plan.taps.any(tap => tap.head == head) { unity } else { 0 })
  }

  var knobs = List.filled_by(layout.heads.size, head => Knob.head(head, 0))
  for tap in plan.taps { knobs[tap.head] = :head(tap.head, unity) }
  knobs.push(:speed(plan.speed))
  knobs
}
