part of wipe

// Two machines differ in nothing but the sound that's in them. No audio or knob can change that.
spec fn are_alike(a: Model, b: Model) -> Bool {
  a.heads == b.heads
    and a.motor == b.motor
    and a.mixer == b.mixer
    and is_set_alike(a.cuts.bass, b.cuts.bass)
    and is_set_alike(a.cuts.treble, b.cuts.treble)
    and a.strip.is_same_loop(b.strip)
    and a.strip.position == b.strip.position
    and a.strip.recordings.size == b.strip.recordings.size
    and every i, recording in a.strip.recordings {
      recording.position == b.strip.recordings[i].position
    }
}

proof fn a_wipe_makes_them_the_same(a: Model, b: Model) {
  require are_alike(a, b)
  claim identical(a.wiped(), b.wiped())
}

proof fn a_knob_keeps_them_alike(a: Model, b: Model, knob: Knob) {
  require are_alike(a, b)
  claim are_alike(turned(a, knob), turned(b, knob))
}

proof fn knobs_keep_them_alike(a: Model, b: Model, knobs: [Knob]) {
  require are_alike(a, b)
  claim are_alike(all_turned(a, knobs), all_turned(b, knobs))
  claim if knobs.has(:wipe) { identical(all_turned(a, knobs), all_turned(b, knobs)) }

  if knobs.last() is some(last) {
    earlier = knobs[..knobs.size - 1]
    knobs_keep_them_alike(a, b, earlier)
    a_knob_keeps_them_alike(all_turned(a, earlier), all_turned(b, earlier), last)
    a_wipe_makes_them_the_same(all_turned(a, earlier), all_turned(b, earlier))
  }
}

proof fn audio_keeps_them_alike(a: Model, b: Model, into_a: Sample, into_b: Sample) {
  require are_alike(a, b)
  claim are_alike(a.next(into_a), b.next(into_b))

  prove are_alike(a.advanced(), b.advanced())
}

proof fn stay_alike(a: Performance, b: Performance, count: Int) {
  require are_alike(a.start, b.start), a.movements == b.movements
  require 0 <= count <= a.audio.size, count <= b.audio.size
  claim are_alike(a.after(count), b.after(count))

  if count > 0 {
    time = count - 1
    stay_alike(a, b, time)
    knobs_keep_them_alike(a.after(time), b.after(time), knobs_at(a.movements, time))
    audio_keeps_them_alike(a.before(time), b.before(time), a.audio[time], b.audio[time])
  }
}

proof fn agree_from_the_wipe(a: Performance, b: Performance, wipe: Size, time: Int) {
  require identical(a.start, b.start), a.movements == b.movements
  require knobs_at(a.movements, wipe).has(:wipe), wipe <= time < a.audio.size, time < b.audio.size
  require every i in wipe..time { a.audio[i] == b.audio[i] }
  claim identical(a.before(time), b.before(time))

  if time > wipe {
    agree_from_the_wipe(a, b, wipe, time - 1)
  } else {
    stay_alike(a, b, wipe)
    knobs_keep_them_alike(a.after(wipe), b.after(wipe), knobs_at(a.movements, wipe))
  }
}

// There's no sound on the tape or in a cut.
spec fn is_silent(model: Model) -> Bool {
  is_bare(model.strip) and is_empty(model.cuts.bass) and is_empty(model.cuts.treble)
}

spec fn is_empty(cut: IdealCut) -> Bool { cut.filter.average == 0 and cut.leaving.average == 0 }

proof fn knobs_leave_silence(model: Model, knobs: [Knob]) {
  require is_silent(model) or knobs.has(:wipe)
  claim is_silent(all_turned(model, knobs))

  // The last wipe makes it silent, and the knobs after that keep it so.
  if knobs.last() is some(last) and last != :wipe {
    knobs_leave_silence(model, knobs[..knobs.size - 1])
  }
}

proof fn heads_are_silent(now: Model, count: Int) {
  require is_bare(now.strip), has_no_thump(now.strip), 0 <= count <= now.heads.size
  claim now.total_sound(count) == 0 and now.total_return(count) == 0

  if count > 0 {
    heads_are_silent(now, count - 1)
    sounds_bare(now.strip, now.strip.position - now.heads[count - 1] * steps_per_cell)
    prove now.sound(now.heads[count - 1]) == 0
  }
}

proof fn an_empty_cut_is_silent(cut: IdealCut, band: Band) {
  require is_empty(cut)
  claim cut.output(band, 0) == 0 and is_empty(cut.next(band, 0))
}

proof fn silence_takes_a_step(model: Model) {
  require is_silent(model), has_no_thump(model.strip)
  claim model.output(0) == 0 and is_silent(model.next(0))

  now = model.advanced()
  moving_keeps_bare(model.strip, now.motor.speed, now.mixer.sound_on_sound.gain)
  heads_are_silent(now, now.heads.size)
  an_empty_cut_is_silent(now.cuts.treble, :treble)
  an_empty_cut_is_silent(now.cuts.bass, :bass)
  prove now.repeat() == 0
  prove now.drive(0) == 0
}

proof fn stays_silent(run: Performance, wipe: Size, time: Int) {
  require knobs_at(run.movements, wipe).has(:wipe), has_no_thump(run.start.strip)
  require wipe <= time < run.audio.size, every i in wipe..time { run.audio[i] == 0 }
  claim is_silent(run.before(time)) and has_no_thump(run.before(time).strip)

  keeps_its_loop(run, time)
  if time > wipe {
    stays_silent(run, wipe, time - 1)
    silence_takes_a_step(run.before(time - 1))
  }

  knobs_leave_silence(run.after(time), knobs_at(run.movements, time))
}
