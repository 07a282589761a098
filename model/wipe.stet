// What a wipe does. These are laws of the ideal machine, and so of the real one, for any audio and
// any knob movements.
import ../mechanism/filter { Band }
import ../mechanism/units { Sample, steps_per_cell }
import ../tapeecho { Knob, Movement }
import ./bare { is_bare, moving_keeps_bare, sounds_bare, wiping_leaves_it_bare }
import ./cuts { IdealCut }
import ./model { Model }
import ./performance { Performance, all_turned, keeps_its_loop, knobs_at, turned }
import ./strip { Strip }

part proofs/wipe

// Two performances that differ only in what was played before a wipe are the same from it on.
pub proof fn the_past_has_no_effect(a: Performance, b: Performance, wipe: Size, time: Int) {
  require identical(a.start, b.start), a.movements == b.movements
  require a.movements.has(Movement { at: wipe, knob: :wipe })
  require wipe <= time < a.audio.size, time < b.audio.size
  require every i in wipe..=time { a.audio[i] == b.audio[i] }
  claim a.output(time) == b.output(time) and identical(a.after(time + 1), b.after(time + 1))

  agree_from_the_wipe(a, b, wipe, time)
}

// After a wipe, the output is exactly 0 until something is played, whatever is done to the knobs.
// A splice that thumps would still be heard.
pub proof fn a_wipe_leaves_silence(run: Performance, wipe: Size, time: Int) {
  require run.movements.has(Movement { at: wipe, knob: :wipe }), has_no_thump(run.start.strip)
  require wipe <= time < run.audio.size, every i in wipe..=time { run.audio[i] == 0 }
  claim run.output(time) == 0

  stays_silent(run, wipe, time)
  silence_takes_a_step(run.before(time))
}

// All along the tape, there's only the splice's thump, just as on a new one.
pub proof fn a_wipe_leaves_the_flaws(model: Model, point: Int) {
  spec strip = turned(model, :wipe).strip
  claim strip.is_same_loop(model.strip)
  claim strip.sound_at(point) == model.strip.bare_sound_at(point)

  // A wiped strip is bare, and a bare strip plays only its thump.
  wiping_leaves_it_bare(model.strip)
  sounds_bare(model.strip.wiped(), point)
}

// With or without a wipe at the start, the motor, the tape and every glide and fade go on alike.
pub proof fn a_wipe_turns_no_knob(run: Performance, count: Int) {
  require 0 <= count <= run.audio.size

  spec plain = run.after(count)
  spec wiped = Performance { ..run, start: turned(run.start, :wipe) }.after(count)
  claim wiped.motor == plain.motor and wiped.strip.position == plain.strip.position
  claim wiped.mixer == plain.mixer
  claim is_set_alike(wiped.cuts.bass, plain.cuts.bass)
  claim is_set_alike(wiped.cuts.treble, plain.cuts.treble)

  stay_alike(run, Performance { ..run, start: turned(run.start, :wipe) }, count)
}

pub proof fn two_wipes_do_what_one_does(model: Model) {
  claim identical(turned(turned(model, :wipe), :wipe), turned(model, :wipe))
}

pub spec fn has_no_thump(strip: Strip) -> Bool {
  not (strip.splice is some(joint) and joint.thump != 0)
}

// Whether two cuts are at the same point of the same fade, with the same turn waiting.
pub spec fn is_set_alike(a: IdealCut, b: IdealCut) -> Bool {
  a.knob == b.knob
    and a.filter.corner == b.filter.corner
    and a.leaving.corner == b.leaving.corner
    and a.fade_left == b.fade_left
}
