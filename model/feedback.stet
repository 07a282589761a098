// What comes round again. These are laws of the ideal machine, and so of the real one, for any
// audio and any knob movements.
import ../mechanism/circuit { pickup_level, saturated }
import ../mechanism/filter { Band }
import ../mechanism/layout { Layout }
import ../mechanism/mixer { Channel }
import ../mechanism/motor { Inertia }
import ../mechanism/resample { product_is_within }
import ../mechanism/units { unity }
import ../tapeecho { Knob, Movement }
import ./cuts { IdealCut, IdealFilter }
import ./model { Model, repeat_of }
import ./performance { Performance, all_turned, knobs_at, settled, turned, untouched }
import ./strip { amplified }

part proofs/feedback

// If no feed or cut is ever touched, what's recorded is the input and the echo that's heard, with
// the feedback shared by the heads' levels.
pub proof fn untouched_heads_feed_back_what_is_heard(
  layout: Layout,
  inertia: Inertia,
  knobs: [Knob],
  run: Performance,
  time: Int,
) {
  require identical(run.start, settled(all_turned(untouched(layout, inertia), knobs)))
  require every knob in knobs { not shapes_repeats(knob) }
  require every movement in run.movements { not shapes_repeats(movement.knob) }
  require 0 <= time < run.audio.size

  spec now = run.during(time)
  spec repeat = repeat_of(
    now.total_sound(now.heads.size),
    total_level(now, now.heads.size),
    pickup_level(now.motor.speed),
    now.mixer.feedback.gain,
  )

  spec signal = amplified(run.audio[time], now.mixer.send.gain) + repeat
  claim now.drive(run.audio[time]) == saturated(i32(signal.clamp(-32_768, 32_768)))

  starts_plain(layout, inertia, knobs)
  stays_plain(run, time)
  turns_stay_plain(run.after(time), run.movements, time)
  time_keeps_it_plain(run.before(time), run.audio[time])
  feeds_are_levels(run.during(time), run.during(time).heads.size)
}

// However the feeds are set, all the heads together feed back no more than the loudest would alone.
pub proof fn feeds_never_add_gain(now: Model, loudest: Int) {
  require loudest >= 0, every distance in now.heads { now.sound(distance).abs() <= loudest }
  claim now.repeat().abs() * unity <= loudest * now.mixer.feedback.gain

  returns_are_limited(now, loudest, now.heads.size)
  sharing_limits_gain(
    now.total_return(now.heads.size),
    now.total_feed(now.heads.size),
    pickup_level(now.motor.speed),
    now.mixer.feedback.gain,
    loudest,
  )
}

// A feed that's left to follow is equal to its head's level from 512 samples on, whatever is done
// to the level meanwhile.
pub proof fn a_feed_catches_up(run: Performance, head: Size, count: Int) {
  require 512 <= count <= run.audio.size, head < run.start.heads.size
  require run.start.mixer.boosts_no_head(), run.start.mixer.heads[head].feed_knob == :follow
  require every movement in run.movements {
    not (movement.knob is :feed(other, _) and other == head)
  }

  claim run.after(count).mixer.heads.get(head) is some(channel)
    and channel.feed == channel.level.gain

  feed_closes_in(run, head, count)
}

// Whatever a cut was doing when it was turned, 1,024 samples later it's wholly at its new setting.
pub proof fn a_cut_takes_full_effect(run: Performance, band: Band, count: Int, signal: Int) {
  require 1024 <= count <= run.audio.size
  require every movement in run.movements { not turns_cut(movement.knob, band) }

  spec cut = cut_of(run.after(count), band)
  claim cut.filter.corner == cut_of(run.start, band).knob
  claim cut.output(band, signal) == cut.filter.output(band, signal)
  claim if cut_of(run.start, band).knob is none { cut.output(band, signal) == signal }

  cut_closes_in(run, band, count)
}

// Once nothing comes in, a filter's average shrinks in every sample, so it can't hum on by itself.
pub proof fn a_filter_falls_silent(filter: IdealFilter, band: Band) {
  require filter.corner is not none
  claim filter.next(band, 0).average.abs() <= max(filter.average.abs() - 1, 0)
  claim if filter.average == 0 { filter.output(band, 0) == 0 }
}

pub spec fn shapes_repeats(knob: Knob) -> Bool {
  knob is :feed(_, _) | :bass_cut(_) | :treble_cut(_)
}

pub spec fn turns_cut(knob: Knob, band: Band) -> Bool {
  if band == :bass { knob is :bass_cut(_) } else { knob is :treble_cut(_) }
}

pub spec fn cut_of(model: Model, band: Band) -> IdealCut {
  if band == :bass { model.cuts.bass } else { model.cuts.treble }
}

pub spec fn total_level(model: Model, count: Int) -> Int {
  if not 0 < count <= model.heads.size { return 0 }
  total_level(model, count - 1) + model.mixer.heads[count - 1].level.gain
}
