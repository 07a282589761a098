part of feedback

// Every feed is with its level, and both cuts are off.
spec fn is_plain(model: Model) -> Bool {
  model.cuts.bass.is_off()
    and model.cuts.treble.is_off()
    and every channel in model.mixer.heads { channel.is_following() }
}

// A knob only says where a level is going, so this holds before the levels have settled too.
proof fn knobs_stay_plain(model: Model, knobs: [Knob]) {
  require is_plain(model), every knob in knobs { not shapes_repeats(knob) }
  claim is_plain(all_turned(model, knobs))

  if knobs.size > 0 { knobs_stay_plain(model, knobs[..knobs.size - 1]) }
}

proof fn starts_plain(layout: Layout, inertia: Inertia, knobs: [Knob]) {
  require every knob in knobs { not shapes_repeats(knob) }
  claim is_plain(settled(all_turned(untouched(layout, inertia), knobs)))

  knobs_stay_plain(untouched(layout, inertia), knobs)
}

proof fn turns_stay_plain(model: Model, movements: [Movement], time: Int) {
  require is_plain(model), every movement in movements { not shapes_repeats(movement.knob) }
  claim is_plain(all_turned(model, knobs_at(movements, time)))

  if movements.size > 0 {
    turns_stay_plain(model, movements[..movements.size - 1], time)
  }
}

proof fn time_keeps_it_plain(model: Model, input: i16) {
  require is_plain(model)
  claim is_plain(model.advanced()) and is_plain(model.next(input))
}

proof fn stays_plain(run: Performance, count: Int) {
  require 0 <= count <= run.audio.size, is_plain(run.start)
  require every movement in run.movements { not shapes_repeats(movement.knob) }
  claim is_plain(run.after(count))

  if count > 0 {
    stays_plain(run, count - 1)
    turns_stay_plain(run.after(count - 1), run.movements, count - 1)
    time_keeps_it_plain(run.before(count - 1), run.audio[count - 1])
  }
}

proof fn feeds_are_levels(model: Model, count: Int) {
  require is_plain(model), 0 <= count <= model.heads.size
  claim model.total_return(count) == model.total_sound(count)
  claim model.total_feed(count) == total_level(model, count)

  if count > 0 { feeds_are_levels(model, count - 1) }
}

proof fn returns_are_limited(now: Model, loudest: Int, count: Int) {
  require 0 <= count <= now.heads.size
  require every distance in now.heads { now.sound(distance).abs() <= loudest }
  claim now.total_return(count).abs() <= loudest * now.total_feed(count)

  if count > 0 { returns_are_limited(now, loudest, count - 1) }
}

proof fn sharing_limits_gain(sum: Int, total: Int, pickup: Int, feedback: Int, loudest: Int) {
  require 0 <= pickup <= unity, feedback >= 0, loudest >= 0, sum.abs() <= loudest * total
  claim repeat_of(sum, total, pickup, feedback).abs() * unity <= loudest * feedback

  returned = sum * pickup / max(total, unity)
  product_is_within(returned, loudest * unity, feedback, feedback)
}

// Until a feed meets its level, it goes the same way at its full rate, and so runs out of room.
spec fn has_closed_in(model: Model, head: Size, samples: Int) -> Bool {
  channel = model.mixer.heads.get(head) else return false
  channel.feed_knob == :follow
    and channel.never_boosts()
    and (channel.feed >= channel.level.gain or channel.feed >= 64 * samples)
    and (channel.feed <= channel.level.gain or channel.feed <= unity - 64 * samples)
}

proof fn turns_leave_feed(model: Model, movements: [Movement], time: Int, head: Size) {
  require has_closed_in(model, head, time)
  require every movement in movements { not (movement.knob is :feed(other, _) and other == head) }
  claim has_closed_in(all_turned(model, knobs_at(movements, time)), head, time)

  if movements.size > 0 {
    turns_leave_feed(model, movements[..movements.size - 1], time, head)
  }
}

proof fn feed_closes_in(run: Performance, head: Size, count: Int) {
  require 0 <= count <= run.audio.size, has_closed_in(run.start, head, 0)
  require every movement in run.movements {
    not (movement.knob is :feed(other, _) and other == head)
  }

  claim has_closed_in(run.after(count), head, count)

  if count > 0 {
    feed_closes_in(run, head, count - 1)
    turns_leave_feed(run.after(count - 1), run.movements, count - 1, head)
    prove run.after(count).mixer == run.before(count - 1).mixer.later(1)
  }
}

// How many more samples a cut needs to be wholly at its knob's setting.
spec fn time_needed(cut: IdealCut) -> Int {
  cut.fade_left + if cut.knob == cut.filter.corner { 0 } else { 512 }
}

proof fn turns_leave_cut(model: Model, movements: [Movement], time: Int, band: Band) {
  require every movement in movements { not turns_cut(movement.knob, band) }

  spec was = cut_of(model, band)
  claim cut_of(all_turned(model, knobs_at(movements, time)), band)
    == if knobs_at(movements, time).has(:wipe) { was.wiped() } else { was }

  if movements.size > 0 {
    turns_leave_cut(model, movements[..movements.size - 1], time, band)
  }
}

proof fn cut_takes_a_step(model: Model, input: i16, band: Band) {
  spec next = cut_of(model.next(input), band)
  claim next.knob == cut_of(model, band).knob
  claim time_needed(next) == max(time_needed(cut_of(model, band)) - 1, 0)
}

proof fn cut_closes_in(run: Performance, band: Band, count: Int) {
  require 0 <= count <= run.audio.size
  require every movement in run.movements { not turns_cut(movement.knob, band) }
  claim cut_of(run.after(count), band).knob == cut_of(run.start, band).knob
  claim time_needed(cut_of(run.after(count), band)) <= max(1023 - count, 0)

  if count > 0 {
    cut_closes_in(run, band, count - 1)
    turns_leave_cut(run.after(count - 1), run.movements, count - 1, band)
    cut_takes_a_step(run.before(count - 1), run.audio[count - 1], band)
  }
}
