part of timing

proof fn takes_a_step(run: Performance, time: Int) {
  require 0 <= time < run.audio.size

  spec now = during(run, time)
  spec next = run.after(time + 1)
  claim now.motor == run.before(time).motor.next() and next.motor == now.motor
  claim now.mixer == run.before(time).mixer.later(1) and next.mixer == now.mixer
  claim identical(
    now.strip,
    run.before(time).strip.moved(now.motor.speed, now.mixer.sound_on_sound.gain),
  )
  claim identical(next.strip, now.strip.recorded(now.drive(run.audio[time]), now.motor.speed))
}

proof fn travel_adds_up(run: Performance, from: Int, to: Int) {
  require 0 <= from <= to < run.audio.size
  claim travel(run, from, to) == during(run, to).strip.position - during(run, from).strip.position

  if to > from {
    travel_adds_up(run, from, to - 1)
    takes_a_step(run, to - 1)
  }
}

internal proof fn keeps_its_loop(run: Performance, count: Int) {
  require 0 <= count <= run.audio.size
  claim run.after(count).strip.is_same_loop(run.start.strip)
  claim run.after(count).strip.recordings.size == run.start.strip.recordings.size + count

  if count > 0 { keeps_its_loop(run, count - 1) }
}

proof fn recording_stays(run: Performance, time: Int, count: Int) {
  require 0 <= time < count <= run.audio.size
  claim run.after(count).strip.recordings.get(run.start.strip.recordings.size + time) is some(made)
    and made.position == during(run, time).strip.position
    and (made.dose == 0 or during(run, time).drive(run.audio[time]) != 0)

  keeps_its_loop(run, count - 1)
  takes_a_step(run, count - 1)
  if count > time + 1 { recording_stays(run, time, count - 1) }
}

proof fn knobs_keep_erasing(model: Model, movements: [Movement], time: Int) {
  require model.mixer.sound_on_sound.is_off()
  require every movement in movements {
    not (movement.knob is :sound_on_sound(level) and level > 0)
  }

  claim all_turned(model, knobs_at(movements, time)).mixer.sound_on_sound.is_off()

  if movements.size > 0 {
    knobs_keep_erasing(model, movements[..movements.size - 1], time)
  }
}

proof fn keeps_erasing(run: Performance, count: Int) {
  require 0 <= count <= run.audio.size, erases_fully(run)
  claim run.after(count).mixer.sound_on_sound.is_off()

  if count > 0 {
    keeps_erasing(run, count - 1)
    knobs_keep_erasing(run.after(count - 1), run.movements, count - 1)
  }
}

proof fn moving_keeps_cells(strip: Strip, speed: Speed) {
  require holds_its_recordings(strip)
  claim holds_its_recordings(strip.moved(speed, 0))
}

proof fn recording_keeps_cells(strip: Strip, sample: Int, speed: Speed) {
  require holds_its_recordings(strip)
  claim holds_its_recordings(strip.recorded(sample, speed))

  next = strip.recorded(sample, speed)
  prove every cell in -15..next.next_cell() { next.cell(cell) == next.finished(cell, 0) } by {
    prove weight(strip.position, cell) == 0
  }
}

internal proof fn wiping_leaves_it_bare(strip: Strip) {
  claim is_bare(strip.wiped()) and holds_its_recordings(strip.wiped())

  prove every cell in -15..strip.next_cell() {
    strip.wiped().finished(cell, 0) == strip.bare_cell(cell)
  } by {
    deposits_nothing(strip.wiped().recordings, cell * steps_per_cell, cell)
  }
}

spec fn is_inaudible(recording: Recording, point: Int) -> Bool {
  recording.dose == 0 or (recording.position - point).abs() >= 32 * steps_per_cell
}

proof fn deposits_nothing(recordings: [Recording], point: Int, cell: Int) {
  require every recording in recordings { is_inaudible(recording, point) }
  require -15 <= cell - cell_of(point) <= 16
  claim deposit(recordings, cell) == 0

  if recordings.last() is some(last) {
    deposits_nothing(recordings[..recordings.size - 1], point, cell)
  }
}

proof fn is_bare_between_recordings(strip: Strip, point: Int) {
  require holds_its_recordings(strip)
  require every recording in strip.recordings { is_inaudible(recording, point) }
  claim strip.sound_at(point) == strip.bare_sound_at(point)

  first = cell_of(point) - 15
  prove every k in 0..32 { strip.cell(first + k) == strip.bare_cell(first + k) } by {
    deposits_nothing(strip.recordings, point, first + k)
  }
}

internal spec fn is_bare(strip: Strip) -> Bool {
  (every recording in strip.recordings { recording.dose == 0 })
    and every cell in -15..strip.next_cell() { strip.cell(cell) == strip.bare_cell(cell) }
}

internal proof fn sounds_bare(strip: Strip, point: Int) {
  require is_bare(strip)
  claim strip.sound_at(point) == strip.bare_sound_at(point)
}

internal proof fn moving_keeps_bare(strip: Strip, speed: Speed, kept: Int) {
  require is_bare(strip)
  claim is_bare(strip.moved(speed, kept))

  // The next cell gets no deposit, and the last lap left it only the thump, which isn't kept.
  cell = strip.next_cell()
  deposits_nothing(strip.recordings, cell * steps_per_cell, cell)
  prove on_loop(cell - strip.length, strip.length) == on_loop(cell, strip.length)
}

proof fn stays_bare(run: Performance, count: Int) {
  require 0 <= count, run.start.strip.is_blank(), records_nothing(run, count)
  claim is_bare(run.after(count).strip)

  if count > 0 {
    now = during(run, count - 1)
    stays_bare(run, count - 1)
    takes_a_step(run, count - 1)
    wiping_leaves_it_bare(run.after(count - 1).strip)
    moving_keeps_bare(run.before(count - 1).strip, now.motor.speed, now.mixer.sound_on_sound.gain)
  }
}

proof fn stays_steady(run: Performance, count: Int) {
  require 0 <= count <= run.audio.size, run.movements.size == 0, run.start.motor.gap() == 0
  claim run.after(count).motor.gap() == 0 and run.after(count).motor.speed == run.start.motor.speed

  if count > 0 {
    stays_steady(run, count - 1)
    takes_a_step(run, count - 1)
  }
}

proof fn travels_steadily(run: Performance, from: Int, to: Int) {
  require 0 <= from <= to < run.audio.size, run.movements.size == 0, run.start.motor.gap() == 0
  claim travel(run, from, to) == (to - from) * run.start.motor.speed

  if to > from {
    travels_steadily(run, from, to - 1)
    stays_steady(run, to + 1)
  }
}
