part of cells

proof fn knobs_keep_erasing(model: Model, movements: [Movement], time: Int) {
  require model.mixer.sound_on_sound.is_off()
  require every movement in movements {
    not (movement.knob is :sound_on_sound(level) and level > 0)
  }

  claim all_turned(model, knobs_at(movements, time)).mixer.sound_on_sound.is_off()

  if movements.size > 0 {
    knobs_keep_erasing(model, movements[..movements.size - 1], time)
  }
}

proof fn keeps_erasing(run: Performance, count: Int) {
  require 0 <= count <= run.audio.size, erases_fully(run)
  claim run.after(count).mixer.sound_on_sound.is_off()

  if count > 0 {
    keeps_erasing(run, count - 1)
    knobs_keep_erasing(run.after(count - 1), run.movements, count - 1)
  }
}

proof fn moving_keeps_cells(strip: Strip, speed: Speed) {
  require holds_its_recordings(strip)
  claim holds_its_recordings(strip.moved(speed, 0))
}

proof fn recording_keeps_cells(strip: Strip, sample: Int, speed: Speed) {
  require holds_its_recordings(strip)
  claim holds_its_recordings(strip.recorded(sample, speed))

  next = strip.recorded(sample, speed)
  prove every cell in -15..next.next_cell() { next.cell(cell) == next.finished(cell, 0) } by {
    prove weight(strip.position, cell) == 0
  }
}

proof fn wiping_keeps_cells(strip: Strip) {
  claim holds_its_recordings(strip.wiped())

  prove every cell in -15..strip.next_cell() {
    strip.wiped().finished(cell, 0) == strip.bare_cell(cell)
  } by {
    deposits_nothing(strip.wiped().recordings, cell * steps_per_cell, cell)
  }
}

proof fn stays_bare(run: Performance, count: Int) {
  require 0 <= count, run.start.strip.is_blank(), records_nothing(run, count)
  claim is_bare(run.after(count).strip)

  if count > 0 {
    now = run.during(count - 1)
    stays_bare(run, count - 1)
    takes_a_step(run, count - 1)
    wiping_leaves_it_bare(run.after(count - 1).strip)
    moving_keeps_bare(run.before(count - 1).strip, now.motor.speed, now.mixer.sound_on_sound.gain)
  }
}
