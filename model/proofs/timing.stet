part of timing

proof fn pulls_add_up(run: Performance, from: Int, to: Int) {
  require 0 <= from <= to < run.audio.size
  claim run.tape_pulled(from, to) == run.during(to).strip.position - run.during(from).strip.position

  if to > from {
    pulls_add_up(run, from, to - 1)
    takes_a_step(run, to - 1)
  }
}

proof fn recording_stays(run: Performance, time: Int, count: Int) {
  require 0 <= time < count <= run.audio.size
  claim run.after(count).strip.recordings.get(run.start.strip.recordings.size + time) is some(made)
    and made.position == run.during(time).strip.position
    and (made.dose == 0 or run.during(time).drive(run.audio[time]) != 0)

  keeps_its_loop(run, count - 1)
  takes_a_step(run, count - 1)
  if count > time + 1 { recording_stays(run, time, count - 1) }
}

proof fn is_bare_between_recordings(strip: Strip, point: Int) {
  require holds_its_recordings(strip)
  require every recording in strip.recordings { is_inaudible(recording, point) }
  claim strip.sound_at(point) == strip.bare_sound_at(point)

  first = cell_of(point) - 15
  prove every k in 0..32 { strip.cell(first + k) == strip.bare_cell(first + k) } by {
    deposits_nothing(strip.recordings, point, first + k)
  }
}

proof fn stays_steady(run: Performance, count: Int) {
  require 0 <= count <= run.audio.size, run.movements.size == 0, run.start.motor.gap() == 0
  claim run.after(count).motor.gap() == 0 and run.after(count).motor.speed == run.start.motor.speed

  if count > 0 {
    stays_steady(run, count - 1)
    takes_a_step(run, count - 1)
  }
}

proof fn pulls_steadily(run: Performance, from: Int, to: Int) {
  require 0 <= from <= to < run.audio.size, run.movements.size == 0, run.start.motor.gap() == 0
  claim run.tape_pulled(from, to) == (to - from) * run.start.motor.speed

  if to > from {
    pulls_steadily(run, from, to - 1)
    stays_steady(run, to + 1)
  }
}
