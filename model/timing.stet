// When sound is heard. These are laws of the ideal machine, and so of the real one, for any audio
// and any knob movements.
import ../mechanism/units { Cells, Speed, steps_per_cell }
import ../planner/rhythm { RunningSpeed, delay }
import ../tapeecho { Movement }
import ./model { Model }
import ./performance { Performance, all_turned, knobs_at }
import ./strip { Recording, Strip, amplified, cell_of, deposit, limited, on_loop, weight }

part proofs/timing

// The machine during a sample, as its heads play.
pub spec fn during(run: Performance, time: Int) -> Model { run.before(time).advanced() }

// How many steps of tape the motor pulls after one sample, up to and including another.
pub spec fn travel(run: Performance, from: Int, to: Int) -> Int {
  decreases to - from

  if to <= from { 0 } else { travel(run, from, to - 1) + during(run, to).motor.speed }
}

pub proof fn the_motor_drives_the_tape(run: Performance, time: Int) {
  require 0 <= time < run.audio.size

  spec next = run.after(time + 1)
  claim next.motor == run.before(time).motor.next() and next.motor == during(run, time).motor
  claim next.strip.position == run.after(time).strip.position + next.motor.speed

  takes_a_step(run, time)
}

// A head is centered on the point where a sample was recorded just when the tape has traveled the
// head's distance since. At any other time, it's off by exactly the difference.
pub proof fn an_echo_arrives_with_its_tape(
  run: Performance,
  recorded: Int,
  heard: Int,
  distance: Cells,
) {
  require 0 <= recorded <= heard < run.audio.size

  spec recording =
    run.after(heard + 1).strip.recordings.get(run.start.strip.recordings.size + recorded)
  spec overshoot = travel(run, recorded, heard) - distance * steps_per_cell
  claim recording is some(made)
    and during(run, heard).sound(distance)
      == during(run, heard).strip.sound_at(made.position + overshoot)

  travel_adds_up(run, recorded, heard)
  recording_stays(run, recorded, heard + 1)
}

// Nothing is heard early or late. A head plays only the bare tape, unless a sound or a repeat was
// recorded within 32 cells of what's now under it. Sound on sound would be heard on each lap.
pub proof fn no_echo_comes_at_another_time(run: Performance, heard: Int, distance: Cells) {
  require 0 <= heard < run.audio.size, run.start.strip.is_blank(), erases_fully(run)
  require every time in 0..=heard {
    during(run, time).drive(run.audio[time]) == 0
      or (travel(run, time, heard) - distance * steps_per_cell).abs() >= 32 * steps_per_cell
  }

  spec now = during(run, heard)
  claim now.sound(distance)
    == run.start.strip.bare_sound_at(now.strip.position - distance * steps_per_cell)
  claim (run.start.strip.splice is some(joint) and joint.thump != 0) or now.sound(distance) == 0

  cells_hold_their_recordings(run, heard + 1)
  takes_a_step(run, heard)
  keeps_its_loop(run, heard + 1)
  strip = run.after(heard + 1).strip
  point = strip.position - distance * steps_per_cell
  prove every time in 0..strip.recordings.size { is_inaudible(strip.recordings[time], point) } by {
    travel_adds_up(run, time, heard)
    recording_stays(run, time, heard + 1)
  }

  is_bare_between_recordings(strip, point)
}

// The tape doesn't change by being run. Until something is recorded, a head plays only the bare
// tape, on every lap and with any sound on sound.
pub proof fn an_unused_tape_stays_bare(run: Performance, heard: Int, distance: Cells) {
  require 0 <= heard < run.audio.size, run.start.strip.is_blank(), records_nothing(run, heard + 1)

  spec now = during(run, heard)
  claim now.sound(distance)
    == run.start.strip.bare_sound_at(now.strip.position - distance * steps_per_cell)

  stays_bare(run, heard + 1)
  takes_a_step(run, heard)
  keeps_its_loop(run, heard + 1)
  sounds_bare(now.strip, now.strip.position - distance * steps_per_cell)
}

// Nothing is lost on the way. Each cell that has left the record head holds all that was
// recorded on it and hasn't been wiped, as far as its own flaws let it.
pub proof fn cells_hold_their_recordings(run: Performance, count: Int) {
  require 0 <= count <= run.audio.size, run.start.strip.is_blank(), erases_fully(run)
  claim holds_its_recordings(run.after(count).strip)

  if count > 0 {
    (strip, now) = (run.before(count - 1).strip, during(run, count - 1))
    cells_hold_their_recordings(run, count - 1)
    keeps_erasing(run, count)
    wiping_leaves_it_bare(run.after(count - 1).strip)
    moving_keeps_cells(strip, now.motor.speed)
    recording_keeps_cells(now.strip, now.drive(run.audio[count - 1]), now.motor.speed)
  }
}

// Whatever a cell's flaws, what it carries over from the last lap loses only what the sound on
// sound knob takes. New sound adds what it would to an erased cell, unless the tape clips.
pub proof fn a_flaw_takes_its_loss_once(run: Performance, time: Int) {
  require 0 <= time < run.audio.size

  spec was = run.before(time).strip
  spec next = run.after(time + 1).strip
  spec cell = was.next_cell()
  spec last_lap = was.cell(cell - was.length) - was.bare_cell(cell)
  spec carried = amplified(last_lap, during(run, time).mixer.sound_on_sound.gain)
  spec fresh = was.finished(cell, kept: 0)
  claim was.cells.is_prefix_of(next.cells)
  claim if next.next_cell() > cell and deposit(was.recordings, cell) == 0 {
    next.cell(cell) == limited(was.bare_cell(cell) + carried)
  }

  claim if next.next_cell() > cell and -32_768 < fresh < 32_767 {
    next.cell(cell) == limited(fresh + carried)
  }

  takes_a_step(run, time)
}

// Once the motor is up to speed, the tape first reaches a head at the delay that a plan states.
pub proof fn a_steady_tape_keeps_to_its_plan(
  run: Performance,
  speed: RunningSpeed,
  recorded: Int,
  heard: Int,
  distance: Cells,
) {
  require 0 <= recorded <= heard < run.audio.size, run.movements.size == 0
  require run.start.motor.speed == speed, run.start.motor.target == speed
  claim (travel(run, recorded, heard) >= distance * steps_per_cell)
    == (heard - recorded >= delay(distance, speed))

  travels_steadily(run, recorded, heard)
}

// Sound on sound is off, and is never turned up.
pub spec fn erases_fully(run: Performance) -> Bool {
  run.start.mixer.sound_on_sound.is_off() and every movement in run.movements {
    not (movement.knob is :sound_on_sound(level) and level > 0)
  }
}

// Neither the input nor the feedback puts anything on the tape, for this many samples.
pub spec fn records_nothing(run: Performance, count: Int) -> Bool {
  count <= run.audio.size
    and every time in 0..count { during(run, time).drive(run.audio[time]) == 0 }
}

pub spec fn holds_its_recordings(strip: Strip) -> Bool {
  every cell in -15..strip.next_cell() { strip.cell(cell) == strip.finished(cell, kept: 0) }
}
