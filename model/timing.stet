// When sound is heard. These are laws of the ideal machine, and so of the real one, for any audio
// and any knob movements.
import ../mechanism/units { Cells, steps_per_cell }
import ../planner/rhythm { RunningSpeed, delay }
import ./bare { deposits_nothing, is_inaudible }
import ./cells { cells_hold_their_recordings, erases_fully, holds_its_recordings }
import ./performance { Performance, keeps_its_loop, takes_a_step }
import ./strip { Strip, cell_of }

part proofs/timing

pub proof fn the_motor_drives_the_tape(run: Performance, time: Int) {
  require 0 <= time < run.audio.size

  spec next = run.after(time + 1)
  claim next.motor == run.before(time).motor.next() and next.motor == run.during(time).motor
  claim next.strip.position == run.after(time).strip.position + next.motor.speed

  takes_a_step(run, time)
}

// A head is centered on the point where a sample was recorded just when the tape has traveled the
// head's distance since. At any other time, it's off by exactly the difference.
pub proof fn an_echo_arrives_with_its_tape(
  run: Performance,
  recorded: Int,
  heard: Int,
  distance: Cells,
) {
  require 0 <= recorded <= heard < run.audio.size

  spec recording =
    run.after(heard + 1).strip.recordings.get(run.start.strip.recordings.size + recorded)
  spec overshoot = run.tape_pulled(recorded, heard) - distance * steps_per_cell
  claim recording is some(made)
    and run.during(heard).sound(distance)
      == run.during(heard).strip.sound_at(made.position + overshoot)

  pulls_add_up(run, recorded, heard)
  recording_stays(run, recorded, heard + 1)
}

// Nothing is heard early or late. A head plays only the bare tape, unless a sound or a repeat was
// recorded within 32 cells of what's now under it. Sound on sound would be heard on each lap.
pub proof fn no_echo_comes_at_another_time(run: Performance, heard: Int, distance: Cells) {
  require 0 <= heard < run.audio.size, run.start.strip.is_blank(), erases_fully(run)
  require every time in 0..=heard {
    run.during(time).drive(run.audio[time]) == 0
      or (run.tape_pulled(time, heard) - distance * steps_per_cell).abs() >= 32 * steps_per_cell
  }

  spec now = run.during(heard)
  claim now.sound(distance)
    == run.start.strip.bare_sound_at(now.strip.position - distance * steps_per_cell)
  claim (run.start.strip.splice is some(joint) and joint.thump != 0) or now.sound(distance) == 0

  cells_hold_their_recordings(run, heard + 1)
  takes_a_step(run, heard)
  keeps_its_loop(run, heard + 1)
  strip = run.after(heard + 1).strip
  point = strip.position - distance * steps_per_cell
  prove every time in 0..strip.recordings.size { is_inaudible(strip.recordings[time], point) } by {
    pulls_add_up(run, time, heard)
    recording_stays(run, time, heard + 1)
  }

  is_bare_between_recordings(strip, point)
}

// Once the motor is up to speed, the tape first reaches a head at the delay that a plan states.
pub proof fn a_steady_tape_keeps_to_its_plan(
  run: Performance,
  speed: RunningSpeed,
  recorded: Int,
  heard: Int,
  distance: Cells,
) {
  require 0 <= recorded <= heard < run.audio.size, run.movements.size == 0
  require run.start.motor.speed == speed, run.start.motor.target == speed
  claim (run.tape_pulled(recorded, heard) >= distance * steps_per_cell)
    == (heard - recorded >= delay(distance, speed))

  pulls_steadily(run, recorded, heard)
}
