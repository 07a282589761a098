// What a cell of the tape keeps. These are laws of the ideal machine, and so of the real one, for
// any audio and any knob movements.
import ../mechanism/units { Cells, Speed, steps_per_cell }
import ../tapeecho { Movement }
import ./bare { deposits_nothing, is_bare, moving_keeps_bare, sounds_bare, wiping_leaves_it_bare }
import ./model { Model }
import ./performance { Performance, all_turned, keeps_its_loop, knobs_at, takes_a_step }
import ./strip { Strip, amplified, deposit, limited, weight }

part proofs/cells

// The tape doesn't change by being run. Until something is recorded, a head plays only the bare
// tape, on every lap and with any sound on sound.
pub proof fn an_unused_tape_stays_bare(run: Performance, heard: Int, distance: Cells) {
  require 0 <= heard < run.audio.size, run.start.strip.is_blank(), records_nothing(run, heard + 1)

  spec now = run.during(heard)
  claim now.sound(distance)
    == run.start.strip.bare_sound_at(now.strip.position - distance * steps_per_cell)

  stays_bare(run, heard + 1)
  takes_a_step(run, heard)
  keeps_its_loop(run, heard + 1)
  sounds_bare(now.strip, now.strip.position - distance * steps_per_cell)
}

// Nothing is lost on the way. Each cell that has left the record head holds all that was
// recorded on it and hasn't been wiped, as far as its own flaws let it.
pub proof fn cells_hold_their_recordings(run: Performance, count: Int) {
  require 0 <= count <= run.audio.size, run.start.strip.is_blank(), erases_fully(run)
  claim holds_its_recordings(run.after(count).strip)

  if count > 0 {
    (strip, now) = (run.before(count - 1).strip, run.during(count - 1))
    cells_hold_their_recordings(run, count - 1)
    keeps_erasing(run, count)
    wiping_keeps_cells(run.after(count - 1).strip)
    moving_keeps_cells(strip, now.motor.speed)
    recording_keeps_cells(now.strip, now.drive(run.audio[count - 1]), now.motor.speed)
  }
}

// Whatever a cell's flaws, what it carries over from the last lap loses only what the sound on
// sound knob takes. New sound adds what it would to an erased cell, unless the tape clips.
pub proof fn a_flaw_takes_its_loss_once(run: Performance, time: Int) {
  require 0 <= time < run.audio.size

  spec was = run.before(time).strip
  spec next = run.after(time + 1).strip
  spec cell = was.next_cell()
  spec last_lap = was.cell(cell - was.length) - was.bare_cell(cell)
  spec carried = amplified(last_lap, run.during(time).mixer.sound_on_sound.gain)
  spec fresh = was.finished(cell, kept: 0)
  claim was.cells.is_prefix_of(next.cells)
  claim if next.next_cell() > cell and deposit(was.recordings, cell) == 0 {
    next.cell(cell) == limited(was.bare_cell(cell) + carried)
  }

  claim if next.next_cell() > cell and -32_768 < fresh < 32_767 {
    next.cell(cell) == limited(fresh + carried)
  }

  takes_a_step(run, time)
}

// Sound on sound is off, and is never turned up.
pub spec fn erases_fully(run: Performance) -> Bool {
  run.start.mixer.sound_on_sound.is_off() and every movement in run.movements {
    not (movement.knob is :sound_on_sound(level) and level > 0)
  }
}

// Neither the input nor the feedback puts anything on the tape, for this many samples.
pub spec fn records_nothing(run: Performance, count: Int) -> Bool {
  count <= run.audio.size
    and every time in 0..count { run.during(time).drive(run.audio[time]) == 0 }
}

pub spec fn holds_its_recordings(strip: Strip) -> Bool {
  every cell in -15..strip.next_cell() { strip.cell(cell) == strip.finished(cell, kept: 0) }
}
