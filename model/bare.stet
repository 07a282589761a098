// Lemmas about tape that has no sound on it, because it's new, it was wiped, or nothing was
// recorded nearby. The laws of timing, of the cells and of a wipe share them.
import ../mechanism/units { Speed, steps_per_cell }
import ./strip { Recording, Strip, cell_of, deposit, on_loop }

internal spec fn is_bare(strip: Strip) -> Bool {
  (every recording in strip.recordings { recording.dose == 0 })
    and every cell in -15..strip.next_cell() { strip.cell(cell) == strip.bare_cell(cell) }
}

internal proof fn wiping_leaves_it_bare(strip: Strip) { claim is_bare(strip.wiped()) }

internal proof fn sounds_bare(strip: Strip, point: Int) {
  require is_bare(strip)
  claim strip.sound_at(point) == strip.bare_sound_at(point)
}

internal proof fn moving_keeps_bare(strip: Strip, speed: Speed, kept: Int) {
  require is_bare(strip)
  claim is_bare(strip.moved(speed, kept))

  // The next cell gets no deposit, and the last lap left it only the thump, which isn't kept.
  cell = strip.next_cell()
  deposits_nothing(strip.recordings, cell * steps_per_cell, cell)
  prove on_loop(cell - strip.length, strip.length) == on_loop(cell, strip.length)
}

// Whether a recording is too weak, or too far off, for a head that's on this point to play it.
internal spec fn is_inaudible(recording: Recording, point: Int) -> Bool {
  recording.dose == 0 or (recording.position - point).abs() >= 32 * steps_per_cell
}

internal proof fn deposits_nothing(recordings: [Recording], point: Int, cell: Int) {
  require every recording in recordings { is_inaudible(recording, point) }
  require -15 <= cell - cell_of(point) <= 16
  claim deposit(recordings, cell) == 0

  if recordings.last() is some(last) {
    deposits_nothing(recordings[..recordings.size - 1], point, cell)
  }
}
