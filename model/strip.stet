// An ideal tape, which the real one is proved to match. It's never compiled.
//
// It's one endless strip, with new cells for each lap, and its numbers have no limits. A position
// is in steps from the point that was under the record head when the machine was new.
import ../mechanism/layout { Layout }
import ../mechanism/resample { rounded, weight_at }
import ../mechanism/units { Fraction, Sample, Speed, steps_per_cell, unity }
import ../mechanism/wear { Splice, WornPatch, level_at, thump_at }

// Where a sample was recorded, and how strongly.
pub spec data Recording { position: Int, dose: Int }

pub spec type Strip {
  pub readonly length: Int,
  pub readonly splice: Splice?,
  pub readonly worn: List<WornPatch>,

  // The point that's under the record head, which is also how far the tape has traveled.
  pub readonly position: Int,
  pub readonly recordings: List<Recording>,
  pub readonly carry: Fraction,

  // The cells that have left the record head. It reaches 15 cells back, so the first is cell -15.
  pub readonly cells: List<Sample>,
}
  claim @length > 0 and @position >= 0 and @cells.size == cell_of(@position)
  claim every recording in @recordings { recording.position <= @position }

pub spec fn blank_strip(layout: Layout) -> Strip {
  Strip {
    length: layout.length,
    splice: layout.splice,
    worn: layout.worn,
    position: 0,
    recordings: [],
    carry: 0,
    cells: [],
  }
}

pub spec fn Strip.is_blank(self) -> Bool { @position == 0 and @recordings.size == 0 }

pub spec fn Strip.is_same_loop(self, other: Strip) -> Bool {
  @length == other.length and @splice == other.splice and @worn == other.worn
}

// Moves the tape for one sample. `kept` is how much of the last lap gets past the erase head.
pub spec fn Strip.moved(self, speed: Speed, kept: Int) -> Strip {
  position = @position + speed
  is_new_cell = cell_of(position) > @cells.size
  cells = if is_new_cell { @cells + [@finished(@next_cell(), kept)] } else { @cells }
  Strip { ..self, position, cells }
}

// Records a sample where the tape is now, in proportion to the tape that it covered.
pub spec fn Strip.recorded(self, sample: Int, speed: Speed) -> Strip {
  amount = sample * speed + @carry
  recording = Recording { position: @position, dose: amount.floor_div(steps_per_cell) }
  Strip { ..self, recordings: @recordings + [recording], carry: amount.floor_mod(steps_per_cell) }
}

// Every cell is bare again. Each recording keeps its place, but has no strength left.
pub spec fn Strip.wiped(self) -> Strip {
  Strip {
    ..self,
    recordings: @recordings.map(recording => Recording { ..recording, dose: 0 }),
    carry: 0,
    cells: range_list(-15, @next_cell()).map(cell => @bare_cell(cell)),
  }
}

// What a playback head picks up when it's centered on this point.
pub spec fn Strip.sound_at(self, point: Int) -> Int {
  opaque

  first = cell_of(point) - 15
  rounded(range_list(0, 32).sum(k => @cell(first + k) * weight(point, first + k)))
}

// What it would pick up there if nothing had been recorded.
pub spec fn Strip.bare_sound_at(self, point: Int) -> Int {
  first = cell_of(point) - 15
  rounded(range_list(0, 32).sum(k => @bare_cell(first + k) * weight(point, first + k)))
}

// With no sound on it, a cell holds only its part of the splice's thump, the same on each lap.
pub spec fn Strip.bare_cell(self, cell: Int) -> Sample {
  limited(thump_at(@length, @splice, on_loop(cell, @length)))
}

// A cell is bare until it has left the record head.
pub spec fn Strip.cell(self, cell: Int) -> Sample { @cells.get(cell + 15) else @bare_cell(cell) }

// The cell that will be the next to leave the record head.
pub spec fn Strip.next_cell(self) -> Int { @cells.size - 15 }

// A cell holds its recordings, as far as its flaws let it, and what's kept of the last lap's sound.
pub spec fn Strip.finished(self, cell: Int, kept: Int) -> Sample {
  opaque

  last_lap = @cell(cell - @length) - @bare_cell(cell)
  place = on_loop(cell, @length)
  level = level_at(@length, @splice, @worn, place)
  fresh = amplified(rounded(deposit(@recordings, cell)), level)
  limited(fresh + amplified(last_lap, kept) + thump_at(@length, @splice, place))
}

// The total of what these recordings put in one cell.
pub spec fn deposit(recordings: [Recording], cell: Int) -> Int {
  last = recordings.last() else return 0
  deposit(recordings[..recordings.size - 1], cell) + last.dose * weight(last.position, cell)
}

// How strongly a head that's centered on a point touches a cell. Recording and playing share it.
pub spec fn weight(point: Int, cell: Int) -> Int {
  weight_at(point.floor_mod(steps_per_cell), cell - cell_of(point) + 15)
}

pub spec fn cell_of(point: Int) -> Int { point.floor_div(steps_per_cell) }

// The cell of the loop that a cell of the strip stands for.
pub spec fn on_loop(cell: Int, length: Int) -> Int {
  opaque

  require length > 0
  claim 0 <= result < length

  cell.floor_mod(length)
}

pub spec fn amplified(signal: Int, gain: Int) -> Int { signal * gain / unity }

pub spec fn limited(signal: Int) -> Sample { i16(max(-32_768, min(signal, 32_767))) }
