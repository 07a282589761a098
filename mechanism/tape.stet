// The loop of tape, as it moves past the heads.
import ./layout { Layout }
import ./resample { RecordHead, head_width, pick_up, trailing_cells }
import ./transport { Transport }
import ./units { Cells, Gain, Sample, Speed, clipped, scaled }
import ./wear { Coating, coat_loop }

pub type Tape {
  pub readonly transport: Transport,
  record_head: RecordHead,
  coatings: List<Coating>,

  // These are indexed by distance along the loop. The first few are repeated at the end, so that
  // the cells under a head are always side by side.
  cells: List<Sample>,
}

pub fn Tape.new(layout: Layout) -> Tape {
  Tape {
    transport: Transport.new(layout.length),
    record_head: RecordHead.new(),
    coatings: coat_loop(layout.length, layout.splice, layout.worn),
    cells: List.filled(layout.length + head_width, i16(0)),
  }
}

// Moves the tape for one sample. `kept` is how much of the last lap gets past the erase head.
pub inline fn Tape.advance(edit self, speed: Speed, kept: Gain) {
  if not @transport.advance(speed) { return }
  cell = @transport.cell_at(trailing_cells + 1)
  signal = @record_head.release() + scaled(@cells[cell], kept)
  recorded = clipped(@coatings[cell].hold(signal))
  @cells[cell] = recorded
  if cell < head_width { @cells[@transport.length + cell] = recorded }
}

// Records the sample for which the tape has just advanced at this speed.
pub inline fn Tape.record(edit self, sample: Sample, speed: Speed) {
  @record_head.record(sample, speed, @transport.fraction)
}

// Returns the signal on the tape that has traveled this far from the record head.
pub inline fn Tape.play(self, distance: Cells) -> Int {
  first = @transport.cell_at(distance + trailing_cells)
  pick_up(@cells[first..first + head_width], @transport.fraction)
}
