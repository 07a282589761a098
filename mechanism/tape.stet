// The loop of tape, as it moves past the heads.
import ./layout { Layout }
import ./mixer { Fader }
import ./motor { Motor }
import ./resample { HeadSignal, RecordHead, head_width, pick_up, trailing_cells }
import ./transport { Transport }
import ./units { Cells, NarrowGain, Sample, Speed, clipped, max_batch, scaled, steps_per_cell }
import ./wear { Coating, coat_loop }

pub type Tape {
  transport: Transport,
  record_head: RecordHead,
  coatings: List<Coating>,

  // These are indexed by distance along the loop. The first few are repeated at the end, so that
  // the cells under a head are always side by side.
  cells: List<Sample>,
}

pub fn Tape.new(layout: Layout) -> Tape {
  Tape {
    transport: Transport.new(layout.length),
    record_head: RecordHead.new(),
    coatings: coat_loop(layout.length, layout.splice, layout.worn),
    cells: List.filled(layout.length + head_width, i16(0)),
  }
}

// Where one sample left the tape.
pub data Motion { speed: Speed, transport: Transport, is_new_cell: Bool }

// Runs the motor and moves the tape for a batch, which then has to be recorded. `kept` is how much
// of the last lap gets past the erase head.
pub fn Tape.roll(edit self, edit motor: Motor, edit motions: [Motion], kept: Fader) {
  require motions.size > 0

  // Each sample moves the tape on from the last by exactly its speed.
  spec start = old @transport
  claim every i in 0..motions.size { follows(start, motions, i) }
  claim @transport == motions[motions.size - 1].transport

  for i in 0..motions.size {
    invariant @transport == if i == 0 { start } else { motions[i - 1].transport }

    motor.run()
    is_new_cell = @transport.advance(motor.speed)
    motions[i] = Motion { speed: motor.speed, transport: @transport, is_new_cell }
  }

  // This cell only holds earlier batches' sound, and the nearest head may be about to play it.
  if motions[0].is_new_cell { @store(motions[0], @record_head.release(), kept.at(0)) }
}

spec fn follows(start: Transport, motions: [Motion], i: Int) -> Bool {
  motion = motions.get(i) else return false
  before = if i == 0 { start } else { motions[i - 1].transport }
  motion.transport.length == before.length
    and motion.transport.position()
      == (before.position() + motion.speed) % (before.length * steps_per_cell)
}

// Returns the signal on the tape that has traveled this far from the record head.
pub inline fn Tape.play(self, motion: Motion, distance: Cells) -> HeadSignal {
  first = motion.transport.cell_at(distance + trailing_cells)
  pick_up(@cells[first..first + head_width], motion.transport.fraction)
}

// Records a sample for each motion of the last `roll`.
pub simd fn Tape.record(edit self, motions: [Motion], samples: [Sample], kept: Fader) {
  require motions.size == samples.size, samples.size <= max_batch

  // A local copy can stay in registers.
  var head = copy @record_head
  for i, motion in motions {
    if i > 0 and motion.is_new_cell { @store(motion, head.release(), kept.at(i)) }
    head.record(samples[i], motion.speed, motion.transport.fraction)
  }

  @record_head = head
}

// Writes the cell that this motion took out from under the record head.
inline fn Tape.store(edit self, motion: Motion, signal: HeadSignal, kept: NarrowGain) {
  cell = motion.transport.cell_at(trailing_cells + 1)
  recorded = clipped(@coatings[cell].hold(signal + scaled(@cells[cell], kept)))
  @cells[cell] = recorded
  if cell < head_width { @cells[@transport.length + cell] = recorded }
}
