// The loop of tape, as it moves past the heads.
import ../model/headroom { has_headroom }
import ../model/strip { Strip, blank_strip, cell_of, deposit, on_loop }
import ./circuit { Drive }
import ./layout { Layout }
import ./mixer { Fader }
import ./motor { Motor }
import ./resample {
  HeadSignal, RecordHead, head_width, pick_up, rounded, trailing_cells, weight_at,
}
import ./transport { Transport }
import ./units { Cells, NarrowGain, Sample, Speed, clipped, max_batch, scaled, steps_per_cell }
import ./wear { Coating, coat_loop, is_coated }

part proofs/tape

pub type Tape {
  pub readonly transport: Transport,
  record_head: RecordHead,
  coatings: List<Coating>,

  // These are indexed by distance along the loop. The first few are repeated at the end, so that
  // the cells under a head are always side by side.
  cells: List<Sample>,

  // The ideal tape that this one matches.
  pub readonly strip: ProofOnly<Strip>,
}
  claim @transport.length == @strip.length and @coatings.size == @transport.length
  claim is_coated(@coatings, @strip.splice, @strip.worn)
  claim @transport.length >= head_width and @cells.size == @transport.length + head_width
  claim every i in 0..head_width { @cells[@transport.length + i] == @cells[i] }

pub fn Tape.new(layout: Layout) -> Tape {
  claim identical(result.strip, blank_strip(layout)) and result.is_ready()

  // The splice is part of the tape, so it thumps even before it has passed the record head.
  coatings = coat_loop(layout.length, layout.splice, layout.worn)
  cells = List.filled_by(layout.length + head_width, i => coatings[i % layout.length].thump)

  // Every sample then keeps that headroom, in `pass` and `write`.
  proof headroom.blank_has_headroom(blank_strip(layout))
  Tape {
    transport: Transport.new(layout.length),
    record_head: RecordHead.new(),
    coatings,
    cells,
    strip: proof_only(blank_strip(layout)),
  }
}

// Takes off all that was recorded, even what's still under the record head. The flaws stay.
pub simd fn Tape.wipe(edit self) {
  proved require @is_ready()
  claim never panics
  claim identical(@strip, (old @strip).wiped()) and @is_ready() and @transport == old @transport

  for i, coating in @coatings { @cells[i] = coating.thump }
  for i in 0..head_width { @cells[@transport.length + i] = @coatings[i].thump }
  @record_head = RecordHead.new()
  @strip = proof_only(@strip.wiped())
}

// Where one sample left the tape.
pub data Motion { speed: Speed, transport: Transport, is_new_cell: Bool }

// Runs the motor and moves the tape for a batch, which then has to be recorded. `kept` is how much
// of the last lap gets past the erase head.
pub fn Tape.roll(edit self, edit motor: Motor, edit motions: [Motion], kept: Fader) {
  require motions.size > 0
  proved require @is_ready()
  claim never panics

  // The motor is what drives the tape.
  claim motor == (old motor).after(motions.size)
  claim every i, motion in motions { motion.speed == (old motor).after(i + 1).speed }
  claim every i, motion in motions {
    motion.ends_at(@transport.length, old @strip.position + (old motor).travel(i + 1))
  }

  // Each sample moves the tape on from the last by exactly its speed.
  spec start = old @transport
  claim every i in 0..motions.size { follows(start, motions, i) }
  claim @transport == motions[motions.size - 1].transport
  claim identical(@strip, (old @strip).moved(motions[0].speed, kept.at(0)))
  claim @is_rolled(motions)

  for i in 0..motions.size {
    invariant motor == (old motor).after(i)
    invariant is_at(@transport, @strip.length, @strip.position + (old motor).travel(i))
    invariant every j in 0..i {
      motions[j].speed == (old motor).after(j + 1).speed
        and motions[j].ends_at(@strip.length, @strip.position + (old motor).travel(j + 1))
    }

    invariant @transport == if i == 0 { start } else { motions[i - 1].transport }

    motor.run()
    proof looks_back(cell_of(@strip.position + (old motor).travel(i)) + 1, 1, @transport.length)
    is_new_cell = @transport.advance(motor.speed)
    motions[i] = Motion { speed: motor.speed, transport: @transport, is_new_cell }
  }

  prove every n in 0..=motions.size { travel(motions, n) == (old motor).travel(n) }

  // This cell only holds earlier batches' sound, and the nearest head may be about to play it.
  var head = @record_head
  @pass(motions[0], edit head, kept.at(0))
  @record_head = head
}

spec fn follows(start: Transport, motions: [Motion], i: Int) -> Bool {
  motion = motions.get(i) else return false
  before = if i == 0 { start } else { motions[i - 1].transport }
  motion.transport.length == before.length
    and motion.transport.position()
      == (before.position() + motion.speed) % (before.length * steps_per_cell)
}

// Returns the signal on the tape that has traveled this far from the record head.
pub inline fn Tape.play(self, motion: Motion, distance: Cells) -> HeadSignal {
  proved require motion.transport.length == @transport.length
    and distance + head_width <= @transport.length
  claim result == @sound(motion, distance)

  first = motion.transport.cell_at(distance + trailing_cells)
  pick_up(@cells[first..first + head_width], motion.transport.fraction)
}

// Records a sample for each motion of the last `roll`.
pub simd fn Tape.record(edit self, motions: [Motion], samples: [Drive], kept: Fader) {
  require motions.size == samples.size, samples.size <= max_batch
  proved require @is_rolled(motions)
  claim never panics
  claim identical(@strip, recorded_batch(old @strip, motions, samples, kept, motions.size))
  claim @is_ready() and @transport == old @transport

  // A local copy can stay in registers.
  var head = copy @record_head
  for i, motion in motions {
    // The strip catches up with the transport, a sample at a time.
    invariant identical(@strip, recorded_batch(old @strip, motions, samples, kept, i))
    invariant @strip.position == old @strip.position - motions[0].speed + travel(motions, max(i, 1))
    invariant has_headroom(@strip, @strip.position - if i == 0 { motions[0].speed } else { 0 })

    if i > 0 { @pass(motion, edit head, kept.at(i)) }
    @write(motion, edit head, samples[i])
  }

  @record_head = head
}

// Records one sample where this motion left the tape.
inline fn Tape.write(edit self, motion: Motion, edit head: RecordHead, sample: Drive) {
  proved require @is_stored() and holds_deposits(head, @strip)
  proved require motion.ends_at(@transport.length, @strip.position)
  proved require has_headroom(@strip, @strip.position - motion.speed)
  claim has_headroom(@strip, @strip.position)
  claim identical(@strip, (old @strip).recorded(sample, motion.speed))
  claim @is_stored() and holds_deposits(head, @strip)

  proof {
    headroom.recording_keeps_headroom(@strip, sample, motion.speed)
    headroom.deposits_fit(@strip.recorded(sample, motion.speed))
  }

  head.record(sample, motion.speed, motion.transport.fraction)
  @strip = proof_only(@strip.recorded(sample, motion.speed))
}

// Stores the cell that this motion took out from under the record head, if there is one.
inline fn Tape.pass(edit self, motion: Motion, edit head: RecordHead, kept: NarrowGain) {
  proved require @is_stored() and holds_deposits(head, @strip)
  proved require motion.ends_at(@transport.length, @strip.position + motion.speed)
  proved require has_headroom(@strip, @strip.position)
  claim has_headroom(@strip, @strip.position - motion.speed)
  claim identical(@strip, (old @strip).moved(motion.speed, kept))
  claim @is_stored() and holds_deposits(head, @strip)

  spec before: Strip = @strip

  if motion.is_new_cell {
    cell = motion.transport.cell_at(trailing_cells + 1)
    coating = @coatings[cell]

    // Only the sound is kept. The thump is added afresh, so it would build up from lap to lap.
    last_lap = i32(@cells[cell]) - coating.thump
    recorded = clipped(coating.hold(head.release()) + scaled(last_lap, kept))
    prove cell == on_loop(before.next_cell(), @transport.length) by {
      looks_back(before.cells.size + 1, 16, @transport.length)
    }

    prove recorded == before.finished(before.next_cell(), kept) by {
      looks_back(before.next_cell(), @transport.length, @transport.length)
      prove @cells[cell] == before.cell(before.next_cell() - @transport.length)
    }

    @cells[cell] = recorded
    if cell < head_width { @cells[@transport.length + cell] = recorded }
    proof storing_keeps_last_lap(
      old @cells,
      @cells,
      before,
      before.moved(motion.speed, kept),
      recorded,
    )
    proof headroom.nothing_ahead(
      before.recordings,
      before.position,
      before.next_cell() + head_width,
    )
  }

  @strip = proof_only(before.moved(motion.speed, kept))
}

// Between batches, every part of the tape matches its strip.
pub spec fn Tape.is_ready(self) -> Bool {
  @is_stored()
    and holds_deposits(@record_head, @strip)
    and has_headroom(@strip, @strip.position)
    and is_at(@transport, @transport.length, @strip.position)
}

// After a `roll`, the transport has made all of these motions, and the strip only the first.
pub spec fn Tape.is_rolled(self, motions: [Motion]) -> Bool {
  first = motions.first() else return false
  start = @strip.position - first.speed
  @is_stored()
    and holds_deposits(@record_head, @strip)
    and has_headroom(@strip, start)
    and is_at(@transport, @transport.length, start + travel(motions, motions.size))
    and every i, motion in motions {
      motion.ends_at(@transport.length, start + travel(motions, i + 1))
    }
}

pub spec fn Tape.is_stored(self) -> Bool { holds_last_lap(@cells, @strip) }

pub spec fn Motion.ends_at(self, length: Int, position: Int) -> Bool {
  is_at(@transport, length, position)
    and @is_new_cell == (cell_of(position) > cell_of(position - @speed))
}

// How far the first few motions take the tape.
pub spec fn travel(motions: [Motion], count: Int) -> Int {
  if 0 < count <= motions.size { travel(motions, count - 1) + motions[count - 1].speed } else { 0 }
}

pub spec fn Tape.sound(self, motion: Motion, distance: Cells) -> Int {
  opaque

  behind = motion.transport.cell - distance - trailing_cells
  first = if behind >= 0 { behind } else { behind + @transport.length }
  fraction = motion.transport.fraction
  rounded(range_list(0, 32).sum(k => (@cells.get(first + k) else 0) * weight_at(fraction, k)))
}

// A strip that has made the first of these motions, once the first few samples are recorded on it.
pub spec fn recorded_batch(
  start: Strip,
  motions: [Motion],
  samples: [Drive],
  kept: Fader,
  count: Int,
) -> Strip {
  require count <= motions.size, count <= samples.size, count <= max_batch

  if count <= 0 { return start }
  (i, speed) = (count - 1, motions[count - 1].speed)
  before = recorded_batch(start, motions, samples, kept, i)
  (if i == 0 { before } else { before.moved(speed, kept.at(i)) }).recorded(samples[i], speed)
}
