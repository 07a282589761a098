// How the loop and its record head stand for the endless strip.
part of tape

// The loop holds the last lap of the strip.
pub spec fn holds_last_lap(cells: [Sample], strip: Strip) -> Bool {
  opaque

  length = strip.length
  cells.size >= length and every cell in strip.next_cell() - length..strip.next_cell() {
    cells[on_loop(cell, length)] == strip.cell(cell)
  }
}

// The record head holds the cells that aren't finished.
spec fn holds_deposits(head: RecordHead, strip: Strip) -> Bool {
  opaque

  head.carry == strip.carry and every k in 0..head_width {
    head.sums[k] == deposit(strip.recordings, strip.next_cell() + k)
  }
}

spec fn is_at(transport: Transport, length: Int, position: Int) -> Bool {
  transport.length == length
    and transport.cell == on_loop(cell_of(position), length)
    and transport.fraction == position.floor_mod(steps_per_cell)
}

proof fn looks_back(cell: Int, distance: Int, length: Int) {
  require 0 <= distance <= length, length > 0

  spec behind = on_loop(cell, length) - distance
  claim on_loop(cell - distance, length) == if behind >= 0 { behind } else { behind + length }
}

proof fn storing_keeps_last_lap(
  before: [Sample],
  after: [Sample],
  strip: Strip,
  next: Strip,
  stored: Sample,
) {
  spec length = strip.length

  require holds_last_lap(before, strip), before.size >= length, after.size >= length
  require next.is_same_loop(strip), next.cells == strip.cells + [stored]
  require every i in 0..length {
    after[i] == if i == on_loop(strip.next_cell(), length) { stored } else { before[i] }
  }

  claim holds_last_lap(after, next)
}

// A head that's clear of the cells that aren't stored yet plays what any later strip has there.
pub proof fn plays_the_strip(tape: Tape, later: Strip, motion: Motion, distance: Cells) {
  spec length = tape.transport.length
  spec point = later.position - distance * steps_per_cell

  require tape.is_stored(), motion.ends_at(length, later.position)
  require later.is_same_loop(tape.strip), tape.strip.cells.is_prefix_of(later.cells)
  require later.cells.size - tape.strip.cells.size + 32 <= distance <= length - 32

  claim tape.sound(motion, distance) == later.sound_at(point)

  first = later.cells.size - distance - 15
  start = on_loop(first, tape.transport.length)
  here = later.position - distance * steps_per_cell
  looks_back(later.cells.size, distance + 15, tape.transport.length)
  prove every k in 0..32 { tape.cells[start + k] == later.cell(first + k) }

  prove cell_of(here) - 15 == first and here.floor_mod(steps_per_cell) == motion.transport.fraction
}
