// Keeps track of which point of the loop is under the record head.
import ./units { Cells, Fraction, Speed, steps_per_cell }

pub type Transport {
  pub readonly length: Cells,
  pub readonly cell: Cells,
  pub readonly fraction: Fraction,
} where cell < length

pub fn Transport.new(length: Cells) -> Transport {
  require length > 0
  claim result.length == length and result.position() == 0

  Transport { length, cell: 0, fraction: 0 }
}

// Moves the tape for one sample, and returns whether that brought it to a new cell.
pub fn Transport.advance(edit self, speed: Speed) -> Bool {
  // No distance is lost or gained, even where the loop comes around.
  claim @position() == ((old self).position() + speed) % (@length * steps_per_cell)
  claim result == (old @fraction + speed >= steps_per_cell)
  claim @length == old @length

  moved = @fraction + speed
  if moved < steps_per_cell {
    @fraction = moved
    return false
  }

  @fraction = moved - steps_per_cell
  @cell = if @cell + 1 < @length { @cell + 1 } else { 0 }
  true
}

// Returns the cell that has traveled this far since it was under the record head.
pub fn Transport.cell_at(self, distance: Cells) -> Cells {
  require distance <= @length
  claim result < @length
  claim (result + distance) % @length == @cell

  if distance <= @cell { @cell - distance } else { @cell + @length - distance }
}

// The point under the record head, in steps from the start of the loop.
pub spec fn Transport.position(self) -> Int { @cell * steps_per_cell + @fraction }
