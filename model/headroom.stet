// Why a cell's deposit always fits in the record head's 32 bits.
//
// A slow tape puts any number of samples in one cell, but each in proportion to the tape that it
// covers. So a deposit is limited by how far its cell has come through the head. What's carried
// from one sample to the next cancels out, except where the kernel moves on to another row.
//
// No sample that's recorded is louder than the record amplifier's `ceiling`.
import ../mechanism/circuit { ceiling }
import ../mechanism/resample {
  head_width, max_weight, phase_of, phases, product_is_within, total_weight, trailing_cells,
  weight_at,
}
import ../mechanism/units { Speed, steps_per_cell }
import ./strip { Recording, Strip, cell_of, deposit, weight }

// The largest of the kernel's limits, which is for the cells at a head's center.
const peak_weight = max_weight(trailing_cells)

// A budget is kept for each cell under the head, and for the one that the next move may bring in.
const budgeted_cells = head_width + 1

// `point` is where the last sample was recorded.
pub spec fn has_headroom(strip: Strip, point: Int) -> Bool {
  opaque

  first = cell_of(point) - trailing_cells
  every cell in first..first + budgeted_cells { is_in_budget(strip, point, cell) }
}

spec fn is_in_budget(strip: Strip, point: Int, cell: Int) -> Bool {
  exact = deposit(strip.recordings, cell) * steps_per_cell + strip.carry * weight(point, cell)
  exact.abs() <= budget(cell - cell_of(point) + trailing_cells, point.floor_mod(steps_per_cell))
}

// The most that the kth cell under the head can hold, times `steps_per_cell`.
spec fn budget(k: Int, fraction: Int) -> Int {
  opaque

  // This is the sum of `coming_weight` over the places that the cell has been through. Once
  // it has come to the head's center, that sum has had the peak one more time.
  has_peaked = k <= trailing_cells
  passed_weight = total_weight(head_width) - total_weight(if has_peaked { k + 1 } else { k })
  (passed_weight + if has_peaked { peak_weight } else { 0 }) * exposure(steps_per_cell)
    + coming_weight(k) * exposure(fraction)
}

// The loudest signal over this many steps, and twice the largest carry for each change of row.
spec fn exposure(steps: Int) -> Int { ceiling * steps + 2 * steps_per_cell * phase_of(steps) }

// A sample is weighed where it ends, which may be one cell further on.
spec fn coming_weight(k: Int) -> Int { max(weight_limit(k), weight_limit(k - 1)) }

spec fn weight_limit(k: Int) -> Int {
  if 0 <= k < head_width { max_weight(k) } else { 0 }
}

// The budget pays for a sample that stays in the same cell.
proof fn pays_within_cell(k: Int, from: Int, to: Int, sample: Int, carry: Int) {
  require 0 <= from <= to < steps_per_cell, sample.abs() <= ceiling, 0 <= carry < steps_per_cell
  claim gained(sample, to - from, carry, weight_at(from, k), weight_at(to, k)).abs()
    <= budget(k, to) - budget(k, from)

  gain_is_limited(sample, to - from, carry, weight_at(from, k), weight_at(to, k), coming_weight(k))
}

// It also pays for one that brings the tape to a new cell.
proof fn pays_across_cells(k: Int, from: Int, to: Int, sample: Int, carry: Int) {
  require 0 <= to <= from < steps_per_cell, sample.abs() <= ceiling, 0 <= carry < steps_per_cell
  claim gained(sample, steps_per_cell + to - from, carry, weight_at(from, k), weight_at(to, k - 1))
      .abs()
    <= budget(k - 1, to) - budget(k, from)

  least = min(coming_weight(k), coming_weight(k - 1))
  speed = steps_per_cell + to - from
  prove budget(k - 1, to) - budget(k, from)
    == coming_weight(k) * (exposure(steps_per_cell) - exposure(from))
      + coming_weight(k - 1) * exposure(to)

  product_is_within(sample * speed, ceiling * speed, weight_at(to, k - 1), least)
  product_is_within(
    carry,
    steps_per_cell,
    weight_at(to, k - 1) - weight_at(from, k),
    2 * coming_weight(k),
  )
  mul_monotonic(least, coming_weight(k), steps_per_cell - from)
  mul_monotonic(least, coming_weight(k - 1), to)
  mul_monotonic(phase_of(from), phases - 1, coming_weight(k))
}

// What one sample adds to a cell's exact deposit, as its weight changes.
spec fn gained(sample: Int, speed: Int, carry: Int, was: Int, now: Int) -> Int {
  sample * speed * now + carry * (now - was)
}

proof fn gain_is_limited(sample: Int, speed: Int, carry: Int, was: Int, now: Int, most: Int) {
  require sample.abs() <= ceiling, speed >= 0, 0 <= carry < steps_per_cell
  require was.abs() <= most, now.abs() <= most
  claim gained(sample, speed, carry, was, now).abs()
    <= ceiling * speed * most + if was == now { 0 } else { 2 * steps_per_cell * most }
}

proof fn stays_in_budget(strip: Strip, sample: Int, speed: Speed, cell: Int) {
  require sample.abs() <= ceiling, is_in_budget(strip, strip.position - speed, cell)
  claim is_in_budget(strip.recorded(sample, speed), strip.position, cell)

  (last, next) = (strip.position - speed, strip.recorded(sample, speed))
  (from, to) = (last.floor_mod(steps_per_cell), strip.position.floor_mod(steps_per_cell))
  (was, now) = (weight(last, cell), weight(strip.position, cell))
  prove deposit(next.recordings, cell) * steps_per_cell + next.carry * now
    == deposit(strip.recordings, cell) * steps_per_cell
      + strip.carry * was
      + gained(sample, speed, strip.carry, was, now)

  if cell_of(last) == cell_of(strip.position) {
    prove speed == to - from
    pays_within_cell(cell - cell_of(last) + trailing_cells, from, to, sample, strip.carry)
  } else {
    prove speed == steps_per_cell + to - from
    pays_across_cells(cell - cell_of(last) + trailing_cells, from, to, sample, strip.carry)
  }
}

pub proof fn recording_keeps_headroom(strip: Strip, sample: Int, speed: Speed) {
  require sample.abs() <= ceiling, has_headroom(strip, strip.position - speed)
  claim has_headroom(strip.recorded(sample, speed), strip.position)

  next = strip.recorded(sample, speed)
  prove every cell in strip.next_cell()..strip.next_cell() + budgeted_cells {
    is_in_budget(next, strip.position, cell)
  } by {
    if cell < strip.next_cell() + head_width {
      stays_in_budget(strip, sample, speed, cell)
    } else {
      nothing_ahead(next.recordings, strip.position, cell)
    }
  }
}

pub proof fn moving_keeps_headroom(strip: Strip, speed: Speed, kept: Int) {
  require has_headroom(strip, strip.position)
  claim has_headroom(strip.moved(speed, kept), strip.position)
}

pub proof fn blank_has_headroom(strip: Strip) {
  require strip.recordings.size == 0, strip.carry == 0
  claim has_headroom(strip, 0)
}

pub proof fn deposits_fit(strip: Strip) {
  require has_headroom(strip, strip.position)
  claim every k in 0..head_width {
    deposit(strip.recordings, strip.next_cell() + k).abs() < 1 << 31
  } by {
    product_is_within(
      strip.carry,
      steps_per_cell,
      weight(strip.position, strip.next_cell() + k),
      peak_weight,
    )
  }
}

pub proof fn nothing_ahead(recordings: [Recording], position: Int, cell: Int) {
  require every recording in recordings { recording.position <= position }
  require cell >= cell_of(position) - trailing_cells + head_width
  claim deposit(recordings, cell) == 0

  if recordings.size > 0 {
    nothing_ahead(recordings[..recordings.size - 1], position, cell)
  }
}
