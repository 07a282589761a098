import ./units { clipped, full_speed }

test "every row of the kernel adds up to 1, and can't overflow a playback head" {
  for weights in kernel {
    expect weights.sum(weight => Int(weight)) == 1 << weight_bits
    expect weights.sum(weight => Int(weight).abs()) * 32_768 < 1 << 31
  }
}

// Recording and playing each use a row, so a repeat gains at most 0.11% on its trip.
test "no row of the kernel makes any pitch more than 0.052% louder" {
  for step in 0..=100 {
    angles = List.filled_by(head_width, k => tau * F64(k * step) / 200.0)
    (cosines, sines) = (angles.map(angle => angle.cos()), angles.map(angle => angle.sin()))
    for weights in kernel {
      var real = 0.0, imaginary = 0.0
      for k, weight in weights {
        real += F64(weight) * cosines[k]
        imaginary += F64(weight) * sines[k]
      }

      expect (real * real + imaginary * imaginary).sqrt() < 1.000_52 * F64(1 << weight_bits)
    }
  }
}

// A head's signal is rounded by up to a half, and so is each cell under it. The record head's carry
// is within a half of its middle, and counts by how much more one sample is heard than the next.
// That adds up to most on a slow tape, so this is at a 64th of full speed. The margin in
// repeats.stet rests on this.
test "rounding adds less than 3.14 units on a trip" {
  set_time_limit(120s)
  for playing in kernel {
    var was = 0, changes = 0
    for apart in -head_width..=head_width {
      for phase in 0..phases by phases / 64 {
        var heard = 0
        for k in max(-apart, 0)..min(head_width - apart, head_width) {
          heard += Int(kernel[phase][k]) * playing[k + apart]
        }

        changes += (heard - was).abs()
        was = heard
      }
    }

    cells = F64(playing.sum(weight => Int(weight).abs())) / F64(1 << weight_bits)
    expect (1.0 + cells + F64(changes) / F64(1 << (2 * weight_bits))) / 2.0 < 3.14
  }
}

// A cell gains a weight times the distance that the tape just moved, which is at most one cell. So
// each bit of distance counts for no more than the largest weight in the cell that follows it.
test "no way of driving the tape can overflow the record head" {
  var curve = List.filled(phases, 0)
  for k in reverse 0..head_width {
    for weights in kernel { curve.push(Int(weights[k]).abs()) }
  }

  group = 32
  peaks = curve.chunks(group).map(weights => weights.max() else 0)
  var total = 0
  for at in 0..peaks.size {
    total += peaks[at..].first_items(phases / group + 1).max() else 0
  }

  expect total * group / phases * 32_768 < 1 << 31
}

// Records a tone of amplitude 16,000, and returns the cells. Item i is cell i - trailing_cells.
fn recorded_tone(cycles_per_sample: F64, speed: Speed) -> List<Sample> {
  var head = RecordHead.new(), cells = List<Sample>(), fraction = 0, time = 0
  while cells.size < 400 {
    time += 1
    fraction += speed
    if fraction >= steps_per_cell {
      fraction -= steps_per_cell
      cells.push(clipped(head.release()))
    }

    sample = (16_000.0 * (tau * cycles_per_sample * F64(time)).sin()).round()
    head.record(i16(sample.to_int_clamped(-16_000, 16_000)), speed, fraction)
  }

  cells
}

test "a tone can be played from any point of the tape, with errors 55 dB down" {
  speed = full_speed * each(7, 25, 61, 99, 100) / 100
  cycles_per_cell = each(0.01, 0.1, 0.2)
  cells = recorded_tone(cycles_per_cell * F64(speed) / F64(full_speed), speed)
  for cell in 64..350 {
    fraction = cell * 6_180_339 % steps_per_cell
    position = F64(cell) + F64(fraction) / F64(steps_per_cell)
    exact = 16_000.0 * (tau * cycles_per_cell * position).sin()
    expect (F64(pick_up(cells[cell..cell + head_width], fraction)) - exact).abs() < 28.0
  }
}

test "a tone that's too high for a slow tape is 60 dB down, and doesn't alias" {
  cells = recorded_tone(each(0.16, 0.2, 0.3, 0.49), full_speed * 3 / 10)
  expect cells[64..].all(cell => Int(cell).abs() <= 16)
}

test "a quiet sound survives on a slow tape" {
  var head = RecordHead.new(), last = 0
  for _ in 0..2 * head_width {
    for part in 0..64 { head.record(5, full_speed / 64, part * steps_per_cell / 64) }
    last = head.release()
  }

  expect last == 5
}
