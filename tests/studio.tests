// Machines of the size that a studio would use, at 48 kHz.
import tapeecho { Cells, Layout, Machine, Splice, WornPatch, full_speed, unity }
import ./machines { echo_only, played }
import ./signals { click, peak, peak_time, silence }

// A click of 16,000 is filtered twice, which leaves that times the sum of the kernel's squares.
const click_peak = 12_925

test "the machine in the README's rhythm plays its plan, and then the repeats" {
  layout = Layout(48_000, [3000, 6000, 9000, 12_000], Splice { center: 30_000, reach: 100 })
  plan = tapeecho.plan_rhythm(layout, [15_000, 24_000])
  knobs = tapeecho.knobs_for(layout, plan) + [:feedback(unity / 2)]
  var machine = Machine(layout, inertia: 12_000, knobs: knobs), output = click(60_160)
  for start in 0..output.size by 256 { machine.process(edit output[start..start + 256]) }

  for time in [15_600, 23_400, 31_200, 39_000, 46_800, 54_600] {
    edit echo = output[time - 300..time + 300]
    expect peak_time(echo) == 300 and peak(echo) > 500
    echo.fill(0)
  }

  expect output == click(output.size)
}

test "each of a dozen heads on a long loop plays a sound once, at its own time and level" {
  heads = List.filled_by(12, i => Cells(12_001 * (i + 1)))
  knobs = List.filled_by(12, i => tapeecho.Knob.head(i, unity * (i + 1) / 12))
  var machine = Machine(Layout(150_000, heads), 1, knobs + [:dry(0)])
  var output = played(edit machine, click(170_000))
  for i, distance in heads {
    edit echo = output[distance - 32..distance + 32]
    expect peak_time(echo) == 32 and (peak(echo) - click_peak * (i + 1) / 12).abs() <= 1
    echo.fill(0)
  }

  expect peak(output) == 0
}

test "a heavy motor takes as long as its inertia says" {
  inertia = each(12_000, 48_000, 240_000)
  var machine = echo_only(Layout(48_000, [12_000]), inertia, 0)
  machine.turn(:speed(full_speed))
  _ = played(edit machine, silence(inertia))
  expect machine.speed() * 100 / full_speed == 63
}

test "every patch of a well-worn tape dips the sound by its own loss, on each lap" {
  worn = List.filled_by(16, i => WornPatch { center: 5000 * i + 900, reach: 400, loss: 2048 * i })
  var machine = echo_only(Layout(80_000, [9000], worn: worn.reversed()), 1, full_speed)
  output = played(edit machine, List.filled(170_000, i16(16_000)))
  for lap in 0..2 {
    for i, patch in worn {
      time = 80_000 * lap + patch.center + 9000 - 1
      expect output[time] == 16_000 - 1000 * i and output[time + 500] == 16_000
    }
  }
}
