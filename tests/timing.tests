// When echoes arrive, and at what pitch.
import tapeecho { Layout, full_speed }
import ./machines { echo_only, played }
import ./signals { click, cycles, peak, peak_time, silence, tone }

test "an echo is late by the head's distance over the speed" {
  distance = each(32, 333, 968)
  slowdown = each(1, 2, 5)
  var machine = echo_only(Layout(1000, [distance]), 1, full_speed / slowdown)
  expect peak_time(played(edit machine, click(1000 * slowdown))) == distance * slowdown
}

test "each head plays a sound once, wherever on the loop it was recorded" {
  var machine = echo_only(Layout(300, [50, 200]), 1, full_speed)
  _ = played(edit machine, silence(each(0, 10, 120, 285, 299, 300)))
  output = played(edit machine, click(700))
  expect output[50] > 12_000 and output[20..80] == output[170..230]
  expect peak(output[82..168]) == 0 and peak(output[232..]) == 0
}

type Brisk = Int where full_speed / 4 <= it <= full_speed

test "an echo arrives with its tape, however the motor is driven" (
  start: Brisk,
  targets: [Brisk; 6],
  lag: u8,
) {
  var machine = echo_only(Layout(500, [200]), Int(lag) + 1, start)
  var output = played(edit machine, click(1)), traveled = 0, arrival = 0
  for time in 1..900 {
    if time % 150 == 20 { machine.turn(:speed(targets[time / 150])) }
    output.append(played(edit machine, silence(1)))
    if traveled < 200 * full_speed { arrival = time }
    traveled += machine.speed()
  }

  // The tape gets there between two samples, and the peak is at one of them.
  expect arrival - 1 <= peak_time(output) <= arrival
}

test "a change of speed bends what's on the tape, but not what's recorded afterward" {
  (speed, bent_cycles) = each((full_speed, 40), (full_speed / 4, 10))
  var machine = echo_only(Layout(2000, [1000]), 1, full_speed / 2)
  _ = played(edit machine, tone(4001, 40))  // It ends at a zero, so its crests play on samples.
  machine.turn(:speed(speed))
  output = played(edit machine, tone(6000, 40))
  expect cycles(output[5..806]) == bent_cycles
  expect cycles(output[5005..5806]) == 20
  expect (peak(output[5..806]) - 10_000).abs() < 10 and (peak(output[5005..]) - 10_000).abs() < 10
}

test "a sluggish motor makes a change of speed a glide in pitch" {
  var machine = echo_only(Layout(9000, [4000]), 2000, full_speed)
  _ = played(edit machine, tone(4100, 10))
  machine.turn(:speed(full_speed / 4))
  output = played(edit machine, silence(4000))

  // The integral of 25 + 75 exp(-t / 2) over each unit of time.
  for i, expected in [84.0, 60.8, 46.7, 38.2] {
    expect (F64(cycles(output[i * 1000..(i + 1) * 1000])) - expected).abs() <= 1.0
  }
}
