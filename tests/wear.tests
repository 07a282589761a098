// The splice and the worn patches, as they're heard.
import tapeecho { Layout, Level, Machine, Movement, Sample, Splice, WornPatch, full_speed, unity }
import ./machines { echo_only, one_head_machine, played }
import ./signals { burst, click, crests, peak, peak_time, silence, steady, tone }

test "the splice thumps past each head in turn, once in each lap" {
  slowdown = each(1, 3)
  layout = Layout(400, [50, 200], Splice { center: 70, reach: 6, thump: 8000 })
  var machine = echo_only(layout, 1, full_speed / slowdown)
  output = played(edit machine, silence(800 * slowdown))
  var thumps = List<Int>()
  for t in 1..output.size - 1 {
    if output[t] > 100 and output[t - 1] < output[t] and output[t] > output[t + 1] {
      thumps.push(t + 1)
    }
  }

  expect thumps == [120, 270, 520, 670].map(cells => cells * slowdown)
}

test "a splice that starts out between the heads thumps from the first lap" {
  layout = Layout(1000, [300], Splice { center: each(0, 900), reach: 60, thump: 8000 })
  var machine = echo_only(layout, 1, full_speed)
  output = played(edit machine, silence(2000))
  expect peak(output) > 7900 and output[..1000] == output[1000..]
}

test "sound on sound doesn't make the splice's thump grow from lap to lap" {
  layout = Layout(1000, [300], Splice { center: 200, reach: 60, thump: 8000 })
  var erasing = echo_only(layout, 1, full_speed)
  var keeping = Machine(layout, 1, [:dry(0), :sound_on_sound(each(unity / 2, unity))])
  expect played(edit keeping, silence(10_000)) == played(edit erasing, silence(10_000))
}

test "a worn patch dips the sound when it reaches the head, though the speed is changing" {
  layout = Layout(500, [100], worn: [WornPatch { center: 200, reach: 30, loss: unity * 3 / 4 }])
  var machine = echo_only(layout, 600, full_speed), traveled = 0, dips = 0
  machine.turn(:speed(full_speed / 5))
  while traveled < 1500 * full_speed {
    sample = played(edit machine, steady(1))[0]
    traveled += machine.speed()
    cell = traveled / full_speed - 100
    if cell % 500 == 200 {
      expect 3950 < sample < 4050
      dips += 1
    } else if cell > 32 and (cell % 500 - 200).abs() > 32 {
      expect 15_950 < sample < 16_050
    }
  }

  expect dips >= 3
}

test "patches that overlap multiply, and may lie across the start of the loop" {
  patch = WornPatch { center: 0, reach: 60, loss: unity / 2 }
  var machine = echo_only(Layout(300, [100], worn: [patch, patch]), 1, full_speed)
  dip = played(edit machine, steady(500))[329..470]
  expect dip[0] == 16_000 and dip[70] == 4000 and dip == dip.reversed()
}

test "a repeat that lands on the splice is lost, and so are those that would follow it" {
  layout = Layout(1000, [100], Splice { center: 201, reach: 60 })
  var machine = Machine(layout, 1, [:dry(0), :feedback(unity)])
  output = played(edit machine, click(900))
  expect peak_time(output[150..]) == 50 and output[200] > 10_000
  expect peak(output[250..]) < 50
}

fn with_patch(loss: Level) -> Layout {
  Layout(48_000, [12_000], worn: [WornPatch { center: 24_000, reach: 4000, loss }])
}

// Plays the audio and then silence, with sound on sound, and returns the output of each lap.
fn laps(layout: Layout, kept: Level, audio: [Sample], count: Size) -> List<List<Sample>> {
  var machine = Machine(layout, 1, [:dry(0), :sound_on_sound(kept)])
  input = audio + silence(count * layout.length - audio.size)
  List.filled_by(count, lap => played(edit machine, input[lap * layout.length..][..layout.length]))
}

test "a held loop doesn't crumble on a worn patch" {
  set_time_limit(120s)
  for lap in laps(with_patch(3276), unity, tone(48_000, 48, 8000), 30) {
    expect (peak(lap[35_976..36_024]) - 7200).abs() <= 5
    expect (peak(lap[19_976..20_024]) - 8000).abs() <= 5
  }
}

test "the splice's dropout doesn't widen on a held loop" {
  set_time_limit(120s)
  layout = Layout(48_000, [12_000], Splice { center: 24_000, reach: 1000 })
  for lap in laps(layout, unity, steady(48_000, 8000), 30) {
    expect lap[30_000..42_000].count(sample => sample < 4000) == 1001
  }
}

test "new sound over a held loop takes the patch's loss, and the old loses what the knob takes" {
  (kept, levels): (Level, List<Sample>) =
    each((unity, [4000, 6000, 6000, 6000, 6000]), (unity / 2, [4000, 4000, 2000, 1000, 500]))

  audio = steady(48_000, 8000) + steady(48_000, 4000)
  expect laps(with_patch(unity / 2), kept, audio, 5).map(lap => lap[36_000]) == levels
}

test "a held loop follows the motor, and comes back an octave lower at half speed" {
  var machine = one_head_machine([:sound_on_sound(unity)])
  audio =
    played(edit machine, burst(193_000), [Movement { at: 24_000, knob: :speed(full_speed / 2) }])
  for start in [96_000, 192_000] {
    sound = audio[start..start + 960]
    expect crests(sound) == 10 and peak(sound) == 8001
  }

  expect peak(audio[12_600..=95_900]) == 0 and peak(audio[97_100..=191_900]) == 0
}
