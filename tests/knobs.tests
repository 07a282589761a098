// What each knob does to the sound.
import tapeecho { Layout, Machine, full_speed, unity }
import ./machines { echo_only, one_head_machine, played }
import ./signals { click, cycles, peak, peak_time, silence, steady, tone }

test "with the echo off, the input comes through untouched" (input: List<i16>) {
  var machine = Machine(Layout(64, [32]), 1, [:echo(0)])
  expect played(edit machine, input) == input
}

test "the send, the head and the echo knobs each scale the echo" {
  knobs: List<tapeecho.Knob> = [:dry(0), :send(unity / 2), :head(0, unity / 4), :echo(2 * unity)]
  var machine = Machine(Layout(500, [100]), 1, knobs)
  expect (peak(played(edit machine, tone(400, 40))[200..]) - 2500).abs() <= 2
}

test "a level glides to its setting in a straight line" {
  var machine = Machine(Layout(64, [32]), 1, [:echo(0)])
  machine.turn(:dry(0))
  output = played(edit machine, List.filled(600, i16(512)))
  expect output == List.filled_by(600, t => i16(max(511 - t, 0)))
}

test "a knob for a head that isn't there is refused" {
  layout = Layout(64, [32])
  expect Machine(layout, 1, [:head(1, 0)]) fails :no_such_head(1)
  var machine = Machine(layout, 1)
  expect machine.turn(:head(1, 0)) fails :no_such_head(1)
}

test "each repeat is one more trip to the head, with no drift" {
  var machine = Machine(Layout(250, [100]), 1, [:speed(full_speed / 2), :feedback(unity * 3 / 4)])
  output = played(edit machine, click(1800))
  for repeat in 1..=8 {
    expect peak_time(output[200 * repeat - 100..200 * repeat + 100]) == 100
  }
}

test "repeats keep the pitch that a change of speed gave them" {
  var machine = Machine(Layout(900, [400]), 1, [:speed(full_speed / 2), :feedback(unity / 2)])
  _ = played(edit machine, tone(400, 40) + silence(201))
  machine.turn(:speed(full_speed))
  output = played(edit machine, silence(1600))
  for repeat in 0..4 {
    note = output[400 * repeat + 145..400 * repeat + 246]
    expect cycles(note) == 5 and (peak(note) - (10_000 >> repeat)).abs() < 5
  }
}

test "with every knob at its top, the output clips and doesn't wrap" {
  top = 2 * unity
  knobs: List<tapeecho.Knob> = [
    :feedback(top),
    :send(top),
    :dry(top),
    :echo(top),
    :sound_on_sound(unity),
  ]

  var machine = Machine(Layout(100, [32, 50, 68]), 1, knobs)
  input = List.filled(1000, i16(each(-32_768, 32_767)))
  expect played(edit machine, input) == input
}

test "sound that isn't erased comes around again on each lap" {
  var machine = Machine(Layout(300, [100]), 1, [:dry(0), :sound_on_sound(unity)])
  output = played(edit machine, click(900))
  expect peak_time(output) == 100 and output[..600] == output[300..]
}

test "a stopped tape is silent, records nothing, and keeps its echo for later" {
  var machine = echo_only(Layout(300, [100]), 1, full_speed)
  _ = played(edit machine, tone(150, 40))
  var never_stopped = copy machine
  machine.turn(:speed(0))
  expect peak(played(edit machine, tone(1000, 17))) == 0
  machine.turn(:speed(full_speed))
  expect played(edit machine, silence(300)) == played(edit never_stopped, silence(300))
}

test "the most heads that a machine can have don't overflow its mixer" {
  layout = Layout(2200, List.filled_by(2048, i => tapeecho.Cells(100 + i)))
  var machine = Machine(layout, 1, List.filled_by(2048, head => tapeecho.Knob.head(head, 0)))
  machine.turn(:sound_on_sound(unity))
  machine.turn(:echo(2 * unity))
  machine.turn(:dry(each(0, unity)))
  loudest = List.filled(7000, i16(-32_768))
  _ = played(edit machine, loudest)
  for head in 0..2048 { machine.turn(:head(head, unity)) }
  expect played(edit machine, loudest[..520]) == loudest[..520]
}

test "the heads fade out below a 64th of full speed" {
  (slowdown, height) = each((64, 8000), (128, 4000), (256, 2000))
  var machine = echo_only(Layout(48_000, [100]), 1, full_speed / slowdown)
  expect played(edit machine, steady(50_000, 8000))[49_999] == height
}

test "the record amplifier rounds off a loud sound" {
  (level, echo): (i16, i16) = each((16_384, 16_384), (24_576, 22_528), (-32_768, -24_576))
  var machine = one_head_machine([])
  expect played(edit machine, steady(15_000, level))[14_999] == echo
}
