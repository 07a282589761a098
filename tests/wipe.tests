// Wiping the tape.
import tapeecho { Knob, Layout, Machine, Movement, Sample, full_speed, unity }
import ./signals { burst, expect_echoes, four_heads, peak, played, silence, tone }

fn wipe_at(at: Size) -> Movement { Movement { at, knob: :wipe } }

fn performed(
  take machine: Machine,
  take audio: List<Sample>,
  movements: [Movement],
) -> List<Sample> {
  machine.process(edit audio, movements)
  audio
}

test "a wipe ends the repeats" {
  machine = four_heads([3], [:feedback(unity / 2)])
  output = performed(machine, burst(96_000), [wipe_at(18_000)])
  expect_echoes(output, [(12_000, 8000)])
  expect peak(output[18_000..]) == 0
  expect_echoes(performed(machine, burst(30_000), []), [(12_000, 8000), (24_000, 4000)])
}

test "an echo that's sounding is cut off at that very sample" {
  machine = four_heads([0, 1, 2, 3], [])
  output = performed(machine, burst(24_000), [wipe_at(6250)])
  expect output[..6250] == performed(machine, burst(24_000), [])[..6250]
  expect (output[6249] - 7391).abs() <= 73
  expect peak(output[6250..]) == 0
}

test "what's played from the wipe on echoes as usual, however the wipe is made" {
  machine = four_heads([0], [:feedback(unity / 2), :dry(unity)])
  input = burst(4000) + burst(11_000)
  output = performed(machine, input, [wipe_at(4000)])
  expect output[..480] == input[..480] and output[4000..4480] == input[4000..4480]
  expect_echoes(silence(480) + output[480..], [
    (3000, 8000),
    (4000, 8000),
    (7000, 8000),
    (10_000, 4000),
    (13_000, 2000),
  ])

  expect performed(machine, input, [wipe_at(4000), wipe_at(4000)]) == output

  var in_two_blocks = copy machine
  first = played(edit in_two_blocks, burst(4000))
  in_two_blocks.turn(:wipe)
  expect first + played(edit in_two_blocks, burst(11_000)) == output
}

test "nothing is left under the record head, in the cuts or for the next lap" {
  knobs: List<Knob> = [
    :speed(full_speed * 3 / 4),
    :feedback(unity * 9 / 10),
    :sound_on_sound(unity),
    :bass_cut(8),
    :treble_cut(64),
  ]

  input = tone(20_000, 480, 8000) + silence(130_000)
  output = performed(four_heads([0], knobs), input, [wipe_at(20_000)])
  expect peak(output[19_000..20_000]) > 4000 and peak(output[20_000..]) == 0
}

test "a stopped tape can be wiped" {
  stop = Movement { at: 1000, knob: :speed(0) }
  start = Movement { at: 3000, knob: :speed(full_speed) }
  machine = four_heads([3], [])
  expect peak(performed(machine, burst(60_000), [stop, wipe_at(2000), start])) == 0
  expect_echoes(performed(machine, burst(60_000), [stop, start]), [(14_000, 8000)])
}

test "the motor carries on through a wipe" {
  var machine = Machine(Layout(48_000, [3000, 6000, 9000, 12_000]), 4800), audio = silence(4800)
  wipes: List<Movement> = each([], [wipe_at(2400)])
  machine.process(edit audio, [Movement { at: 0, knob: :speed(full_speed / 2) }] + wipes)
  expect machine.speed() == 11_474_283
}

test "a wipe in a block that's refused isn't made" {
  var machine = four_heads([3], []), block = silence(1000)
  first = played(edit machine, burst(1000))
  movements = [wipe_at(10), Movement { at: 20, knob: :head(4, unity) }]
  expect machine.process(edit block, movements) fails :no_such_head(4)
  expect_echoes(first + played(edit machine, silence(20_000)), [(12_000, 8000)])
}
