// Wiping the tape.
import tapeecho { Knob, Layout, Machine, Movement, Sample, Splice, WornPatch, full_speed, unity }
import ./machines {
  flawed_layout, four_head_layout, four_head_machine, one_head_machine, played, played_on_copy,
}
import ./performance { Nearest, Performance }
import ./signals { burst, expect_echoes, largest_step, peak, silence, steady, tone }

fn wipe_at(at: Size) -> Movement { Movement { at, knob: :wipe } }

test "a wipe ends the repeats" {
  machine = four_head_machine([3], [:feedback(unity / 2)])
  output = played_on_copy(machine, burst(96_000), [wipe_at(18_000)])
  expect_echoes(output, [(12_000, 8000)])
  expect peak(output[18_000..]) == 0
  expect_echoes(played_on_copy(machine, burst(30_000)), [(12_000, 8000), (24_000, 4000)])
}

test "a wipe cuts off an echo that's sounding, at that very sample" {
  machine = four_head_machine([0, 1, 2, 3], [])
  output = played_on_copy(machine, burst(24_000), [wipe_at(6250)])
  expect output[..6250] == played_on_copy(machine, burst(24_000))[..6250]
  expect (output[6249] - 7391).abs() <= 73
  expect peak(output[6250..]) == 0
}

test "what's played from a wipe on echoes as usual, however the wipe is made" {
  machine = four_head_machine([0], [:feedback(unity / 2), :dry(unity)])
  input = burst(4000) + burst(11_000)
  output = played_on_copy(machine, input, [wipe_at(4000)])
  expect output[..480] == input[..480] and output[4000..4480] == input[4000..4480]
  expect_echoes(silence(480) + output[480..], [
    (3000, 8000),
    (4000, 8000),
    (7000, 8000),
    (10_000, 4000),
    (13_000, 2000),
  ])

  expect played_on_copy(machine, input, [wipe_at(4000), wipe_at(4000)]) == output

  var in_two_blocks = copy machine
  first = played(edit in_two_blocks, burst(4000))
  in_two_blocks.turn(:wipe)
  expect first + played(edit in_two_blocks, burst(11_000)) == output
}

test "a wipe leaves nothing under the record head, in the cuts or for the next lap" {
  knobs: List<Knob> = [
    :speed(full_speed * 3 / 4),
    :feedback(unity * 9 / 10),
    :sound_on_sound(unity),
    :bass_cut(8),
    :treble_cut(64),
  ]

  input = tone(20_000, 480, 8000) + silence(130_000)
  output = played_on_copy(four_head_machine([0], knobs), input, [wipe_at(20_000)])
  expect peak(output[19_000..20_000]) > 4000 and peak(output[20_000..]) == 0
}

test "a stopped tape can be wiped" {
  stop = Movement { at: 1000, knob: :speed(0) }
  start = Movement { at: 3000, knob: :speed(full_speed) }
  machine = four_head_machine([3], [])
  expect peak(played_on_copy(machine, burst(60_000), [stop, wipe_at(2000), start])) == 0
  expect_echoes(played_on_copy(machine, burst(60_000), [stop, start]), [(14_000, 8000)])
}

test "the motor carries on through a wipe" {
  var machine = Machine(four_head_layout(), 4800), audio = silence(4800)
  wipes: List<Movement> = each([], [wipe_at(2400)])
  machine.process(edit audio, [Movement { at: 0, knob: :speed(full_speed / 2) }] + wipes)
  expect machine.speed() == 11_474_283
}

test "a wipe in a block that's refused isn't made" {
  var machine = four_head_machine([3], []), block = silence(1000)
  first = played(edit machine, burst(1000))
  movements = [wipe_at(10), Movement { at: 20, knob: :head(4, unity) }]
  expect machine.process(edit block, movements) fails :no_such_head(4)
  expect_echoes(first + played(edit machine, silence(20_000)), [(12_000, 8000)])
}

fn flawed_machine(nearest: Nearest, knobs: [Knob]) -> Machine {
  Machine(flawed_layout(nearest, thump: 5000), 50, knobs)
}

test "nothing that was played before a wipe has any effect after it" (
  seed: u32,
  nearest: Nearest,
  wait: u8,
) {
  Performance { audio, movements } = Performance(seed, 1500).shaped(seed)
  at = 1 + 4 * Int(wait)
  wiping = (movements + [wipe_at(at)]).sorted_by(movement => movement.at)
  machine = flawed_machine(nearest, [:feedback(unity), :bass_cut(8), :treble_cut(64)])
  expect played_on_copy(machine, audio, wiping)[at..]
    == played_on_copy(machine, silence(at) + audio[at..], wiping)[at..]
}

test "a wipe leaves the splice, and doesn't move the tape" {
  machine = flawed_machine(32, [:dry(0), :speed(full_speed * 3 / 7), :sound_on_sound(unity)])
  at = each(1..300)
  bare = played_on_copy(machine, silence(900))
  expect peak(bare[600..]) > 4000
  expect played_on_copy(machine, tone(at, 23) + silence(900 - at), [wipe_at(at)])[at..]
    == bare[at..]
}

test "a wipe doesn't touch the dry signal, even while it glides" (seed: u32) {
  machine = flawed_machine(32, [:echo(0)])
  Performance { audio, movements } = Performance(seed, 600).with_wipes(seed)
  wiping = movements.filter(movement => movement.knob is not :echo(_))
  expect played_on_copy(machine, audio, wiping)
    == played_on_copy(machine, audio, wiping.filter(movement => movement.knob != :wipe))
}

// There's nothing on the tape yet, so all that the wipe could change is the knobs. The second turn
// of each cut is still waiting for the first to fade.
test "every glide and fade carries on through a wipe" {
  machine = Machine(Layout(100, [32, 50]), 300, [:bass_cut(4096)])
  knobs: List<Knob> = [
    :speed(full_speed / 2),
    :head(0, unity / 4),
    :feed(1, :level(0)),
    :feedback(unity),
    :bass_cut(8),
    :treble_cut(512),
    :sound_on_sound(unity / 2),
    :send(2 * unity),
    :dry(0),
    :echo(2 * unity),
  ]

  turns = knobs.map(knob => Movement { at: 0, knob })
    + [Movement { at: 50, knob: :bass_cut(none) }, Movement { at: 50, knob: :treble_cut(4096) }]

  input = silence(100) + tone(1400, 30, 3000)
  expect played_on_copy(machine, input, turns + [wipe_at(100)])
    == played_on_copy(machine, input, turns)
}

test "a machine that's built with a wipe isn't wiped again" {
  expect played_on_copy(flawed_machine(32, [:wipe]), burst(900))
    == played_on_copy(flawed_machine(32, []), burst(900))
}

test "a wipe doesn't click if the echo is turned down 512 samples before it" {
  input = steady(6000, 8000) + silence(24_000) + steady(6000, 8000) + silence(10_000)
  output = played_on_copy(one_head_machine([:feedback(unity / 2)]), input, [
    Movement { at: 14_000, knob: :echo(0) },
    wipe_at(14_512),
    Movement { at: 14_512, knob: :echo(unity) },
  ])

  expect output[13_999] == 8000 and largest_step(output[13_000..=41_000]) <= 16
  expect peak(output[14_511..=41_000]) == 0 and output[45_000] == 8000
}
