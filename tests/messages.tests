// What a caller is told when something is refused.
import tapeecho { Layout, Movement, plan_rhythm }
import ./machines { one_head_machine }
import ./signals { silence }

// What the call fails with, as it's shown, or none if it succeeds.
fn refusal<E: Shown>(call: fn() fails E) -> Text? {
  call() catch e { return "{e}" }
  none
}

test "a layout's refusal names the head that's out of order" {
  expect refusal(() => { _ = Layout(48_000, [3000, 3000]) })
    == "head 1 has to be further along than the one before it"
}

test "a knob's refusal names the head that's missing" {
  var machine = one_head_machine([])
  expect refusal(() => machine.turn(:head(1, 0))) == "the machine has no head 1"
}

test "a block's refusal names the movement that's out of order" {
  var machine = one_head_machine([]), block = silence(2)
  movements = [Movement { at: 1, knob: :echo(0) }, Movement { at: 0, knob: :echo(0) }]
  expect refusal(() => machine.process(edit block, movements))
    == "movement 1 is earlier than the one before it"
}

test "a plan's refusal says that there aren't enough heads" {
  expect refusal(() => { _ = plan_rhythm(Layout(48_000, [12_000]), [12_000, 24_000]) })
    == "each beat needs a head of its own, and there aren't enough"
}
