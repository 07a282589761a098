// The rules that take several calls to state. This file is only here for its proofs.
import ./mechanism/motor { Motor }
import ./model/model { Model }
import ./model/performance { Performance, all_turned, knobs_at, untouched }
import ./tapeecho {
  Inertia, Knob, Layout, Machine, Movement, Plan, Sample, are_acceptable, knobs_for, unity,
}

part proofs/proved

// However a performance is cut into blocks, each is accepted, every sample comes out the same, and
// the machine is left the same for whatever comes next.
pub fn block_sizes_change_nothing(
  machine: Machine,
  input: [Sample],
  movements: [Movement],
  sizes: [Size],
) -> ProofOnly<Bool> {
  claim result

  var whole = copy machine, whole_output = copy input
  whole.process(edit whole_output, movements) catch _ {
    return proof_only(not are_acceptable(machine.layout, input.size, movements))
  }

  spec performance = Performance { start: machine.model(), audio: input, movements }

  // The last block has whatever the sizes leave over.
  var cut = copy machine, cut_output = List<Sample>()
  for i in 0..sizes.size + 1 {
    invariant cut_output.is_prefix_of(whole_output) and identical(cut.layout, machine.layout)

    // Between blocks, the machine is where the model is at that sample of the whole performance.
    invariant identical(cut.model(), performance.after(cut_output.size))

    start = cut_output.size
    end = if i < sizes.size { min(start + sizes[i], input.size) } else { input.size }
    inside = movements_between(machine.layout, movements, start, end)
    var block = copy input[start..end]
    proof block_plays_its_part(
      performance,
      Performance { start: cut.model(), audio: block, movements: inside },
      start,
    )
    cut.process(edit block, inside) catch _ { return proof_only(false) }
    cut_output.append(block)
  }

  proof_only(cut_output == whole_output and identical(cut.model(), whole.model()))
}

// Returns the movements that fall in one block, timed from its start. The layout is for the claims.
fn movements_between(
  _layout: Layout,
  movements: [Movement],
  start: Size,
  end: Size,
) -> List<Movement> {
  proved require are_acceptable(_layout, 1 << 56, movements)
  claim are_acceptable(_layout, end - start, result)
  claim every time in 0..end - start { knobs_at(result, time) == knobs_at(movements, start + time) }

  var inside = List<Movement>()
  for i, movement in movements {
    // The movements that are kept stay in order.
    invariant every earlier in inside { i > 0 and start + earlier.at <= movements[i - 1].at }

    if start <= movement.at < end {
      inside.push(Movement { ..movement, at: movement.at - start })
    }
  }

  inside
}

// A machine that's built with a plan's knobs is at the plan's speed, with just the plan's heads on.
pub fn machine_for(layout: Layout, inertia: Inertia, plan: Plan) -> Machine {
  require plan.taps.all(tap => tap.head < layout.heads.size)
  claim succeeds and result.model().heads == layout.heads and result.model().strip.is_blank()
  claim succeeds and result.model().motor == Motor(plan.speed, inertia)
  claim succeeds and every head, channel in result.model().mixer.heads {
    channel.level.gain == channel.level.target
      and channel.level.gain == if plan.taps.any(tap => tap.head == head) { unity } else { 0 }
  }

  knobs = knobs_for(layout, plan)
  proof sets_each_head(untouched(layout, inertia), knobs[..layout.heads.size])
  Machine(layout, inertia, knobs)
}
