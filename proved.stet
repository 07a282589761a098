// The rule about blocks, which takes several calls to state. This file is only here for its proofs.
import ./model/performance { Performance, knobs_at }
import ./tapeecho { Layout, Machine, Movement, Sample, are_acceptable }

// However a performance is cut into blocks, each is accepted, every sample comes out the same, and
// the machine is left the same for whatever comes next.
pub fn block_sizes_change_nothing(
  machine: Machine,
  input: [Sample],
  movements: [Movement],
  sizes: [Size],
) -> ProofOnly<Bool> {
  claim result

  var whole = copy machine, whole_output = copy input
  whole.process(edit whole_output, movements) catch _ {
    return proof_only(not are_acceptable(machine.layout, input.size, movements))
  }

  spec performance = Performance { start: machine.model(), audio: input, movements }

  // The last block has whatever the sizes leave over.
  var cut = copy machine, cut_output = List<Sample>()
  for i in 0..sizes.size + 1 {
    invariant cut_output.is_prefix_of(whole_output) and identical(cut.layout, machine.layout)
    invariant identical(cut.model(), performance.after(cut_output.size))
    invariant if i > sizes.size { cut_output.size == input.size }

    start = cut_output.size
    end = if i < sizes.size { min(start + sizes[i], input.size) } else { input.size }
    inside = movements_between(machine.layout, movements, start, end)
    var block = copy input[start..end]
    proof block_plays_its_part(
      performance,
      Performance { start: cut.model(), audio: block, movements: inside },
      start,
    )
    cut.process(edit block, inside) catch _ { return proof_only(false) }
    cut_output.append(block)
  }

  proof_only(cut_output == whole_output and identical(cut.model(), whole.model()))
}

// Returns the movements that fall in one block, timed from its start. The layout is for the claims.
fn movements_between(
  _layout: Layout,
  movements: [Movement],
  start: Size,
  end: Size,
) -> List<Movement> {
  proved require are_acceptable(_layout, 1 << 56, movements)
  claim are_acceptable(_layout, end - start, result)
  claim every time in 0..end - start { knobs_at(result, time) == knobs_at(movements, start + time) }

  var inside = List<Movement>()
  for i, movement in movements {
    invariant are_acceptable(_layout, end - start, inside)
    invariant every earlier in inside { i > 0 and start + earlier.at <= movements[i - 1].at }
    invariant every time in 0..end - start {
      knobs_at(inside, time) == knobs_at(movements[..i], start + time)
    }

    if start <= movement.at < end {
      inside.push(Movement { ..movement, at: movement.at - start })
    }
  }

  inside
}

spec fn is_block_of(whole: Performance, block: Performance, start: Int) -> Bool {
  0 <= start <= whole.audio.size - block.audio.size
    and identical(block.start, whole.after(start))
    and every time, sample in block.audio {
      sample == whole.audio[start + time]
        and knobs_at(block.movements, time) == knobs_at(whole.movements, start + time)
    }
}

proof fn block_plays_its_part(whole: Performance, block: Performance, start: Int) {
  require is_block_of(whole, block, start)
  claim identical(block.after(block.audio.size), whole.after(start + block.audio.size)) by {
    block_keeps_step(whole, block, start, block.audio.size)
  }

  claim every time in 0..block.audio.size { block.output(time) == whole.output(start + time) } by {
    block_keeps_step(whole, block, start, time)
  }
}

proof fn block_keeps_step(whole: Performance, block: Performance, start: Int, count: Int) {
  require is_block_of(whole, block, start), 0 <= count <= block.audio.size
  claim identical(block.after(count), whole.after(start + count))

  if count > 0 { block_keeps_step(whole, block, start, count - 1) }
}
