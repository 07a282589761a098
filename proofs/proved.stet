part of proved

spec fn is_block_of(whole: Performance, block: Performance, start: Int) -> Bool {
  0 <= start <= whole.audio.size - block.audio.size
    and identical(block.start, whole.after(start))
    and every time, sample in block.audio {
      sample == whole.audio[start + time]
        and knobs_at(block.movements, time) == knobs_at(whole.movements, start + time)
    }
}

proof fn block_plays_its_part(whole: Performance, block: Performance, start: Int) {
  require is_block_of(whole, block, start)
  claim identical(block.after(block.audio.size), whole.after(start + block.audio.size)) by {
    block_keeps_step(whole, block, start, block.audio.size)
  }

  claim every time in 0..block.audio.size { block.output(time) == whole.output(start + time) }
}

proof fn block_keeps_step(whole: Performance, block: Performance, start: Int, count: Int) {
  require is_block_of(whole, block, start), 0 <= count <= block.audio.size
  claim identical(block.after(count), whole.after(start + count))

  if count > 0 { block_keeps_step(whole, block, start, count - 1) }
}

proof fn sets_each_head(model: Model, knobs: [Knob]) {
  require knobs.size <= model.heads.size,
    every head, knob in knobs { knob is :head(turned, _) and turned == head }
  claim every head, knob in knobs {
    knob is :head(_, level) and all_turned(model, knobs).mixer.heads[head].level.target == level
  }

  if knobs.size > 0 { sets_each_head(model, knobs[..knobs.size - 1]) }
}
