// Why taking a batch a stage at a time gives the same as taking it a sample at a time.
//
// The motor, the faders and the tape's position don't depend on the audio, so they can be worked
// out first. And the heads only play cells that were finished before the batch began.
part of batch

// The model partway through sample i, when its heads are playing.
spec fn during(start: Model, audio: [Sample], i: Int) -> Model { start.after(audio, i).advanced() }

spec fn has_moved(start: Model, now: Model, samples: Size) -> Bool {
  now.heads == start.heads
    and now.strip.is_same_loop(start.strip)
    and now.motor == start.motor.after(samples)
    and now.mixer == start.mixer.later(samples)
    and now.strip.position == start.strip.position + start.motor.travel(samples)
}

// The batch only adds cells to those that its first motion left, and at most one for each sample.
spec fn has_grown(start: Model, now: Model, samples: Int) -> Bool {
  stored = start.advanced().strip.cells
  stored.is_prefix_of(now.strip.cells) and now.strip.cells.size < stored.size + samples
}

proof fn moves_without_audio(start: Model, audio: [Sample], i: InBatch) {
  require i < audio.size
  claim has_moved(start, during(start, audio, i), i + 1)
  claim has_moved(start, start.after(audio, i + 1), i + 1)
  claim has_grown(start, during(start, audio, i), i + 1)
  claim has_grown(start, start.after(audio, i + 1), i + 1)

  if i > 0 {
    moves_without_audio(start, audio, i - 1)
    glides_add_up(start.mixer, i, 1)
  }

  unfold during(start, audio, i).recorded(audio[i])
}

// Whether the tape has been rolled for a batch that starts from this model.
spec fn is_rolled_from(start: Model, tape: Tape, motions: [Motion]) -> Bool {
  opaque

  identical(tape.strip, start.advanced().strip)
    and tape.is_stored()
    and every i, motion in motions {
      motion.ends_at(tape.transport.length, start.strip.position + start.motor.travel(i + 1))
    }
}

proof fn head_plays_as_model(
  start: Model,
  audio: [Sample],
  tape: Tape,
  motions: [Motion],
  head: Size,
  i: InBatch,
) {
  require i < audio.size, i < motions.size, head < start.heads.size
  require is_rolled_from(start, tape, motions)
  require i + head_width <= start.heads[head] <= tape.transport.length - head_width

  spec now = during(start, audio, i)
  spec sound = tape.sound(motions[i], start.heads[head])
  spec level = start.mixer.heads[head].level.at(i)
  spec feed = start.mixer.heads[head].feed_at(i)
  claim now.total_sound(head + 1) == now.total_sound(head) + sound * level
  claim now.total_return(head + 1) == now.total_return(head) + sound * feed
  claim now.total_feed(head + 1) == now.total_feed(head) + feed

  moves_without_audio(start, audio, i)
  plays_the_strip(tape, during(start, audio, i).strip, motions[i], start.heads[head])
  prove during(start, audio, i).mixer.heads[head].level.gain == start.mixer.heads[head].level.at(i)
  prove during(start, audio, i).mixer.heads[head].feed == start.mixer.heads[head].feed_at(i)
}

// Whether the batch has what the model's first few heads play.
spec fn Batch.has_played(self, start: Model, audio: [Sample], heads: Int) -> Bool {
  audio.size <= max_batch and every i in 0..audio.size {
    @sounds[i] == during(start, audio, i).total_sound(heads)
      and @returns[i] == during(start, audio, i).total_return(heads)
      and @feeds[i] == during(start, audio, i).total_feed(heads)
  }
}

spec fn output_of(mixer: Mixer, i: InBatch, input: Sample, echo: Int) -> Sample {
  limited(amplified(input, mixer.dry.at(i)) + amplified(echo, mixer.echo.at(i)))
}

spec fn drive_of(mixer: Mixer, i: InBatch, input: Sample, repeat: Int) -> Drive {
  signal = amplified(input, mixer.send.at(i)) + repeat
  circuit.saturated(i32(signal.clamp(-32_768, 32_768)))
}

proof fn amplifies_as_model(start: Model, audio: [Sample], i: InBatch) {
  require i < audio.size

  spec now = during(start, audio, i)
  spec pickup = circuit.pickup_level(start.motor.after(i + 1).speed)
  claim now.echo() == amplified(now.total_sound(start.heads.size) / unity, pickup)
  claim now.repeat() == repeat_of(
    now.total_return(start.heads.size),
    now.total_feed(start.heads.size),
    pickup,
    start.mixer.feedback.at(i),
  )

  moves_without_audio(start, audio, i)
}

proof fn shapes_as_model(start: Model, audio: [Sample], repeats: [Filtered], count: Int) {
  require 0 <= count <= audio.size, count <= repeats.size
  require every i in 0..count { repeats[i] == during(start, audio, i).repeat() }
  claim start.cuts.after(repeats, count) == start.after(audio, count).cuts

  if count > 0 { shapes_as_model(start, audio, repeats, count - 1) }
}

proof fn mixes_as_model(start: Model, audio: [Sample], i: InBatch) {
  require i < audio.size

  spec now = during(start, audio, i)
  spec repeat = start.after(audio, i).cuts.output(now.repeat())
  claim start.after(audio, i).output(audio[i]) == output_of(start.mixer, i, audio[i], now.echo())
  claim now.drive(audio[i]) == drive_of(start.mixer, i, audio[i], repeat)

  moves_without_audio(start, audio, i)
}

proof fn records_as_model(
  start: Model,
  audio: [Sample],
  motions: [Motion],
  drives: [Drive],
  count: BatchSize,
) {
  require count <= audio.size, count <= motions.size, count <= drives.size
  require every i in 0..count {
    motions[i].speed == start.motor.after(i + 1).speed
      and drives[i] == during(start, audio, i).drive(audio[i])
  }

  claim identical(
    recorded_batch(start.advanced().strip, motions, drives, start.mixer.sound_on_sound, count),
    start.after(audio, count).strip,
  )

  if count > 1 { records_as_model(start, audio, motions, drives, count - 1) }
  moves_without_audio(start, audio, count - 1)
}
