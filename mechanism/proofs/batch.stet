// Why taking a batch a stage at a time gives the same as taking it a sample at a time.
//
// The motor, the faders and the tape's position don't depend on the audio, so they can be worked
// out first. And the heads only play cells that were finished before the batch began.
part of batch

// Once the heads have played, a batch has the model's echoes, and its repeats before the cuts.
proof fn plays_as_model(start: Model, audio: [Sample], batch: Batch, tape: Tape) {
  spec size = audio.size

  require 1 <= size <= batch.limit,
    batch.distances == start.heads,
    batch.suits(tape.transport.length)
  require is_rolled_from(start, tape, batch.motions[..size])
  require batch.has_played(tape, start.mixer, start.heads.size, size)
  require every i in 0..size {
    batch.motions[i].speed == start.motor.after(i + 1).speed
      and batch.has_amplified(start.mixer.feedback, i)
  }

  claim every i in 0..size {
    batch.echoes[i] == at_playback(start, audio, i).echo()
      and batch.repeats[i] == at_playback(start, audio, i).repeat()
  } by {
    heads_play_as_model(start, audio, tape, batch.motions[..size], start.heads.size, i)
    amplifies_as_model(start, audio, i)
  }
}

// From those, the later stages give the model's output, and leave its cuts and its tape.
proof fn finishes_as_model(start: Model, audio: [Sample], batch: Batch, uncut: [Filtered]) {
  spec size = audio.size

  require 1 <= size <= max_batch, uncut.size == size
  require every i in 0..size {
    batch.motions[i].speed == start.motor.after(i + 1).speed
      and batch.echoes[i] == at_playback(start, audio, i).echo()
      and uncut[i] == at_playback(start, audio, i).repeat()
      and batch.repeats[i] == start.cuts.after(uncut, i).output(uncut[i])
      and batch.drives[i] == drive_of(start.mixer, i, audio[i], batch.repeats[i])
  }

  spec end = start.after(audio, size)
  claim every i, input in audio {
    start.after(audio, i).output(input) == output_of(start.mixer, i, input, batch.echoes[i])
  } by {
    mixes_as_model(start, audio, i)
  }

  claim has_moved(start, end, size) and end.cuts == start.cuts.after(uncut, size)
  claim identical(
    end.strip,
    recorded_batch(
      start.advanced().strip,
      batch.motions[..size],
      batch.drives[..size],
      start.mixer.sound_on_sound,
      size,
    ),
  )

  prove every i in 0..size {
    batch.drives[i] == at_playback(start, audio, i).drive(audio[i])
  } by {
    shapes_as_model(start, audio, uncut, i)
    mixes_as_model(start, audio, i)
  }

  shapes_as_model(start, audio, uncut, size)
  records_as_model(start, audio, batch.motions[..size], batch.drives[..size], size)
  moves_without_audio(start, audio, size - 1)
}

// The model partway through sample i, when its heads are playing.
spec fn at_playback(start: Model, audio: [Sample], i: Int) -> Model {
  start.after(audio, i).advanced()
}

spec fn has_moved(start: Model, now: Model, samples: Size) -> Bool {
  now.heads == start.heads
    and now.strip.is_same_loop(start.strip)
    and now.motor == start.motor.after(samples)
    and now.mixer == start.mixer.later(samples)
    and now.strip.position == start.strip.position + start.motor.travel(samples)
}

// The batch only adds cells to those that its first motion left, and at most one for each sample.
spec fn has_grown(start: Model, now: Model, samples: Int) -> Bool {
  stored = start.advanced().strip.cells
  stored.is_prefix_of(now.strip.cells) and now.strip.cells.size < stored.size + samples
}

proof fn moves_without_audio(start: Model, audio: [Sample], i: InBatch) {
  require i < audio.size
  claim has_moved(start, at_playback(start, audio, i), i + 1)
  claim has_moved(start, start.after(audio, i + 1), i + 1)
  claim has_grown(start, at_playback(start, audio, i), i + 1)
  claim has_grown(start, start.after(audio, i + 1), i + 1)

  if i > 0 {
    moves_without_audio(start, audio, i - 1)
    glides_add_up(start.mixer, i, 1)
  }

  unfold at_playback(start, audio, i).recorded(audio[i])
}

// Whether the tape has been rolled for a batch that starts from this model.
spec fn is_rolled_from(start: Model, tape: Tape, motions: [Motion]) -> Bool {
  opaque

  identical(tape.strip, start.advanced().strip)
    and tape.is_stored()
    and every i, motion in motions {
      motion.ends_at(tape.transport.length, start.strip.position + start.motor.travel(i + 1))
    }
}

proof fn head_plays_as_model(
  start: Model,
  audio: [Sample],
  tape: Tape,
  motions: [Motion],
  head: Size,
  i: InBatch,
) {
  require i < audio.size, i < motions.size, head < start.heads.size
  require is_rolled_from(start, tape, motions)
  require i + head_width <= start.heads[head] <= tape.transport.length - head_width

  spec now = at_playback(start, audio, i)
  spec sound = tape.sound(motions[i], start.heads[head])
  spec level = start.mixer.heads[head].level.at(i)
  spec feed = start.mixer.heads[head].feed_at(i)
  claim now.total_sound(head + 1) == now.total_sound(head) + sound * level
  claim now.total_return(head + 1) == now.total_return(head) + sound * feed
  claim now.total_feed(head + 1) == now.total_feed(head) + feed

  moves_without_audio(start, audio, i)
  plays_the_strip(tape, at_playback(start, audio, i).strip, motions[i], start.heads[head])
  prove at_playback(start, audio, i).mixer.heads[head].level.gain
    == start.mixer.heads[head].level.at(i)
  prove at_playback(start, audio, i).mixer.heads[head].feed == start.mixer.heads[head].feed_at(i)
}

// What the first few heads add up to in sample i of a batch.
spec data Totals { sound: Int, returned: Int, feed: Int }

spec fn totals(
  tape: Tape,
  motion: Motion,
  distances: [Cells],
  mixer: Mixer,
  heads: Int,
  i: InBatch,
) -> Totals {
  if not (0 < heads <= distances.size and heads <= mixer.heads.size) {
    return Totals { sound: 0, returned: 0, feed: 0 }
  }

  before = totals(tape, motion, distances, mixer, heads - 1, i)
  (sound, channel) = (tape.sound(motion, distances[heads - 1]), mixer.heads[heads - 1])
  Totals {
    sound: before.sound + sound * channel.level.at(i),
    returned: before.returned + sound * channel.feed_at(i),
    feed: before.feed + channel.feed_at(i),
  }
}

spec fn Batch.has_played(self, tape: Tape, mixer: Mixer, heads: Int, size: BatchSize) -> Bool {
  every i in 0..size {
    Totals { sound: @sounds[i], returned: @returns[i], feed: @feeds[i] }
      == totals(tape, @motions[i], @distances, mixer, heads, i)
  }
}

proof fn heads_play_as_model(
  start: Model,
  audio: [Sample],
  tape: Tape,
  motions: [Motion],
  heads: Size,
  i: InBatch,
) {
  require i < audio.size, i < motions.size, heads <= start.heads.size
  require is_rolled_from(start, tape, motions)
  require every distance in start.heads {
    i + head_width <= distance <= tape.transport.length - head_width
  }

  spec now = at_playback(start, audio, i)
  claim totals(tape, motions[i], start.heads, start.mixer, heads, i) == Totals {
    sound: now.total_sound(heads),
    returned: now.total_return(heads),
    feed: now.total_feed(heads),
  }

  if heads > 0 {
    heads_play_as_model(start, audio, tape, motions, heads - 1, i)
    head_plays_as_model(start, audio, tape, motions, heads - 1, i)
  }
}

// Whether sample i's echo and repeat have been worked out from its totals.
spec fn Batch.has_amplified(self, feedback: Fader, i: InBatch) -> Bool {
  pickup = circuit.pickup_level(@motions[i].speed)
  @echoes[i] == amplified(@sounds[i] / unity, pickup)
    and @repeats[i] == repeat_of(@returns[i], @feeds[i], pickup, feedback.at(i))
}

spec fn output_of(mixer: Mixer, i: InBatch, input: Sample, echo: Int) -> Sample {
  limited(amplified(input, mixer.dry.at(i)) + amplified(echo, mixer.echo.at(i)))
}

spec fn drive_of(mixer: Mixer, i: InBatch, input: Sample, repeat: Int) -> Drive {
  signal = amplified(input, mixer.send.at(i)) + repeat
  circuit.saturated(i32(signal.clamp(-32_768, 32_768)))
}

proof fn amplifies_as_model(start: Model, audio: [Sample], i: InBatch) {
  require i < audio.size

  spec now = at_playback(start, audio, i)
  spec pickup = circuit.pickup_level(start.motor.after(i + 1).speed)
  claim now.echo() == amplified(now.total_sound(start.heads.size) / unity, pickup)
  claim now.repeat() == repeat_of(
    now.total_return(start.heads.size),
    now.total_feed(start.heads.size),
    pickup,
    start.mixer.feedback.at(i),
  )

  moves_without_audio(start, audio, i)
}

proof fn shapes_as_model(start: Model, audio: [Sample], repeats: [Filtered], count: Int) {
  require 0 <= count <= audio.size, count <= repeats.size
  require every i in 0..count { repeats[i] == at_playback(start, audio, i).repeat() }
  claim start.cuts.after(repeats, count) == start.after(audio, count).cuts

  if count > 0 { shapes_as_model(start, audio, repeats, count - 1) }
}

proof fn mixes_as_model(start: Model, audio: [Sample], i: InBatch) {
  require i < audio.size

  spec now = at_playback(start, audio, i)
  spec repeat = start.after(audio, i).cuts.output(now.repeat())
  claim start.after(audio, i).output(audio[i]) == output_of(start.mixer, i, audio[i], now.echo())
  claim now.drive(audio[i]) == drive_of(start.mixer, i, audio[i], repeat)

  moves_without_audio(start, audio, i)
}

proof fn records_as_model(
  start: Model,
  audio: [Sample],
  motions: [Motion],
  drives: [Drive],
  count: BatchSize,
) {
  require count <= audio.size, count <= motions.size, count <= drives.size
  require every i in 0..count {
    motions[i].speed == start.motor.after(i + 1).speed
      and drives[i] == at_playback(start, audio, i).drive(audio[i])
  }

  claim identical(
    recorded_batch(start.advanced().strip, motions, drives, start.mixer.sound_on_sound, count),
    start.after(audio, count).strip,
  )

  if count > 1 { records_as_model(start, audio, motions, drives, count - 1) }
  moves_without_audio(start, audio, count - 1)
}
