// The signal path. It takes a short batch of audio through one stage at a time, so that each loop
// fits in registers, and the mixing is done on vectors.
import ../model/model { Model, repeat_of }
import ../model/strip { amplified, limited }
import ./circuit { Drive }
import ./cuts { Cuts }
import ./filter { Filtered, max_repeat }
import ./layout { Layout, max_heads }
import ./mixer { Channel, Fader, Mixer, glides_add_up }
import ./motor { Motor }
import ./resample { HeadSignal, head_width }
import ./tape { Motion, Tape, plays_the_strip, recorded_batch }
import ./transport { Transport }
import ./units {
  BatchSize, Cells, InBatch, Mix, NarrowGain, Sample, Signal, clipped, max_batch, scaled, unity,
}

part proofs/batch

// The arrays are scratch space. Nothing in them lasts from one batch to the next.
pub type Batch {
  pub readonly limit: BatchSize,
  pub readonly distances: List<Cells>,
  motions: [Motion; max_batch],
  sounds: [Mix; max_batch] = [0; max_batch],
  returns: [Mix; max_batch] = [0; max_batch],
  feeds: [i32; max_batch] = [0; max_batch],
  pickups: [NarrowGain; max_batch] = [0; max_batch],
  echoes: [Signal; max_batch] = [0; max_batch],
  repeats: [Filtered; max_batch] = [0; max_batch],
  drives: [Drive; max_batch] = [0; max_batch],
  picked: [HeadSignal; max_batch] = [0; max_batch],
}

pub fn Batch.new(layout: Layout) -> Batch {
  claim result.distances == layout.heads and result.suits(layout.length)

  Batch {
    // A batch is played before it's recorded, so it has to end before any of it can reach a head.
    limit: min(layout.heads[0] - head_width + 1, max_batch),
    distances: layout.heads,
    motions: [Motion { speed: 0, transport: Transport.new(1), is_new_cell: false }; max_batch],
  }
}

pub spec fn Batch.suits(self, length: Cells) -> Bool {
  @distances.size <= max_heads
    and every distance in @distances { @limit - 1 + head_width <= distance <= length - head_width }
}

pub fn Batch.run(
  edit self,
  edit motor: Motor,
  edit tape: Tape,
  edit mixer: Mixer,
  edit cuts: Cuts,
  edit audio: [Sample],
) {
  require 1 <= audio.size <= @limit
  proved require tape.is_ready() and @suits(tape.transport.length)
  proved require mixer.heads.size == @distances.size and mixer.boosts_no_head()
  claim never panics

  // It does just what the model does, a sample at a time.
  spec start = Model {
    heads: old @distances,
    motor: old motor,
    mixer: old mixer,
    cuts: (old cuts).ideal(),
    strip: old tape.strip,
  }

  claim every i, input in old audio { audio[i] == start.after(old audio, i).output(input) }
  claim identical(
    Model { heads: @distances, motor, mixer, cuts: cuts.ideal(), strip: tape.strip },
    start.after(old audio, audio.size),
  )
  claim tape.is_ready() and tape.transport.length == old tape.transport.length
  claim mixer.boosts_no_head()

  spec model = Model { heads: @distances, motor, mixer, cuts: cuts.ideal(), strip: tape.strip }
  size = audio.size
  tape.roll(edit motor, edit @motions[..size], mixer.sound_on_sound)
  prove identical(tape.strip, model.advanced().strip)

  @sounds[..size].fill(0)
  @returns[..size].fill(0)
  @feeds[..size].fill(0)
  for head, channel in mixer.heads {
    invariant @has_played(model, audio, head)
    invariant every i in 0..size {
      @sounds[i].abs() <= head << 32
        and @returns[i].abs() <= head << 32
        and 0 <= @feeds[i] <= head * unity
    }

    prove every i in 0..size {
      (now, sound) = (during(model, audio, i), tape.sound(@motions[i], @distances[head]))
      now.total_sound(head + 1) == @sounds[i] + sound * channel.level.at(i)
        and now.total_return(head + 1) == @returns[i] + sound * channel.feed_at(i)
        and now.total_feed(head + 1) == @feeds[i] + channel.feed_at(i)
    } by {
      head_plays_as_model(model, audio, tape, @motions[..size], head, i)
    }

    if not channel.is_off() { @play(tape, @distances[head], channel, size) }
  }

  @amplify(mixer.feedback, size)
  spec unshaped = @repeats[..size]
  prove every i in 0..size {
    @echoes[i] == during(model, audio, i).echo() and unshaped[i] == during(model, audio, i).repeat()
  } by {
    amplifies_as_model(model, audio, i)
  }

  cuts.shape(edit @repeats[..size])
  prove every i in 0..=size { model.cuts.after(unshaped, i) == model.after(audio, i).cuts } by {
    shapes_as_model(model, audio, unshaped, i)
  }

  @mix(mixer, edit audio)
  prove every i in 0..size {
    audio[i] == model.after(old audio, i).output((old audio)[i])
      and @drives[i] == during(model, old audio, i).drive((old audio)[i])
  } by {
    mixes_as_model(model, old audio, i)
  }

  tape.record(@motions[..size], @drives[..size], mixer.sound_on_sound)
  mixer.glide(u16(size))
  proof {
    records_as_model(model, old audio, @motions[..size], @drives[..size], size)
    moves_without_audio(model, old audio, size - 1)
  }
}

simd fn Batch.play(edit self, tape: Tape, distance: Cells, channel: Channel, size: BatchSize) {
  proved require distance + head_width <= tape.transport.length and channel.never_boosts()
  proved require every i in 0..size { @motions[i].transport.length == tape.transport.length }
  proved require every i in 0..size {
    @sounds[i].abs() <= (max_heads - 1) << 32
      and @returns[i].abs() <= (max_heads - 1) << 32
      and @feeds[i] < max_heads * unity
  }

  claim never panics
  claim every i in 0..size {
    sound = tape.sound(@motions[i], distance)
    @sounds[i] == (old @sounds)[i] + sound * channel.level.at(i)
      and (@sounds[i] - (old @sounds)[i]).abs() <= 1 << 32
      and @returns[i] == (old @returns)[i] + sound * channel.feed_at(i)
      and (@returns[i] - (old @returns)[i]).abs() <= 1 << 32
      and @feeds[i] == (old @feeds)[i] + channel.feed_at(i)
  }

  for i in 0..size { @picked[i] = tape.play(@motions[i], distance) }

  // A feed usually follows its level, and then the head only has to be scaled once.
  if channel.is_following() {
    for i in 0..size {
      heard = Int(@picked[i]) * channel.level.at(i)
      @sounds[i] += heard
      @returns[i] += heard
      @feeds[i] += channel.level.at(i)
    }
  } else {
    for i in 0..size {
      @sounds[i] += Int(@picked[i]) * channel.level.at(i)
      @returns[i] += Int(@picked[i]) * channel.feed_at(i)
      @feeds[i] += channel.feed_at(i)
    }
  }
}

// Works out the echoes and the repeats from what the heads played.
simd fn Batch.amplify(edit self, feedback: Fader, size: BatchSize) {
  claim never panics
  claim every i in 0..size {
    pickup = circuit.pickup_level(@motions[i].speed)
    @echoes[i] == amplified(@sounds[i] / unity, pickup)
      and @repeats[i] == repeat_of(@returns[i], @feeds[i], pickup, feedback.at(i))
      and Int(@repeats[i]).abs() <= max_repeat
  }

  // Reading the motions would keep the main loop from being vectorized.
  for i in 0..size { @pickups[i] = circuit.pickup_level(@motions[i].speed) }
  for i in 0..size {
    @echoes[i] = scaled(i32(@sounds[i] / unity), @pickups[i])

    // The heads share the feedback, so that bringing in another one can't start a runaway.
    returned = @returns[i] * @pickups[i] / max(@feeds[i], unity)
    @repeats[i] = circuit.fed_back(returned, feedback.at(i))
  }
}

simd fn Batch.mix(edit self, mixer: Mixer, edit audio: [Sample]) {
  require audio.size <= max_batch
  claim never panics
  claim every i, input in old audio {
    audio[i] == output_of(mixer, i, input, @echoes[i])
      and @drives[i] == drive_of(mixer, i, input, @repeats[i])
  }

  for i in 0..audio.size {
    (input, echo) = (audio[i], @echoes[i])
    @drives[i] = circuit.saturated(scaled(input, mixer.send.at(i)) + @repeats[i])
    audio[i] = clipped(scaled(input, mixer.dry.at(i)) + scaled(echo, mixer.echo.at(i)))
  }
}
