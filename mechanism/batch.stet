// The signal path. It takes a short batch of audio through one stage at a time, so that each loop
// fits in registers, and the mixing is done on vectors.
import ../model/model { Model, repeat_of }
import ../model/strip { amplified, limited }
import ./circuit { Drive }
import ./cuts { Cuts }
import ./layout { Layout, max_heads }
import ./mixer { Channel, Fader, Mixer, glides_add_up }
import ./motor { Motor }
import ./repeats { Filtered, fed_back, max_repeat, shared_return }
import ./resample { HeadSignal, head_width }
import ./tape { Motion, Tape, plays_the_strip, recorded_batch }
import ./transport { Transport }
import ./units {
  BatchSize, Cells, InBatch, Mix, NarrowGain, Sample, Signal, clipped, max_batch, scaled, unity,
}

part proofs/batch

// Each array has an item for each sample of a batch. They're scratch space, and nothing in them
// lasts from one batch to the next. Sound is in units of 16-bit audio, unless it says otherwise.
pub type Batch {
  pub readonly limit: BatchSize,        // The most samples that a batch can have.
  pub readonly distances: List<Cells>,  // Where the heads are.

  // Where each sample left the tape.
  motions: [Motion; max_batch],

  // Totals over the heads: of what each picks up times its level, of what each picks up times its
  // feed, and of the feeds themselves. `sounds` and `returns` are in 32,768ths of a unit.
  sounds: [Mix; max_batch] = [0; max_batch],
  returns: [Mix; max_batch] = [0; max_batch],
  feeds: [i32; max_batch] = [0; max_batch],

  // The gain that all the heads have at the tape's speed. It's unity, except at a crawl.
  pickups: [NarrowGain; max_batch] = [0; max_batch],

  // What's heard of the tape, before the echo knob.
  echoes: [Signal; max_batch] = [0; max_batch],

  // What's fed back, after the feedback knob. The cuts then shape it in place.
  repeats: [Filtered; max_batch] = [0; max_batch],

  // What the record amplifier makes of the input and the repeats.
  drives: [Drive; max_batch] = [0; max_batch],

  // What one head picks up, on its way into the totals. Each head overwrites the last one's.
  picked: [HeadSignal; max_batch] = [0; max_batch],
}

pub fn Batch.new(layout: Layout) -> Batch {
  claim result.distances == layout.heads and result.suits(layout.length)

  Batch {
    // A batch is played before it's recorded, so it has to end before any of it can reach a head.
    limit: min(layout.heads[0] - head_width + 1, max_batch),
    distances: layout.heads,
    motions: [Motion { speed: 0, transport: Transport.new(1), is_new_cell: false }; max_batch],
  }
}

// Replaces a batch of input with the machine's output.
pub fn Batch.run(
  edit self,
  edit motor: Motor,
  edit tape: Tape,
  edit mixer: Mixer,
  edit cuts: Cuts,
  edit audio: [Sample],
) {
  require 1 <= audio.size <= @limit
  proved require @is_ready_for(tape, mixer)
  claim never panics
  claim @is_ready_for(tape, mixer) and tape.transport.length == old tape.transport.length

  // It does just what the model does, a sample at a time.
  spec start = (old self).model(old motor, old tape, old mixer, old cuts)
  claim every i, input in old audio { audio[i] == start.after(old audio, i).output(input) }
  claim identical(@model(motor, tape, mixer, cuts), start.after(old audio, audio.size))

  size = audio.size
  tape.roll(edit motor, edit @motions[..size], mixer.sound_on_sound)
  @play_heads(tape, mixer, size)
  @amplify(mixer.feedback, size)
  proof plays_as_model(start, old audio, self, tape)

  spec uncut = @repeats[..size]
  cuts.shape(edit @repeats[..size])
  @mix(mixer, edit audio)
  tape.record(@motions[..size], @drives[..size], mixer.sound_on_sound)
  mixer.glide(u16(size))
  proof finishes_as_model(start, old audio, self, uncut)
}

// Fills `sounds`, `returns` and `feeds` from the tape.
inline fn Batch.play_heads(edit self, tape: Tape, mixer: Mixer, size: BatchSize) {
  proved require @suits(tape.transport.length)
  proved require mixer.heads.size == @distances.size and mixer.boosts_no_head()
  proved require every i in 0..size { @motions[i].transport.length == tape.transport.length }
  claim never panics
  claim @has_played(tape, mixer, mixer.heads.size, size)

  @sounds[..size].fill(0)
  @returns[..size].fill(0)
  @feeds[..size].fill(0)
  for head, channel in mixer.heads {
    // The totals are those of the heads so far, and have room for the rest.
    invariant @has_played(tape, mixer, head, size)
    invariant every i in 0..size {
      @sounds[i].abs() <= head << 32
        and @returns[i].abs() <= head << 32
        and 0 <= @feeds[i] <= head * unity
    }

    if not channel.is_off() { @play(tape, @distances[head], channel, size) }
  }
}

// Adds one head to those totals.
simd fn Batch.play(edit self, tape: Tape, distance: Cells, channel: Channel, size: BatchSize) {
  proved require distance + head_width <= tape.transport.length and channel.never_boosts()
  proved require every i in 0..size { @motions[i].transport.length == tape.transport.length }
  proved require every i in 0..size {
    @sounds[i].abs() <= (max_heads - 1) << 32
      and @returns[i].abs() <= (max_heads - 1) << 32
      and @feeds[i] < max_heads * unity
  }

  claim never panics
  claim every i in 0..size {
    sound = tape.sound(@motions[i], distance)
    @sounds[i] == (old @sounds)[i] + sound * channel.level.at(i)
      and (@sounds[i] - (old @sounds)[i]).abs() <= 1 << 32
      and @returns[i] == (old @returns)[i] + sound * channel.feed_at(i)
      and (@returns[i] - (old @returns)[i]).abs() <= 1 << 32
      and @feeds[i] == (old @feeds)[i] + channel.feed_at(i)
  }

  for i in 0..size { @picked[i] = tape.play(@motions[i], distance) }

  // A feed usually follows its level, and then the head only has to be scaled once.
  if channel.is_following() {
    for i in 0..size {
      heard = Int(@picked[i]) * channel.level.at(i)
      @sounds[i] += heard
      @returns[i] += heard
      @feeds[i] += channel.level.at(i)
    }
  } else {
    for i in 0..size {
      @sounds[i] += Int(@picked[i]) * channel.level.at(i)
      @returns[i] += Int(@picked[i]) * channel.feed_at(i)
      @feeds[i] += channel.feed_at(i)
    }
  }
}

// Fills `echoes` and `repeats` from the heads' totals.
simd fn Batch.amplify(edit self, feedback: Fader, size: BatchSize) {
  claim never panics
  claim every i in 0..size {
    @has_amplified(feedback, i) and Int(@repeats[i]).abs() <= max_repeat
  }

  // Reading the motions would keep the main loop from being vectorized.
  for i in 0..size { @pickups[i] = circuit.pickup_level(@motions[i].speed) }
  for i in 0..size {
    @echoes[i] = scaled(i32(@sounds[i] / unity), @pickups[i])
    returned = shared_return(@returns[i], @feeds[i], @pickups[i])
    @repeats[i] = fed_back(returned, feedback.at(i))
  }
}

// Fills `drives`, and replaces the input with the output.
simd fn Batch.mix(edit self, mixer: Mixer, edit audio: [Sample]) {
  require audio.size <= max_batch
  claim never panics
  claim every i, input in old audio {
    audio[i] == output_of(mixer, i, input, @echoes[i])
      and @drives[i] == drive_of(mixer, i, input, @repeats[i])
  }

  for i in 0..audio.size {
    (input, echo) = (audio[i], @echoes[i])
    @drives[i] = circuit.saturated(scaled(input, mixer.send.at(i)) + @repeats[i])
    audio[i] = clipped(scaled(input, mixer.dry.at(i)) + scaled(echo, mixer.echo.at(i)))
  }
}

// The claims above are written in terms of these definitions, and those in proofs/batch.stet.

pub spec fn Batch.suits(self, length: Cells) -> Bool {
  @distances.size <= max_heads
    and every distance in @distances { @limit - 1 + head_width <= distance <= length - head_width }
}

pub spec fn Batch.is_ready_for(self, tape: Tape, mixer: Mixer) -> Bool {
  tape.is_ready()
    and @suits(tape.transport.length)
    and mixer.heads.size == @distances.size
    and mixer.boosts_no_head()
}

// The ideal machine that these parts make up.
pub spec fn Batch.model(self, motor: Motor, tape: Tape, mixer: Mixer, cuts: Cuts) -> Model {
  require mixer.heads.size == @distances.size

  Model { heads: @distances, motor, mixer, cuts: cuts.ideal(), strip: tape.strip }
}
