// The signal path. It takes a short batch of audio through one stage at a time, so that each loop
// fits in registers, and the mixing is done on vectors.
import ./circuit { Drive }
import ./layout { Layout, heads_fit }
import ./mixer { Fader, Mixer }
import ./motor { Motor }
import ./resample { HeadSignal, head_width }
import ./tape { Motion, Tape }
import ./transport { Transport }
import ./units { BatchSize, Cells, NarrowGain, Sample, Signal, clipped, max_batch, scaled, unity }

// The arrays are scratch space. Nothing in them lasts from one batch to the next.
pub type Batch {
  pub readonly limit: BatchSize,
  pub readonly distances: List<Cells>,
  motions: [Motion; max_batch],
  echoes: [Signal; max_batch] = [0; max_batch],
  head_levels: [i32; max_batch] = [0; max_batch],
  loop_gains: [NarrowGain; max_batch] = [0; max_batch],
  drives: [Drive; max_batch] = [0; max_batch],
  picked: [HeadSignal; max_batch] = [0; max_batch],
}

pub fn Batch.new(layout: Layout) -> Batch {
  Batch {
    // A batch is played before it's recorded, so it has to end before any of it can reach a head.
    limit: min(layout.heads[0] - head_width + 1, max_batch),
    distances: layout.heads,
    motions: [Motion { speed: 0, transport: Transport.new(1), is_new_cell: false }; max_batch],
  }
}

pub fn Batch.run(
  edit self,
  edit motor: Motor,
  edit tape: Tape,
  edit mixer: Mixer,
  edit audio: [Sample],
) {
  require 1 <= audio.size <= @limit
  proved require tape.is_ready() and heads_fit(tape.transport.length, @distances)
  claim tape.is_ready() and tape.transport.length == old tape.transport.length

  size = audio.size
  tape.roll(edit motor, edit @motions[..size], mixer.sound_on_sound)

  @echoes[..size].fill(0)
  @head_levels[..size].fill(0)
  for head, level in mixer.heads {
    if not level.is_off() { @play(tape, @distances[head], level, size) }
  }

  @mix(mixer, edit audio)
  tape.record(@motions[..size], @drives[..size], mixer.sound_on_sound)
  mixer.glide(u16(size))
}

simd fn Batch.play(edit self, tape: Tape, distance: Cells, level: Fader, size: BatchSize) {
  proved require distance + head_width <= tape.transport.length
  proved require every i in 0..size { @motions[i].transport.length == tape.transport.length }

  for i in 0..size { @picked[i] = tape.play(@motions[i], distance) }
  for i in 0..size {
    @echoes[i] += scaled(@picked[i], level.at(i))
    @head_levels[i] += level.at(i)
  }
}

simd fn Batch.mix(edit self, mixer: Mixer, edit audio: [Sample]) {
  require audio.size <= max_batch

  for i in 0..audio.size {
    @echoes[i] = scaled(@echoes[i], circuit.pickup_level(@motions[i].speed))

    // The heads share the feedback, so that bringing in another one can't start a runaway.
    @loop_gains[i] = i32(u32(mixer.feedback.at(i)) * unity / u32(max(@head_levels[i], unity)))
  }

  for i in 0..audio.size {
    (input, echo) = (audio[i], @echoes[i])
    @drives[i] = circuit.saturated(scaled(input, mixer.send.at(i)) + scaled(echo, @loop_gains[i]))
    audio[i] = clipped(scaled(input, mixer.dry.at(i)) + scaled(echo, mixer.echo.at(i)))
  }
}
