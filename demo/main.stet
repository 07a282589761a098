// Plays a tune through a worn machine, drags its motor around, and saves the result as echo.wav.
import io
import math { tau }
import tapeecho { Knob, Layout, Machine, Movement, Sample, Splice, WornPatch, full_speed, unity }

const sample_rate = 48_000
const block_size = 256
const sixteenth = 6000  // In samples, at 120 beats a minute.

fn main() {
  layout = Layout(
    length: 90_000,
    heads: [2900, 6100, 9000, 12_200],
    splice: Splice { center: 40_000, reach: 120, thump: 1500 },
    worn: [WornPatch { center: 70_000, reach: 4000, loss: unity / 2 }],
  )

  plan = tapeecho.plan_rhythm(layout, [3 * sixteenth, 4 * sixteenth])
  Console.print("speed: {plan.speed * 100 / full_speed}%")
  for tap in plan.taps {
    Console.print("head {tap.head}: {tap.delay} samples, off by {tap.error}")
  }

  knobs = tapeecho.knobs_for(layout, plan) + [:feedback(unity * 3 / 4), :echo(unity / 2)]
  var machine = Machine(layout, inertia: sample_rate / 3, knobs: knobs)
  score = [
    turn_at(24, :speed(plan.speed * 3 / 2)),  // The repeats bend up by a fifth.
    turn_at(40, :speed(plan.speed)),
    turn_at(56, :feedback(unity * 3 / 2)),  // They build up.
    turn_at(80, :speed(0)),                 // The tape winds down.
  ]

  var audio = tune()
  for start in 0..audio.size by block_size {
    end = min(start + block_size, audio.size)
    movements = score
      .filter(movement => start <= movement.at < end)
      .map(movement => Movement { ..movement, at: movement.at - start })

    machine.process(edit audio[start..end], movements)
  }

  io.save("echo.wav", wav(audio))
  Console.print("wrote echo.wav")
}

fn turn_at(step: Size, knob: Knob) -> Movement { Movement { at: step * sixteenth, knob } }

fn tune() -> List<Sample> {
  var audio = List.filled(96 * sixteenth, i16(0))
  for (step, hertz) in [(0, 440.0), (8, 523.3), (16, 659.3), (48, 784.0), (54, 587.3)] {
    for t, edit sample in audio[step * sixteenth..(step + 3) * sixteenth] {
      seconds = F64(t) / F64(sample_rate)
      angle = tau * hertz * seconds
      envelope = min(seconds * 500.0, 1.0) * (-20.0 * seconds).exp()
      pluck = envelope * (angle + 2.0 * envelope * angle.sin()).sin()
      sample = i16((12_000.0 * pluck).to_int() else panic("a pluck is finite"))
    }
  }

  audio
}

fn wav(audio: [Sample]) -> List<u8> {
  var file = copy "RIFF".bytes
  file.put_le32(u32(36 + 2 * audio.size))
  file.extend("WAVEfmt ")
  file.put_le32(16)  // The size of the format, which follows.
  file.put_le16(1)   // PCM.
  file.put_le16(1)   // Mono.
  file.put_le32(sample_rate)
  file.put_le32(2 * sample_rate)  // Bytes in a second.
  file.put_le16(2)                // Bytes in a sample.
  file.put_le16(16)               // Bits in a sample.
  file.extend("data")
  file.put_le32(u32(2 * audio.size))
  for sample in audio { file.put_le16(u16.wrap(sample)) }
  file
}
