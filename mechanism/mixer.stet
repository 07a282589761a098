// The level knobs. Each glides to where it was turned, since a jump would click.
import ./units { Gain, unity }

const glide_per_sample = unity / 512

pub type Fader { pub readonly gain: Gain, pub target: Gain }

fn Fader.new(gain: Gain) -> Fader { Fader { gain, target: gain } }

// Moves for one sample, and returns whether there's further to go.
fn Fader.glide(edit self) -> Bool {
  @gain += (@target - @gain).clamp(-glide_per_sample, glide_per_sample)
  @gain != @target
}

pub type Mixer {
  pub heads: List<Fader>,
  pub feedback: Fader = Fader(0),
  pub sound_on_sound: Fader = Fader(0),
  pub send: Fader = Fader(unity),
  pub dry: Fader = Fader(unity),
  pub echo: Fader = Fader(unity),

  // Whoever changes a target sets this. While it's false, there's no need to call `glide`.
  pub is_gliding: Bool = false,

  // The gain from the sum of the heads back to the record head.
  pub readonly loop_gain: Gain = 0,
}

pub fn Mixer.new(head_count: Size) -> Mixer {
  Mixer { heads: List.filled(head_count, Fader(unity)) }
}

// Moves every fader for one sample.
pub fn Mixer.glide(edit self) {
  @is_gliding =
    @feedback.glide() | @sound_on_sound.glide() | @send.glide() | @dry.glide() | @echo.glide()

  var total_level = 0
  for edit head in @heads {
    if head.glide() { @is_gliding = true }
    total_level += head.gain
  }

  // The heads share the feedback, so that bringing in another one can't start a runaway.
  @loop_gain = @feedback.gain * unity / max(total_level, unity)
}

// Brings every fader to its target.
pub fn Mixer.settle(edit self) {
  for _ in 0..2 * unity / glide_per_sample { @glide() }
}
