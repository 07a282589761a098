// The level knobs. Each glides to where it was turned, since a jump would click.
import ./units { InBatch, NarrowGain, unity }

const glide_per_sample = unity / 512

pub type Fader { gain: NarrowGain, pub target: NarrowGain }

fn Fader.new(gain: NarrowGain) -> Fader { Fader { gain, target: gain } }

// Returns the gain that it will have for this sample of the coming batch.
pub inline fn Fader.at(self, sample: InBatch) -> NarrowGain { @after(u16(sample + 1)) }

inline fn Fader.after(self, samples: u16) -> NarrowGain {
  reach = i32(samples) * glide_per_sample
  max(@gain - reach, min(@target, @gain + reach))
}

pub fn Fader.is_off(self) -> Bool { @gain == 0 and @target == 0 }

fn Fader.glide(edit self, samples: u16) { @gain = @after(samples) }

pub data Mixer {
  heads: List<Fader>,
  feedback: Fader = Fader(0),
  sound_on_sound: Fader = Fader(0),
  send: Fader = Fader(unity),
  dry: Fader = Fader(unity),
  echo: Fader = Fader(unity),
}

pub fn Mixer.new(head_count: Size) -> Mixer {
  Mixer { heads: List.filled(head_count, Fader(unity)) }
}

pub fn Mixer.glide(edit self, samples: u16) {
  for edit head in @heads { head.glide(samples) }
  @feedback.glide(samples)
  @sound_on_sound.glide(samples)
  @send.glide(samples)
  @dry.glide(samples)
  @echo.glide(samples)
}

// Brings every fader to its target.
pub fn Mixer.settle(edit self) { @glide(2 * unity / glide_per_sample) }
