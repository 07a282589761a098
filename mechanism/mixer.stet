// The level knobs. Each glides to where it was turned, since a jump would click.
import ./units { InBatch, NarrowGain, unity }

const glide_per_sample = unity / 512

pub type Fader { pub readonly gain: NarrowGain, pub target: NarrowGain }

fn Fader.new(gain: NarrowGain) -> Fader { Fader { gain, target: gain } }

// Returns the gain that it will have for this sample of the coming batch.
pub inline fn Fader.at(self, sample: InBatch) -> NarrowGain { @after(u16(sample + 1)) }

inline fn Fader.after(self, samples: u16) -> NarrowGain {
  reach = i32(samples) * glide_per_sample
  max(@gain - reach, min(@target, @gain + reach))
}

pub fn Fader.is_off(self) -> Bool { @gain == 0 and @target == 0 }

fn Fader.glide(edit self, samples: u16) { @gain = @after(samples) }

pub data Mixer {
  heads: List<Fader>,
  feedback: Fader = Fader(0),
  sound_on_sound: Fader = Fader(0),
  send: Fader = Fader(unity),
  dry: Fader = Fader(unity),
  echo: Fader = Fader(unity),
}

pub fn Mixer.new(head_count: Size) -> Mixer {
  Mixer { heads: List.filled(head_count, Fader(unity)) }
}

pub fn Mixer.glide(edit self, samples: u16) {
  claim self == (old self).later(samples)

  for edit head in @heads { head.glide(samples) }
  @feedback.glide(samples)
  @sound_on_sound.glide(samples)
  @send.glide(samples)
  @dry.glide(samples)
  @echo.glide(samples)
}

// Brings every fader to its target.
pub fn Mixer.settle(edit self) { @glide(2 * unity / glide_per_sample) }

// No head is turned up beyond unity, which leaves room for their sum.
pub spec fn Mixer.boosts_no_head(self) -> Bool {
  every head in @heads { head.never_boosts() }
}

pub spec fn Fader.never_boosts(self) -> Bool { @gain <= unity and @target <= unity }

// The mixer once it has been left alone for this many samples.
pub spec fn Mixer.later(self, samples: Size) -> Mixer {
  Mixer {
    heads: @heads.map(head => head.later(samples)),
    feedback: @feedback.later(samples),
    sound_on_sound: @sound_on_sound.later(samples),
    send: @send.later(samples),
    dry: @dry.later(samples),
    echo: @echo.later(samples),
  }
}

// A fader goes straight toward its target, by 64 in each sample, and stops there.
spec fn Fader.later(self, samples: Size) -> Fader {
  change = min((@target - @gain).abs(), 64 * samples)
  Fader { ..self, gain: i32(if @gain < @target { @gain + change } else { @gain - change }) }
}

pub proof fn glides_add_up(mixer: Mixer, first: InBatch, second: InBatch) {
  claim mixer.later(first).later(second) == mixer.later(first + second)
}
