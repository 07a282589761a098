// The level knobs. Each glides to where it was turned, since a jump would click.
import ./units { InBatch, Level, NarrowGain, unity }

const glide_per_sample = unity / 512

pub type Fader { pub readonly gain: NarrowGain, pub target: NarrowGain }

fn Fader.new(gain: NarrowGain) -> Fader { Fader { gain, target: gain } }

// Returns the gain that it will have for this sample of the coming batch.
pub inline fn Fader.at(self, sample: InBatch) -> NarrowGain { @after(u16(sample + 1)) }

inline fn Fader.after(self, samples: u16) -> NarrowGain { glided(@gain, @target, samples) }

inline fn glided(from: NarrowGain, to: NarrowGain, samples: u16) -> NarrowGain {
  reach = i32(samples) * glide_per_sample
  max(from - reach, min(to, from + reach))
}

pub fn Fader.is_off(self) -> Bool { @gain == 0 and @target == 0 }

fn Fader.glide(edit self, samples: u16) { @gain = @after(samples) }

// Where a head's feed is turned to.
pub type Feed = follow | level(Level)

// One playback head. `level` is how much of it is heard, and `feed` how much is recorded again.
pub type Channel { pub level: Fader, pub readonly feed: NarrowGain, pub feed_knob: Feed }

// Returns the feed that it will have for this sample of the coming batch.
pub inline fn Channel.feed_at(self, sample: InBatch) -> NarrowGain { @feed_after(u16(sample + 1)) }

// A feed that follows makes for where the level is, and not where it's going. Otherwise the two
// could glide side by side, and never meet, for as long as the level was kept moving.
inline fn Channel.feed_after(self, samples: u16) -> NarrowGain {
  goal = if @feed_knob is :level(level) { i32(level) } else { @level.after(samples) }
  glided(@feed, goal, samples)
}

// Whether its feed has caught up with its level, and will stay with it.
pub fn Channel.is_following(self) -> Bool { @feed_knob is :follow and @feed == @level.gain }

// Whether it's neither heard nor fed back, and will stay that way.
pub fn Channel.is_off(self) -> Bool {
  @level.is_off() and @feed == 0 and @feed_knob is :follow | :level(0)
}

fn Channel.glide(edit self, samples: u16) {
  @feed = if @is_following() { @level.after(samples) } else { @feed_after(samples) }
  @level.glide(samples)
}

pub data Mixer {
  heads: List<Channel>,
  feedback: Fader = Fader(0),
  sound_on_sound: Fader = Fader(0),
  send: Fader = Fader(unity),
  dry: Fader = Fader(unity),
  echo: Fader = Fader(unity),
}

pub fn Mixer.new(head_count: Size) -> Mixer {
  channel = Channel { level: Fader(unity), feed: unity, feed_knob: :follow }
  Mixer { heads: List.filled(head_count, channel) }
}

pub inline fn Mixer.glide(edit self, samples: u16) {
  claim self == (old self).later(samples)

  for edit head in @heads { head.glide(samples) }
  @feedback.glide(samples)
  @sound_on_sound.glide(samples)
  @send.glide(samples)
  @dry.glide(samples)
  @echo.glide(samples)
}

// Brings every fader to its target.
pub fn Mixer.settle(edit self) { @glide(2 * unity / glide_per_sample) }

// No head is turned up beyond unity, which leaves room for their sum.
pub spec fn Mixer.boosts_no_head(self) -> Bool {
  every head in @heads { head.never_boosts() }
}

pub spec fn Channel.never_boosts(self) -> Bool {
  @level.gain <= unity and @level.target <= unity and @feed <= unity
}

// The mixer once it has been left alone for this many samples.
pub spec fn Mixer.later(self, samples: Size) -> Mixer {
  Mixer {
    heads: @heads.map(head => head.later(samples)),
    feedback: @feedback.later(samples),
    sound_on_sound: @sound_on_sound.later(samples),
    send: @send.later(samples),
    dry: @dry.later(samples),
    echo: @echo.later(samples),
  }
}

// A fader goes straight toward its target, by 64 in each sample, and stops there.
spec fn Fader.later(self, samples: Size) -> Fader {
  change = min((@target - @gain).abs(), 64 * samples)
  Fader { ..self, gain: i32(if @gain < @target { @gain + change } else { @gain - change }) }
}

// A feed does the same, toward its own setting or its head's level.
spec fn Channel.later(self, samples: Size) -> Channel {
  level = @level.later(samples)
  target = if @feed_knob is :level(setting) { i32(setting) } else { level.gain }
  Channel { ..self, level, feed: Fader { gain: @feed, target }.later(samples).gain }
}

pub proof fn glides_add_up(mixer: Mixer, first: InBatch, second: InBatch) {
  claim mixer.later(first).later(second) == mixer.later(first + second)
}
