// The bass cut and the treble cut, which shape what's fed back.
import ../model/cuts { IdealCut, IdealCuts }
import ./filter { Band, Corner, Filter }
import ./repeats { Filtered, Repeat, max_repeat }

// A turn may have to wait for one fade, and then make its own, and it has 1,024 samples for both.
const fade_time = 512
type FadeLeft = Int where 0 <= it < fade_time

// A cut is turned by fading from one filter to another, since a jump would click. Gliding the
// corner down would strand a piece of the wave in the filter's average, as a slow thump.
pub type Cut {
  pub knob: Corner? = none,
  filter: Filter = Filter(none),
  leaving: Filter = Filter(none),
  fade_left: FadeLeft = 0,
}

inline fn Cut.run(edit self, band: Band, signal: Repeat) -> Filtered {
  claim never panics
  claim result == (old self).ideal().output(band, signal)
  claim @ideal() == (old self).ideal().next(band, signal)
  claim if band == :treble { Int(result).abs() <= max_repeat }

  if @fade_left > 0 {
    @fade_left -= 1
  } else if @knob != @filter.corner {
    @leaving = @filter
    @filter = @filter.retuned(@knob)
    @fade_left = fade_time - 1
  }

  shaped = @filter.run(band, signal)
  if @fade_left == 0 { return shaped }
  was = @leaving.run(band, signal)
  i32((Int(shaped) * (fade_time - @fade_left) + Int(was) * @fade_left) / fade_time)
}

fn Cut.wipe(edit self) {
  @filter = Filter(@filter.corner)
  @leaving = Filter(@leaving.corner)
}

fn Cut.is_off(self) -> Bool { @knob is none and @filter.corner is none and @fade_left == 0 }

pub spec fn Cut.ideal(self) -> IdealCut {
  IdealCut {
    knob: @knob,
    filter: @filter.ideal(),
    leaving: @leaving.ideal(),
    fade_left: @fade_left,
  }
}

pub data Cuts { treble: Cut, bass: Cut }

// Returns cuts that are already at these corners.
pub fn Cuts.new(treble: Corner?, bass: Corner?) -> Cuts {
  Cuts {
    treble: Cut { knob: treble, filter: Filter(treble) },
    bass: Cut { knob: bass, filter: Filter(bass) },
  }
}

// Replaces a batch of what the heads feed back with what the cuts leave of it.
pub fn Cuts.shape(edit self, edit repeats: [Filtered]) {
  proved require every repeat in repeats { Int(repeat).abs() <= max_repeat }
  claim never panics

  spec start = (old self).ideal()
  claim every i, repeat in old repeats { repeats[i] == start.after(old repeats, i).output(repeat) }
  claim @ideal() == start.after(old repeats, repeats.size)

  if @treble.is_off() and @bass.is_off() {
    // Cuts that are off stay as they are, whatever goes through them.
    prove every i in 0..=repeats.size { @ideal().after(repeats, i) == @ideal() }
    return
  }

  for i in 0..repeats.size {
    invariant @ideal() == (old self).ideal().after(old repeats, i)

    // The samples before i have been shaped, and the rest are as they were.
    invariant every j in 0..i {
      repeats[j] == (old self).ideal().after(old repeats, j).output((old repeats)[j])
    }

    invariant every j in i..repeats.size { repeats[j] == (old repeats)[j] }

    repeats[i] = @bass.run(:bass, @treble.run(:treble, repeats[i]))
  }
}

// Empties the filters, whose tails would be recorded on a wiped tape. A fade carries on.
pub fn Cuts.wipe(edit self) {
  claim @ideal() == (old self).ideal().wiped()

  @treble.wipe()
  @bass.wipe()
}

pub spec fn Cuts.ideal(self) -> IdealCuts {
  IdealCuts { treble: @treble.ideal(), bass: @bass.ideal() }
}
