// Ideal cuts, which the real ones are proved to match. They're never compiled, and their numbers
// have no limits.
import ../mechanism/filter { Band, Corner, tuning }
import ../mechanism/repeats { Filtered }
import ./strip { amplified }

// The average is in 65,536ths.
pub spec data IdealFilter { corner: Corner?, average: Int }

pub spec fn IdealFilter.next(self, band: Band, signal: Int) -> IdealFilter {
  corner = @corner else return self
  gap = amplified(65_536 * signal - @average, tuning(band, corner).pole)
  IdealFilter { ..self, average: 65_536 * signal - gap }
}

pub spec fn IdealFilter.output(self, band: Band, signal: Int) -> Int {
  corner = @corner else return signal
  output = match band {
    :treble => @next(band, signal).average / 65_536
    :bass => amplified(65_536 * signal - @average, tuning(band, corner).gain) / 65_536
  }

  if output > 0 { output - 1 } else if output < 0 { output + 1 } else { 0 }
}

pub spec fn IdealFilter.retuned(self, corner: Corner?) -> IdealFilter {
  average = if @corner is some(from) and corner is some(to) {
    @average * min(from, to) / from
  } else {
    0
  }

  IdealFilter { corner, average }
}

// `fade_left` is how many 512ths of the last sample came from the filter that's leaving.
pub spec data IdealCut { knob: Corner?, filter: IdealFilter, leaving: IdealFilter, fade_left: Int }
  where 0 <= fade_left < 512

// A cut that has been at this corner since the machine was built.
pub spec fn cut_at(corner: Corner?) -> IdealCut {
  IdealCut {
    knob: corner,
    filter: IdealFilter { corner, average: 0 },
    leaving: IdealFilter { corner: none, average: 0 },
    fade_left: 0,
  }
}

// In each sample, a fade moves on first. If there's none, and the knob has been turned, one starts.
pub spec fn IdealCut.advanced(self) -> IdealCut {
  if @fade_left > 0 { return IdealCut { ..self, fade_left: @fade_left - 1 } }
  if @knob == @filter.corner { return self }
  IdealCut { ..self, filter: @filter.retuned(@knob), leaving: @filter, fade_left: 511 }
}

pub spec fn IdealCut.output(self, band: Band, signal: Int) -> Int {
  opaque

  now = @advanced()
  (coming, going) = (now.filter.output(band, signal), now.leaving.output(band, signal))
  (coming * (512 - now.fade_left) + going * now.fade_left) / 512
}

pub spec fn IdealCut.next(self, band: Band, signal: Int) -> IdealCut {
  opaque

  now = @advanced()
  leaving = if now.fade_left > 0 { now.leaving.next(band, signal) } else { now.leaving }
  IdealCut { ..now, filter: now.filter.next(band, signal), leaving }
}

pub spec fn IdealCut.wiped(self) -> IdealCut {
  IdealCut {
    ..self,
    filter: IdealFilter { ..@filter, average: 0 },
    leaving: IdealFilter { ..@leaving, average: 0 },
  }
}

// What's fed back goes through the treble cut, and then the bass cut.
pub spec data IdealCuts { treble: IdealCut, bass: IdealCut }

pub spec fn IdealCuts.output(self, repeat: Int) -> Int {
  opaque

  @bass.output(:bass, @treble.output(:treble, repeat))
}

pub spec fn IdealCuts.next(self, repeat: Int) -> IdealCuts {
  opaque

  IdealCuts {
    treble: @treble.next(:treble, repeat),
    bass: @bass.next(:bass, @treble.output(:treble, repeat)),
  }
}

pub spec fn IdealCuts.wiped(self) -> IdealCuts {
  IdealCuts { treble: @treble.wiped(), bass: @bass.wiped() }
}

// The cuts once the first few of these have been through them.
pub spec fn IdealCuts.after(self, repeats: [Filtered], count: Int) -> IdealCuts {
  if 0 < count <= repeats.size { @after(repeats, count - 1).next(repeats[count - 1]) } else { self }
}

// Whether a cut is off, and has finished fading out.
pub spec fn IdealCut.is_off(self) -> Bool {
  @knob is none and @filter.corner is none and @fade_left == 0
}
