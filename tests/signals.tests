// Sounds to play into a machine, and ways to measure what comes out.
import math { tau }
import tapeecho { Inertia, Layout, Machine, Sample, Speed }

pub fn silence(size: Size) -> List<Sample> { List.filled(size, i16(0)) }

// One loud sample, and then silence.
pub fn click(size: Size) -> List<Sample> { List.filled_by(size, t => i16(Int(t == 0) * 16_000)) }

pub fn tone(size: Size, period: Int, amplitude: Int = 10_000) -> List<Sample> {
  List.filled_by(size, t => {
    exact = F64(amplitude) * (tau * F64(t) / F64(period)).sin()
    i16(exact.round().to_int() else panic("a sine is finite"))
  })
}

pub fn echo_only(layout: Layout, inertia: Inertia, speed: Speed) -> Machine {
  Machine(layout, inertia, [:speed(speed), :dry(0)])
}

pub fn played(edit machine: Machine, take audio: List<Sample>) -> List<Sample> {
  machine.process(edit audio)
  audio
}

pub fn peak(audio: [Sample]) -> Int { Int(audio[peak_time(audio)]).abs() }

// The middle of the loudest samples, since a dull click can have a flat top.
pub fn peak_time(audio: [Sample]) -> Size {
  loudest = audio.max_by(sample => Int(sample).abs()) else panic("there's no audio")
  first = audio.find(loudest) else panic("it was just found")
  first + (audio[first..].find_where(sample => sample != loudest) else 0) / 2
}

pub fn cycles(audio: [Sample]) -> Int {
  var count = 0
  for t in 1..audio.size { count += Int(audio[t - 1] < 0 and audio[t] >= 0) }
  count
}
