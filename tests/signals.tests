// Sounds to play into a machine, and ways to measure what comes out.
import math { tau }
import tapeecho { Sample }

pub fn silence(size: Size) -> List<Sample> { List.filled(size, i16(0)) }

pub fn steady(size: Size, level: Sample = 16_000) -> List<Sample> { List.filled(size, level) }

// One loud sample, and then silence.
pub fn click(size: Size) -> List<Sample> { List.filled_by(size, t => i16(Int(t == 0) * 16_000)) }

pub fn tone(size: Size, period: Int, amplitude: Int = 10_000) -> List<Sample> {
  List.filled_by(size, t => {
    exact = F64(amplitude) * (tau * F64(t) / F64(period)).sin()
    i16(exact.round().to_int() else panic("a sine is finite"))
  })
}

// Ten cycles of 1 kHz at 48 kHz, and then silence.
pub fn burst(size: Size) -> List<Sample> { tone(480, 48, 8000) + silence(size - 480) }

// The audio has echoes of the burst at these times and heights, to within 1%, and nothing else.
pub fn expect_echoes(take audio: List<Sample>, echoes: [(Int, Int)]) {
  for (start, height) in echoes {
    expect (peak(audio[start + 200..start + 280]) - height).abs() <= height / 100
    expect audio[start + 12] > height * 9 / 10 and audio[start + 468] < -height * 9 / 10
    audio[start - 32..start + 512].fill(0)
  }

  expect peak(audio) == 0
}

pub fn peak(audio: [Sample]) -> Int { Int(audio[peak_time(audio)]).abs() }

// The middle of the loudest samples, since a dull click can have a flat top.
pub fn peak_time(audio: [Sample]) -> Size {
  loudest = audio.max_by(sample => Int(sample).abs()) else panic("there's no audio")
  first = audio.find(loudest) else panic("it was just found")
  first + (audio[first..].find_where(sample => sample != loudest) else 0) / 2
}

pub fn cycles(audio: [Sample]) -> Int {
  var count = 0
  for t in 1..audio.size { count += Int(audio[t - 1] < 0 and audio[t] >= 0) }
  count
}

// The furthest that any sample is from the next.
pub fn largest_step(audio: [Sample]) -> Int {
  List.filled_by(audio.size - 1, t => (Int(audio[t + 1]) - audio[t]).abs()).max() else 0
}

pub fn crests(audio: [Sample]) -> Int {
  var count = 0
  for t in 1..audio.size - 1 {
    count += Int(audio[t] > 0 and audio[t - 1] < audio[t] and audio[t] >= audio[t + 1])
  }

  count
}
