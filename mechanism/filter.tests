import math { tau }

fn decibels(power: F64) -> F64 { 10.0 * power.log10() }

// What a cut should do to a pitch, in dB. A pitch is in the same units as a corner.
fn wanted(band: Band, corner: Corner, pitch: F64) -> F64 {
  ratio = if band == :treble { pitch / F64(corner) } else { F64(corner) / pitch }
  -decibels(1.0 + ratio * ratio)
}

// What its tuning does to that pitch, apart from rounding.
fn tuned(band: Band, corner: Corner, pitch: F64) -> F64 {
  pole = F64(tuning(band, corner).pole) / F64(unity)
  gain = F64(tuning(band, corner).gain) / F64(unity)
  cosine = (tau * pitch / 32_768.0).cos()
  above = if band == :treble { (1.0 - pole).powi(2) } else { gain * gain * (2.0 - 2.0 * cosine) }
  decibels(above / (1.0 + pole * pole - 2.0 * pole * cosine))
}

// What it does to a real tone of height 8,000, once it has settled.
fn measured(band: Band, corner: Corner, pitch: Int) -> F64 {
  var filter = Filter(corner), before = 0.0, after = 0.0
  for time in -8192..16_384 {
    exact = 8000.0 * (tau * F64(pitch * time) / 32_768.0).sin()
    input = i32(exact.round().to_int() else panic("a sine is finite"))
    output = filter.run(band, input)
    if time >= 0 {
      before += F64(input).powi(2)
      after += F64(output).powi(2)
    }
  }

  decibels(after / before)
}

fn expect_on_curve(band: Band, corner: Corner, pitch: F64, actual: F64) {
  ideal = wanted(band, corner, pitch)
  if pitch == F64(corner) { expect (actual - ideal).abs() <= 0.3 }
  if pitch <= 4096.0 and ideal > -30.0 { expect (actual - ideal).abs() <= 1.0 }
  expect actual <= 0.0
}

test "every corner's tuning keeps to its curve, and makes no pitch louder" {
  band = each(Band.all)
  octaves = List.filled_by(17, i => F64(1 << i) / 4.0)
  for corner in lowest_corner..=highest_corner {
    for pitch in octaves + [F64(corner), F64(corner) / 31.5, min(F64(corner) * 31.5, 4096.0)] {
      expect_on_curve(band, corner, pitch, tuned(band, corner, pitch))
    }
  }
}

test "a filter keeps real tones to its curve, and makes none louder" {
  (band, corner) = (each(Band.all), each(8, 100, 2048, 8192))
  for pitch in [2, 250, 260, 4096, corner] {
    expect_on_curve(band, corner, F64(pitch), measured(band, corner, pitch))
  }
}

test "a filter answers at once, and its average ends exactly on a steady input" {
  (band, height) = (each(Band.all), i32(each(-max_repeat, -2000, 2000, max_repeat)))
  var filter = Filter(each(8, 8192))
  expect Int(filter.run(band, height)).sign() == Int(height).sign()
  for steady in [height, -height, 0] {
    for _ in 0..20_000 { _ = filter.run(band, steady) }
    expect filter.run(band, steady) == if band == :treble { steady - steady.sign() } else { 0 }
    expect filter.average == Int(steady) * fine_steps
  }
}
