// A caller who never uses the feeds, the cuts or the wipe gets the samples that they got without
// them. Each fingerprint was taken before what it leaves unused was added, so don't take it again.
import tapeecho { Layout, Machine, Sample, Splice, WornPatch, unity }
import ./performance { Performance }

fn fingerprint(audio: [Sample]) -> u64 {
  var hash: u64 = 0
  for sample in audio { hash = hash *% 1_000_003 +% u64.wrap(sample) }
  hash
}

fn performed(layout: Layout, seed: u32) -> List<Sample> {
  performance = Performance(seed, 30_000, layout.heads.size)
  var machine = Machine(layout, 200, [:feedback(unity * 9 / 10), :head(0, unity / 3)])
  var audio = copy performance.audio
  machine.process(edit audio, performance.movements)
  audio
}

test "with the other knobs all moving, a small loop gives the samples that it always has" {
  layout = Layout(150, [32, 57, 118])
  expect fingerprint(performed(layout, 1)) == 7_479_344_505_390_391_177
  expect fingerprint(performed(layout, 2)) == 5_712_827_376_195_888_543
}

test "so does a long loop with flaws" {
  splice = Splice { center: 3000, reach: 100, thump: 1500 }
  worn = [WornPatch { center: 900, reach: 400, loss: 20_000 }]
  layout = Layout(8000, [300, 600, 900, 1200, 5000], splice, worn)
  expect fingerprint(performed(layout, 3)) == 13_717_985_846_430_066_243
}

// This is the exception to rule 7 in NOTES.md. Making these repeats fade would change the samples,
// and keeping them comes first.
test "so does an offset that rounding keeps going" {
  knobs: List<tapeecho.Knob> = [:speed(tapeecho.full_speed * 3 / 4), :feedback(32_702)]
  var machine = Machine(Layout(300, [39, 51, 53, 55]), 1, knobs)
  var audio = List.filled(4000, i16(2)) + List.filled(200_000, i16(0))
  machine.process(edit audio)
  expect audio[203_996..] == [269, 270, 269, 270]
}

fn performed_with_shaping(layout: Layout, seed: u32) -> List<Sample> {
  performance = Performance(seed, 30_000, layout.heads.size).shaped(seed, layout.heads.size)
  var machine = Machine(layout, 200, [:feedback(unity * 9 / 10), :bass_cut(64)])
  var audio = copy performance.audio
  machine.process(edit audio, performance.movements)
  audio
}

test "with the feeds and the cuts moving too, a caller who never wipes gets the same samples" {
  small = Layout(150, [32, 57, 118])
  splice = Splice { center: 3000, reach: 100, thump: 1500 }
  worn = [WornPatch { center: 900, reach: 400, loss: 20_000 }]
  flawed = Layout(8000, [300, 600, 900, 1200, 5000], splice, worn)
  expect fingerprint(performed_with_shaping(small, 4)) == 4_158_239_617_097_229_628
  expect fingerprint(performed_with_shaping(flawed, 6)) == 1_719_697_908_265_790_317
}
