// With no feedback, no sound on sound, and each head staying at unity or off, the samples are what
// they've always been. That's no longer a rule, but these fingerprints still pin it, so don't take
// them again.
import tapeecho { Cells, Knob, Layout, Machine, Sample, Splice, WornPatch }
import ./machines { played }
import ./performance { Performance }

fn fingerprint(audio: [Sample]) -> u64 {
  var hash: u64 = 0
  for sample in audio { hash = hash *% 1_000_003 +% u64.wrap(sample) }
  hash
}

// Every other knob moves, and the tape is wiped.
fn plain_echoes(layout: Layout, heads_off: [Size], seed: u32, quieter: i16 = 1) -> List<Sample> {
  head_count = layout.heads.size
  performance = Performance(seed, 30_000, head_count).shaped(seed, head_count).with_wipes(seed)
  movements = performance.movements.filter(movement => {
    movement.knob is not :feedback(_) | :sound_on_sound(_) | :head(_, _)
  })

  var machine = Machine(layout, 200, heads_off.map(head => Knob.head(head, 0)))
  played(edit machine, performance.audio.map(sample => sample / quieter), movements)
}

test "a small loop's plain echoes are the samples that they've always been" {
  layout = Layout(150, [32, 57, 118])
  expect fingerprint(plain_echoes(layout, [], 1)) == 4_234_815_633_040_741_215
  expect fingerprint(plain_echoes(layout, [0, 2], 2)) == 10_376_141_806_490_614_147
}

test "a long, flawed loop's plain echoes are the samples that they've always been" {
  splice = Splice { center: 3000, reach: 100, thump: 1500 }
  worn = [WornPatch { center: 900, reach: 400, loss: 20_000 }]
  layout = Layout(8000, [300, 600, 900, 1200, 5000], splice, worn)
  expect fingerprint(plain_echoes(layout, [1], 3)) == 10_236_557_513_482_859_271
}

test "a quiet sound's plain echoes on many heads are the samples that they've always been" {
  layout = Layout(400, List.filled_by(64, i => Cells(40 + 5 * i)))
  expect fingerprint(plain_echoes(layout, [7, 63], 4, quieter: 256)) == 12_912_471_039_976_027_915
}
