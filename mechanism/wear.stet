// The splice and the worn patches. They belong to cells of the tape, and so travel with it.
import ./units { Cells, Level, Sample, Signal, scaled, unity }

// Both kinds of flaw are worst at their center, and fade out over `reach` cells on either side. A
// center is how far the tape has to travel, from new, to bring it under the record head.

// A stretch that holds sound badly. At a `loss` of unity, its center holds none.
pub data WornPatch { center: Cells, reach: Cells, loss: Level }

// The joint in the loop. Its center holds no sound, but plays as `thump`, even on a blank tape.
pub data Splice { center: Cells, reach: Cells, thump: Sample = 0 }

type Retention = u16 where it <= unity

// How much of a recording one cell holds, and what it adds.
pub type Coating { level: Retention = unity, thump: Sample = 0 }

pub fn Coating.hold(self, signal: Signal) -> i32 { scaled(signal, @level) + @thump }

// Returns each cell's coating. Where flaws overlap, each takes its share of what the others left.
pub fn coat_loop(length: Cells, splice: Splice?, worn: [WornPatch]) -> List<Coating> {
  var coatings = List.filled(length, Coating {})
  for patch in worn { add_flaw(edit coatings, patch, thump: 0) }
  if splice is some(joint) {
    dropout = WornPatch { center: joint.center, reach: joint.reach, loss: unity }
    add_flaw(edit coatings, dropout, joint.thump)
  }

  coatings
}

fn add_flaw(edit coatings: [Coating], patch: WornPatch, thump: Sample) {
  for offset in -patch.reach..=patch.reach {
    depth = eased(unity - offset.abs() * unity / (patch.reach + 1))
    edit coating = coatings[(patch.center + offset).floor_mod(coatings.size)]
    coating.level = u16(Int(coating.level) * (unity - patch.loss * depth / unity) / unity)
    coating.thump += i16(Int(thump) * depth / unity)
  }
}

// Bends a straight ramp into an S, so that a flaw has no corners to click on.
fn eased(ramp: Level) -> Level { ramp * ramp * (3 * unity - 2 * ramp) / (unity * unity) }
