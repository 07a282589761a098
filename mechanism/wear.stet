// The splice and the worn patches. They belong to cells of the tape, and so travel with it.
import ./units { Cells, Level, Sample, Signal, scaled, unity }

// Both kinds of flaw are worst at their center, and fade out over `reach` cells on either side. A
// center is how far the tape has to travel, from new, to bring it under the record head.

// A stretch that holds sound badly. At a `loss` of unity, its center holds none.
pub data WornPatch { center: Cells, reach: Cells, loss: Level }

// The joint in the loop. Its center holds no sound, but plays as `thump`, even on a blank tape.
pub data Splice { center: Cells, reach: Cells, thump: Sample = 0 }

// A flaw may lie across the start of the loop, but it can't overlap itself.
pub fn is_on_loop(length: Cells, center: Cells, reach: Cells) -> Bool {
  center < length and 2 * reach < length
}

pub spec fn flaws_fit(length: Cells, splice: Splice?, worn: [WornPatch]) -> Bool {
  (if splice is some(joint) { is_on_loop(length, joint.center, joint.reach) } else { true })
    and every patch in worn { is_on_loop(length, patch.center, patch.reach) }
}

pub type Retention = u16 where it <= unity

// How much of a recording one cell holds, and what it adds.
pub type Coating { pub readonly level: Retention = unity, pub readonly thump: Sample = 0 }

pub fn Coating.hold(self, signal: Signal) -> i32 { scaled(signal, @level) + @thump }

// Returns each cell's coating. Where flaws overlap, each takes its share of what the others left.
pub fn coat_loop(length: Cells, splice: Splice?, worn: [WornPatch]) -> List<Coating> {
  proved require flaws_fit(length, splice, worn)
  claim never panics
  claim result.size == length and is_coated(result, splice, worn)

  var coatings = List.filled(length, Coating {})
  for i, patch in worn {
    invariant every cell, coating in coatings {
      coating.level == worn_level(length, worn[..i], cell) and coating.thump == 0
    }

    add_flaw(edit coatings, patch, thump: 0)
  }

  if splice is some(joint) {
    dropout = WornPatch { center: joint.center, reach: joint.reach, loss: unity }
    add_flaw(edit coatings, dropout, joint.thump)
  }

  coatings
}

fn add_flaw(edit coatings: [Coating], patch: WornPatch, thump: Sample) {
  spec length = old coatings.size
  proved require patch.center < length and 2 * patch.reach < length
  proved require every coating in coatings { coating.thump == 0 }
  claim every cell, coating in coatings {
    coating.is_flawed(
      (old coatings)[cell],
      patch.loss,
      thump,
      depth_at(length, patch.center, patch.reach, cell),
    )
  }

  for offset in -patch.reach..patch.reach + 1 {
    invariant every cell, coating in coatings {
      if -patch.reach <= offset_of(length, patch.center, cell) < offset {
        coating.is_flawed(
          (old coatings)[cell],
          patch.loss,
          thump,
          depth_at(length, patch.center, patch.reach, cell),
        )
      } else {
        coating == (old coatings)[cell]
      }
    }

    depth = eased(unity - offset.abs() * unity / (patch.reach + 1))
    at = (patch.center + offset).floor_mod(coatings.size)
    prove offset_of(length, patch.center, at) == offset
    prove depth == depth_at(length, patch.center, patch.reach, at)
    edit coating = coatings[at]
    coating.level = u16(Int(coating.level) * (unity - patch.loss * depth / unity) / unity)
    coating.thump += i16(Int(thump) * depth / unity)
  }
}

// Bends a straight ramp into an S, so that a flaw has no corners to click on.
fn eased(ramp: Level) -> Level { ramp * ramp * (3 * unity - 2 * ramp) / (unity * unity) }

// The claims above are written in terms of these definitions.

pub spec fn is_coated(coatings: [Coating], splice: Splice?, worn: [WornPatch]) -> Bool {
  every cell, coating in coatings {
    coating.level == level_at(coatings.size, splice, worn, cell)
      and coating.thump == thump_at(coatings.size, splice, cell)
  }
}

// How much of a recording this cell of the loop holds.
pub spec fn level_at(length: Int, splice: Splice?, worn: [WornPatch], cell: Int) -> Int {
  level = worn_level(length, worn, cell)
  joint = splice else return level
  dimmed(level, unity, depth_at(length, joint.center, joint.reach, cell))
}

pub spec fn thump_at(length: Int, splice: Splice?, cell: Int) -> Int {
  claim -32_768 <= result <= 32_767

  joint = splice else return 0
  joint.thump * depth_at(length, joint.center, joint.reach, cell) / unity
}

spec fn worn_level(length: Int, worn: [WornPatch], cell: Int) -> Int {
  patch = worn.last() else return unity
  depth = depth_at(length, patch.center, patch.reach, cell)
  dimmed(worn_level(length, worn[..worn.size - 1], cell), patch.loss, depth)
}

spec fn dimmed(level: Int, loss: Int, depth: Int) -> Int {
  level * (unity - loss * depth / unity) / unity
}

spec fn depth_at(length: Int, center: Int, reach: Cells, cell: Int) -> Int {
  opaque

  // A flaw is worst at its center, and leaves the tape beyond its reach alone.
  claim 0 <= result <= unity
  claim if cell == center and length > 0 { result == unity }
  claim if offset_of(length, center, cell).abs() > reach { result == 0 }

  away = offset_of(length, center, cell).abs()
  if away > reach { return 0 }
  ramp = unity - away * unity / (reach + 1)
  ramp * ramp * (3 * unity - 2 * ramp) / (unity * unity)
}

// How far a cell is past a center, the shorter way around the loop.
spec fn offset_of(length: Int, center: Int, cell: Int) -> Int {
  offset = cell - center
  if 2 * offset > length {
    offset - length
  } else if 2 * offset < -length {
    offset + length
  } else {
    offset
  }
}

spec fn Coating.is_flawed(self, was: Coating, loss: Int, thump: Int, depth: Int) -> Bool {
  @level == dimmed(was.level, loss, depth) and @thump == thump * depth / unity
}
