// Why no choice of heads has less error than the table says.
part of matching

spec fn Matching.is_table(self, least: [List<Cost>]) -> Bool {
  least.size <= @beats.size + 1 and every beat, row in least {
    row.size == @delays.size + 1
      and if beat == 0 {
        row.all(total => total == 0)
      } else {
        @follows(least[beat - 1], row, beat - 1)
      }
  }
}

// Whether this row of the table, so far, is the one above with one more beat.
spec fn Matching.follows(self, above: [Cost], row: [Cost], beat: Size) -> Bool {
  beat < @beats.size
    and 0 < row.size <= above.size
    and above.size == @delays.size + 1
    and row[0] == too_far
    and every head in 0..row.size - 1 {
      row[head + 1] == min(row[head], above[head] + @cost(beat, head))
    }
}

proof fn nothing_is_less(
  matching: Matching,
  least: [List<Cost>],
  other: [Size],
  beats: Int,
  heads: Int,
) {
  require least.size == matching.beats.size + 1, matching.is_table(least), matching.allows(other)
  require 0 <= beats <= matching.beats.size, 0 <= heads <= matching.delays.size
  require beats == 0 or other[beats - 1] < heads
  decreases heads

  spec total = errors(matching.beats, matching.delays, other, 0, beats)
  claim least[beats][heads] <= total <= beats << 56

  if beats > 0 {
    nothing_is_less(
      matching,
      least,
      other,
      if other[beats - 1] == heads - 1 { beats - 1 } else { beats },
      heads - 1,
    )
  }
}

proof fn same_errors(beats: [Size], delays: [Size], a: [Size], b: [Size], from: Int, to: Int) {
  require 0 <= from <= to <= a.size, a.size == b.size, every i in from..to { a[i] == b[i] }
  claim errors(beats, delays, a, from, to) == errors(beats, delays, b, from, to)
}
