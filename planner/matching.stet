// Shares out the heads among the beats, for the least error in total at one speed. ties.stet calls
// this for each speed that it tries.
import ../mechanism/layout { max_heads }
import ./rhythm { errors, total_error }

part proofs/matching

// Each head plays at `delays`, and would play at `soonest` on the fastest tape that's as close. It
// may take a beat if both are within the tolerance.
pub data Matching { beats: List<Size>, delays: List<Size>, soonest: List<Size>, tolerance: Size }
  where beats.size <= max_heads and soonest.size == delays.size

// A cost is an error, or a total of them, which takes 128 bits. `too_far` is more than any real
// total, and stands for no match.
const too_far = i128(max_heads + 1) << 56
type Cost = i128 where 0 <= it <= too_far

// Gives each beat a head, in order, with the least error in total.
pub fn Matching.nearest_heads(self) -> List<Size>? {
  claim every other: List<Size> {
    if @allows(other) {
      result is some(chosen)
        and @allows(chosen)
        and total_error(@beats, @delays, chosen) <= total_error(@beats, @delays, other)
    }
  }

  least = @least_totals()
  var beats_left = @beats.size, heads_left = @delays.size
  prove every other: List<Size> {
    if @allows(other) {
      least[beats_left][heads_left] <= total_error(@beats, @delays, other) < too_far
    }
  } by {
    nothing_is_less(self, least, other, beats_left, heads_left)
  }

  if least[beats_left][heads_left] == too_far { return none }

  // Going back from the last head, each is used if the total would be larger without it.
  var chosen = List.filled(@beats.size, Size(0))
  while beats_left > 0 {
    invariant least[beats_left][heads_left] < too_far
    invariant every i in beats_left..@beats.size {
      heads_left <= chosen[i]
        and @fits(i, chosen[i])
        and (i == beats_left or chosen[i - 1] < chosen[i])
    }

    invariant least[beats_left][heads_left]
        + errors(@beats, @delays, chosen, beats_left, @beats.size)
      == least[@beats.size][@delays.size]

    heads_left -= 1
    if least[beats_left][heads_left + 1] < least[beats_left][heads_left] {
      spec before = chosen
      beats_left -= 1
      chosen[beats_left] = heads_left
      proof same_errors(@beats, @delays, before, chosen, beats_left + 1, @beats.size)
    }
  }

  chosen
}

// Item [b][h] is the least total error for the first b beats, on the first h heads.
fn Matching.least_totals(self) -> List<List<Cost>> {
  claim result.size == @beats.size + 1 and @is_table(result)

  var least: List<List<Cost>> = [List.filled(@delays.size + 1, Cost(0))]
  for beat in 0..@beats.size {
    invariant least.size == beat + 1 and @is_table(least)

    var row: List<Cost> = [too_far]
    row.reserve(@delays.size)
    for head in 0..@delays.size {
      invariant row.size == head + 1 and @follows(least[beat], row, beat)

      row.push(min(row[head], least[beat][head] + @cost(beat, head)))
    }

    least.push(row)
  }

  least
}

fn Matching.cost(self, beat: Size, head: Size) -> Cost {
  require beat < @beats.size, head < @delays.size

  (time, delay) = (@beats[beat], @delays[head])
  if delay - time > @tolerance or time - @soonest[head] > @tolerance { return too_far }
  (delay - time).abs()
}

// Whether each beat has a head that it may take, further along than that of the beat before.
pub spec fn Matching.allows(self, chosen: [Size]) -> Bool {
  chosen.size == @beats.size and every i in 0..@beats.size {
    @fits(i, chosen[i]) and (i == 0 or chosen[i - 1] < chosen[i])
  }
}

spec fn Matching.fits(self, beat: Int, head: Int) -> Bool {
  0 <= beat < @beats.size
    and 0 <= head < @delays.size
    and @delays[head] <= @beats[beat] + @tolerance
    and @soonest[head] >= @beats[beat] - @tolerance
}
