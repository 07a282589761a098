test "heads may come within a head's width of the record head, on either side" {
  expect Layout(100, [32, 33, 68]).heads == [32, 33, 68]
}

test "a layout that can't be built is refused, and the head is named" {
  expect Layout(100, []) fails :no_heads
  expect Layout(9000, List.filled_by(2049, i => Cells(32 + i))) fails :too_many_heads
  expect Layout(100, [31]) fails :head_does_not_fit(0)
  expect Layout(100, [40, 69]) fails :head_does_not_fit(1)
  expect Layout(0, [0]) fails :head_does_not_fit(0)
  expect Layout(100, [40, 50, each(45, 50)]) fails :head_out_of_order(2)
}

test "a flaw that's off the loop, or longer than it, is refused" {
  (center, reach) = each((100, 0), (0, 50))
  widest = WornPatch { center: 99, reach: 49, loss: 1 }
  bad = WornPatch { center, reach, loss: 1 }
  expect Layout(100, [50], Splice { center, reach }) fails :splice_does_not_fit
  expect Layout(100, [50], worn: [widest, bad]) fails :patch_does_not_fit(1)
}
