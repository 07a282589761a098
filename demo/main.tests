test "the demo's audio is saved as a 16-bit mono WAV file" {
  file = wav([1, -2])
  expect file.starts_with("RIFF") and file.le32(4) == 40 and file.le32(24) == 48_000
  expect file[36..] == ['d', 'a', 't', 'a', 4, 0, 0, 0, 1, 0, 0xfe, 0xff]
}
