const most = Int.max_value()

fn check(width: Int, height: Int, stride: Int, size: Size) {
  Surface { width, height, stride, order: :rgbx }.check(List.filled(size, u8(0)))
}

test "the last row needs no padding" {
  check(4, 4, stride: 20, size: 76)
  check(4, 4, stride: 17, size: 67)
  check(4, 1, stride: most, size: 16)
}

test "sizes that don't describe the bytes are refused, each with its reason" {
  expect check(-1, 4, stride: 20, size: 76) fails :negative_size
  expect check(4, -1, stride: 20, size: 76) fails :negative_size
  expect check(4, 4, stride: 15, size: 76) fails :rows_overlap
  expect check(4, 4, stride: -20, size: 76) fails :rows_overlap
  expect check(4, 0, stride: 15, size: 76) fails :rows_overlap
  expect check(most, 1, stride: most, size: 76) fails :rows_overlap
  expect check(4, 4, stride: 20, size: 75) fails :too_few_bytes
  expect check(most / 4, most, stride: most, size: 76) fails :too_few_bytes
}

test "a surface with no pixels needs no bytes" {
  check(0, each(4, most), stride: each(0, 20, most), size: 0)
  check(most / 4, 0, stride: most, size: 0)
}
