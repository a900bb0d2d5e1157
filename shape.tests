const seven = [u8(255); 7]

test "the last row needs no padding" {
  expect Shape.new(seven, 3, 2, stride: 4).height == 2
  expect Shape.new(seven, 7, 1, stride: Int.max_value()).width == 7
}

test "sizes that don't describe the samples are refused" {
  expect Shape.new(seven, -1, 2) fails :negative_size
  expect Shape.new(seven, 2, -1) fails :negative_size
  expect Shape.new(seven, 3, 2, stride: 2) fails :rows_overlap
  expect Shape.new(seven, 3, 2, stride: -3) fails :rows_overlap
  expect Shape.new(seven, 4, 2) fails :too_few_samples
  expect Shape.new(seven, 3, 2, stride: 5) fails :too_few_samples
  expect Shape.new(seven, Int.max_value(), Int.max_value()) fails :too_few_samples
}

fn refusal(width: Int, height: Int, stride: Int) -> Text {
  _ = Shape.new(seven, width, height, stride: stride) catch e { return "{e}" }
  "nothing was refused"
}

test "a shape is refused for its size, or else its stride, or else its samples" {
  expect refusal(-1, 2, stride: -5) == "the shape's width or height is negative"
  expect refusal(4, 9, stride: 3) == "the shape's stride is less than its width"
  expect refusal(4, 2, stride: 4) == "the shape's samples end before its last row does"
}

test "a shape with no width or no height is empty" {
  expect Shape.new([], 0, Int.max_value()).is_empty() and Shape.new([], 5, 0).is_empty()
}

test "coverage is found by a pixel's position" {
  bounds = Bounds { left: -1, top: 5, width: 2, height: 2 }
  coverage = Coverage { bounds, red: [1, 2, 3, 4], green: [5, 6, 7, 8], blue: [9, 10, 11, 12] }
  expect coverage.at(:red, 0, 5) == 2 and coverage.at(:green, -1, 6) == 7
  expect coverage.at(:blue, 0, 6) == 12

  (x, y) = each((-2, 5), (1, 5), (0, 4), (0, 7), (Int.min_value(), Int.max_value()))
  expect coverage.at(:red, x, y) == 0
}

test "bounds may end past the largest Int" {
  last = Int.max_value()
  bounds = Bounds { left: last, top: last, width: 2, height: 2 }
  expect bounds.has(last, last) and not bounds.has(last - 1, last)
}
