fn parts(shape: Trapezoid, total: Size) -> List<Int> {
  List.filled_by(9, i => shape.parts_before(i - 4, total))
}

expect parts(Trapezoid { center: 0, width: 4, blur: 0 }, 4) == [0, 0, 0, 1, 2, 3, 4, 4, 4]
expect parts(Trapezoid { center: 1, width: 0, blur: 4 }, 4) == [0, 0, 0, 0, 1, 2, 3, 4, 4]
expect parts(Trapezoid { center: 0, width: 2, blur: 2 }, 8) == [0, 0, 0, 1, 4, 7, 8, 8, 8]
expect parts(Trapezoid { center: 0, width: 4, blur: 2 }, 16) == [0, 0, 1, 4, 8, 12, 15, 16, 16]

test "the area only grows, and is symmetric" (width: u8, blur: u8, position: i8) {
  shape = Trapezoid { center: 0, width: Int(width) + 1, blur }
  before = shape.parts_before(position, 256)
  expect before <= shape.parts_before(Int(position) + 1, 256)
  expect before + shape.parts_before(-Int(position), 256) == 256
}
