test "each color is where the order's name says" {
  order = each(ByteOrder.all)
  color = each(Color.all)
  expect order.name[order.place(color)] == color.name[0]
}
