const whole = Light { left: 0.0, top: 0.0, right: 1.0, bottom: 1.0 }

fn stripe(left: F64, right: F64) -> Light { Light { ..whole, left, right } }

test "thirds describe the usual stripes" {
  (a, b, c) = (stripe(0.0, 1.0 / 3.0), stripe(0.3333, 0.6667), stripe(2.0 / 3.0, 1.0))
  expect Layout.new(a, b, c) == Layout.rgb_stripes()
  expect Layout.new(c, b, a) == Layout.bgr_stripes()
}

test "a light outside its pixel, or with no area, is refused" {
  bad = each(
    stripe(-0.1, 0.5),
    stripe(0.5, 1.1),
    stripe(0.5, 0.5),
    stripe(0.6, 0.4),
    stripe(0.0 / 0.0, 1.0),
    stripe(0.0, F64.infinity()),
    Light { ..whole, top: 1.0 },
    Light { ..whole, bottom: 2.0 },
  )

  expect Layout.new(bad, whole, whole) fails BadLight { color: :red }
  expect Layout.new(whole, bad, whole) fails BadLight { color: :green }
  expect Layout.new(whole, whole, bad) fails BadLight { color: :blue }
}

fn refusal_of_green(green: Light) -> Text {
  _ = Layout.new(whole, green, whole) catch e { return "{e}" }
  "nothing was refused"
}

test "a light's edges are rounded before they're checked" {
  expect Layout.new(whole, stripe(-0.0001, 1.0001), whole).light(:green) == whole
  expect refusal_of_green(each(stripe(-0.0002, 1.0), stripe(0.5, 0.5001)))
    == "the green light must lie inside its pixel, and have some area"
}

test "a light in the top left corner goes round with the screen" {
  layout = Layout.new(Light { left: 0.0, top: 0.0, right: 0.25, bottom: 0.5 }, whole, whole)
  expect layout.rotated(:upright) == layout
  expect layout.rotated(:clockwise).light(:red)
    == Light { left: 0.5, top: 0.0, right: 1.0, bottom: 0.25 }
  expect layout.rotated(:upside_down).light(:red)
    == Light { left: 0.75, top: 0.5, right: 1.0, bottom: 1.0 }
  expect layout.rotated(:counterclockwise).light(:red)
    == Light { left: 0.0, top: 0.75, right: 0.5, bottom: 1.0 }
  expect layout.mirrored().light(:red) == Light { left: 0.75, top: 0.0, right: 1.0, bottom: 0.5 }
}

test "turns add up" (layout: Layout) {
  turned = layout.rotated(:clockwise)
  expect turned.rotated(:clockwise) == layout.rotated(:upside_down)
  expect turned.rotated(:upside_down) == layout.rotated(:counterclockwise)
  expect turned.rotated(:counterclockwise) == layout
}

test "a layout's lights describe that layout" (layout: Layout) {
  expect Layout.new(layout.light(:red), layout.light(:green), layout.light(:blue)) == layout
}
