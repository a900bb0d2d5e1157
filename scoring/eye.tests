import ../layout { Color }

// The center is a distance across the stroke, in pixels from the middle of the light's own pixel.
test "the eye sees all of each light, and sees it where it is" (layout: Layout) {
  for slant in Slant.all {
    for sense in Sense.all {
      glow = Glow.new(layout, slant, sense)
      for c, color in Color.all {
        var total = 0.0, moment = 0.0
        for point in 0..point_count {
          share = glow.at(c, radius, point) / F64(points_per_pixel)
          total += share
          moment += share * F64(point - last_point) / F64(points_per_pixel)
        }

        light = layout.light(color)
        center = (light.left + light.right - 1.0) / 2.0 * F64(slant.x)
          + (light.top + light.bottom - 1.0) / 2.0 * F64(slant.y)

        // The blur of a color runs off the end of the view, which pulls its center in a little.
        allowed = if sense == :color { 0.002 } else { 0.001 }
        expect (total - 1.0).abs() < 0.001 and (moment / total - center).abs() < allowed
      }
    }
  }
}
