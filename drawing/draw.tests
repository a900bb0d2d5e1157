// What `Surface.draw` does to a caller's bytes, in worked examples and then in random scenes.

import random
import ../filtering/axis { Scale }
import ../ink { InkWeight }
import ../layout { Color, Layout }
import ../shape { Coverage, Shape }
import ../subpixel
import ../test/fixtures/scenes { agrees_on_a_scene }

const white = Ink { red: 255, green: 255, blue: 255 }
const black = Ink { red: 0, green: 0, blue: 0 }
const least = Int.min_value()
const most = Int.max_value()
const nothing = rectangle(0, 0, 0, 0)

const dash = Coverage {
  bounds: rectangle(-1, 0, 4, 1),
  red: [0, 170, 255, 85],
  green: [0, 255, 255, 0],
  blue: [85, 255, 170, 0],
}

fn rectangle(left: Int, top: Int, width: Size, height: Size) -> Bounds {
  Bounds { left, top, width, height }
}

// A row of equal samples, as the default filter for RGB stripes covers it.
fn filtered_row(width: Size, level: u8 = 255) -> Coverage {
  filter = subpixel.choose(Layout.rgb_stripes(), Scale { x: 3, y: 1 }).filter
  filter.apply(Shape.new(List.filled(width, level), width, 1))
}

fn even(bounds: Bounds, level: u8) -> Coverage {
  plane = List.filled(bounds.width * bounds.height, level)
  Coverage { bounds, red: plane, green: plane, blue: plane }
}

fn dot_of(red: u8, green: u8, blue: u8) -> Coverage {
  Coverage { bounds: rectangle(0, 0, 1, 1), red: [red], green: [green], blue: [blue] }
}

fn at(coverage: Coverage, x: Int, y: Int) -> Letter { Letter { coverage, x, y } }

fn one_row(width: Int, order: ByteOrder) -> Surface {
  Surface { width, height: 1, stride: 4 * width, order }
}

// Each pixel's three colors have this level, and its X is 7.
fn pixels(count: Size, level: u8) -> List<u8> {
  List.filled_by(4 * count, i => if i % 4 == 3 { 7 } else { level })
}

// Draws so many copies of a dot on one pixel, in one call.
fn drawn_over(
  pixel: [u8],
  order: ByteOrder,
  dot: Coverage,
  ink: Ink,
  copies: Size = 1,
) -> List<u8> {
  var bytes = copy pixel
  expect one_row(1, order).draw(edit bytes, List.filled(copies, at(dot, 0, 0)), ink) == dot.bounds
  bytes
}

// The same, on a gray pixel of this level.
fn drawn_on(level: u8, dot: Coverage, ink: Ink, copies: Size = 1) -> List<u8> {
  drawn_over(pixels(1, level), :rgbx, dot, ink, copies)
}

// A whole number is exact, and any other can be rounded either way.
fn expect_pixels(bytes: [u8], expected: [[F64; 4]]) {
  expect bytes.size == 4 * expected.size
  for i, byte in bytes { expect (F64(byte) - expected[i / 4][i % 4]).abs() < 1.0 }
}

// Blending.

test "the dash is what the default filter gives" { expect filtered_row(6) == dash }

test "white on black is blended in linear light" {
  var bytes = pixels(5, 0)
  expect one_row(5, :rgbx).draw(edit bytes, [at(dash, 1, 0)], white) == rectangle(0, 0, 4, 1)
  expect_pixels(bytes, [
    [0, 0, 156.2, 7],
    [213.2, 255, 255, 7],
    [255, 255, 213.2, 7],
    [156.2, 0, 0, 7],
    [0, 0, 0, 7],
  ])
}

test "black on white is blended in linear light, with blue first in memory" {
  var bytes = pixels(5, 255)
  expect one_row(5, :bgrx).draw(edit bytes, [at(dash, 1, 0)], black) == rectangle(0, 0, 4, 1)
  expect_pixels(bytes, [
    [213.2, 255, 255, 7],
    [0, 0, 156.2, 7],
    [156.2, 0, 0, 7],
    [255, 255, 213.2, 7],
    [255, 255, 255, 7],
  ])
}

test "an opacity of 0 changes nothing, but has the same rectangle to repaint" {
  var bytes = pixels(5, 255)
  repaint = one_row(5, :bgrx).draw(edit bytes, [at(dash, 1, 0)], Ink { ..black, opacity: 0 })
  expect repaint == rectangle(0, 0, 4, 1) and bytes == pixels(5, 255)
}

test "a blank letter changes no byte, but its bounds are still repainted" {
  blank = filtered_row(6, level: 0)
  expect blank == even(rectangle(-1, 0, 4, 1), 0)

  var bytes = pixels(6, 9)
  repaint = one_row(6, :rgbx).draw(edit bytes, [at(blank, 2, 0)], Ink { ..white, weight: 200 })
  expect repaint == rectangle(1, 0, 4, 1) and bytes == pixels(6, 9)
}

// Letters that meet.

test "letters that join have no seam" {
  var joined = pixels(6, 255), whole = pixels(6, 255)
  surface = one_row(6, :rgbx)
  expect surface.draw(edit joined, [at(dash, 1, 0), at(dash, 3, 0)], black) == rectangle(0, 0, 6, 1)
  expect_pixels(joined, [
    [255, 255, 213.2, 7],
    [156.2, 0, 0, 7],
    [0, 0, 0, 7],
    [0, 0, 0, 7],
    [0, 0, 156.2, 7],
    [213.2, 255, 255, 7],
  ])

  expect surface.draw(edit whole, [at(filtered_row(12), 1, 0)], black) == rectangle(0, 0, 6, 1)
  expect whole == joined
}

test "letters that join in separate calls leave a seam" {
  var bytes = pixels(6, 255)
  surface = one_row(6, :rgbx)
  expect surface.draw(edit bytes, [at(dash, 1, 0)], black) == rectangle(0, 0, 4, 1)
  expect surface.draw(edit bytes, [at(dash, 3, 0)], black) == rectangle(2, 0, 4, 1)
  expect_pixels(bytes, [
    [255, 255, 213, 7],
    [156, 0, 0, 7],
    [0, 0, 130, 7],
    [130, 0, 0, 7],
    [0, 0, 156, 7],
    [213, 255, 255, 7],
  ])
}

test "coverages add up to 255, and the opacity is applied once" {
  (dot, ink) = (dot_of(200, 200, 40), Ink { red: 200, green: 100, blue: 30, opacity: 128 })
  expect_pixels(drawn_over([7, 10, 100, 250], :xrgb, dot, ink, copies: 2), [[7, 146.9, 100, 232.1]])
  expect_pixels(drawn_over([7, 250, 100, 10], :xbgr, dot, ink, copies: 2), [[7, 232.1, 100, 146.9]])
}

// The clip, and the rectangle to repaint.

test "only pixels in the clip are drawn, each once" {
  var bytes = List.filled(76, u8(0))
  surface = Surface { width: 4, height: 4, stride: 20, order: :rgbx }
  clip = [rectangle(-5, 0, 7, 2), rectangle(1, 1, 9, 1), rectangle(3, 3, 1, 1)]
  letters = [at(even(rectangle(0, 0, 4, 4), 128), -1, -1)]
  expect surface.draw(edit bytes, letters, white, clip) == rectangle(0, 0, 3, 2)
  expect bytes[0] is 187 | 188
  for i, byte in bytes {
    is_drawn = i % 4 < 3 and [(0, 0), (1, 0), (0, 1), (1, 1), (2, 1)].has((i % 20 / 4, i / 20))
    expect byte == if is_drawn { bytes[0] } else { 0 }
  }
}

test "a clip with no pixel of a letter draws nothing" {
  var bytes = pixels(5, 0)
  (surface, letters) = (one_row(5, :rgbx), [at(dash, 1, 0)])
  misses = [
    rectangle(1, 0, 0, 1),
    rectangle(1, 0, 1, 0),
    rectangle(4, 0, 9, 9),
    rectangle(most, most, 1 << 56, 1 << 56),
    rectangle(least, least, 1 << 56, 1 << 56),
  ]

  expect surface.draw(edit bytes, letters, white, clip: []) == nothing
  expect surface.draw(edit bytes, letters, white, clip: misses) == nothing
  expect bytes == pixels(5, 0)
}

test "the rectangle to repaint leaves out the gaps between letters, and those in the clip" {
  var bytes = pixels(12, 0)
  (surface, letters) = (one_row(12, :rgbx), [at(dash, 1, 0), at(dash, 9, 0)])
  clip = [rectangle(5, 0, 2, 1), rectangle(9, 0, 1, 1)]
  expect surface.draw(edit bytes, letters, white, clip[..1]) == nothing
  expect surface.draw(edit bytes, letters, white, clip) == rectangle(9, 0, 1, 1)
}

test "with no letter on the surface, nothing is drawn or repainted" {
  var bytes = pixels(5, 0)
  surface = one_row(5, :rgbx)
  extremes = [at(dash, most, most), at(dash, least, least), at(dash, most, 0), at(dash, least, 0)]
  expect surface.draw(edit bytes, [], white) == nothing
  expect surface.draw(edit bytes, [at(dash, 6, 0)], white) == nothing
  expect surface.draw(edit bytes, extremes, white) == nothing
  expect surface.draw(edit bytes, [at(even(rectangle(2, 0, 0, 1 << 56), 9), 0, 0)], white)
    == nothing
  expect bytes == pixels(5, 0)
}

test "an offset can bring distant bounds onto the surface, but can't wrap around to it" {
  var bytes = pixels(3, 0)
  (far, back) = (even(rectangle(most, most, 2, 2), 255), even(rectangle(least, least, 1, 1), 255))
  letters = [at(far, least, least), at(back, least + 2, least), at(far, most, most)]
  expect one_row(3, :rgbx).draw(edit bytes, letters, white) == rectangle(0, 0, 1, 1)
  expect bytes == pixels(1, 255) + pixels(2, 0)
}

test "a surface with no pixels has nothing to repaint" {
  var bytes = List<u8>()
  (width, height) = each((0, 4), (0, most), (most / 4, 0))
  surface = Surface { width, height, stride: 4 * width, order: :rgbx }
  expect surface.draw(edit bytes, [at(dash, 1, 0)], white) == nothing
}

// Calls that are refused.

test "a surface that's refused isn't drawn on" {
  var bytes = List.filled(75, u8(0))
  (square, letters) = (Surface { width: 4, height: 4, stride: 20, order: :rgbx }, [at(dash, 1, 0)])
  expect Surface { ..square, stride: 15 }.draw(edit bytes, letters, white) fails :rows_overlap
  expect square.draw(edit bytes, letters, white) fails :too_few_bytes
  expect Surface { ..square, width: -1 }.draw(edit bytes, letters, white) fails :negative_size
  expect bytes.all(byte => byte == 0)
}

test "a plane of the wrong size is refused, on the surface or off it, with nothing drawn" {
  var bytes = pixels(5, 0), bad = even(rectangle(0, 0, 2, 2), 255)
  bad.plane(each(Color.all)) = List.filled(each(3, 5), u8(255))
  letters = [at(dash, 1, 0), at(bad, each(0, 99), 0)]
  expect one_row(5, :rgbx).draw(edit bytes, letters, white) fails BadCoverage { letter: 1 }
  expect bytes == pixels(5, 0)
}

test "bounds whose size would wrap around to 0 are refused" {
  var bytes = pixels(5, 0)
  vast = Coverage { bounds: rectangle(0, 0, 1 << 32, 1 << 32), red: [], green: [], blue: [] }
  expect one_row(5, :rgbx).draw(edit bytes, [at(vast, 0, 0)], white) fails BadCoverage { letter: 0 }
}

// Draws three dots on four bytes, which mustn't change. The last two dots have no green plane.
fn refusal_of_bad_dots(surface: Surface, clip: [Bounds]? = none) -> Text {
  good = dot_of(255, 255, 255)
  bad = Coverage { ..good, green: [] }
  letters = [at(good, 0, 0), at(bad, 0, 0), at(bad, 0, 0)]
  var bytes = pixels(1, 0)
  _ = surface.draw(edit bytes, letters, white, clip) catch e {
    expect bytes == pixels(1, 0)
    return "{e}"
  }

  "nothing was refused"
}

test "the first bad letter is named, even if the clip is empty" {
  text = "the planes of letter 1 aren't the size of its bounds"
  expect refusal_of_bad_dots(one_row(1, :rgbx)) == text
  expect refusal_of_bad_dots(one_row(1, :rgbx), clip: []) == text
}

test "a bad surface is named before a bad letter" {
  pixel = one_row(1, :rgbx)
  expect refusal_of_bad_dots(Surface { ..pixel, stride: 3 })
    == "the surface's stride is shorter than a row"
  expect refusal_of_bad_dots(Surface { ..pixel, height: 2 })
    == "the surface's bytes end before its last row does"
  expect refusal_of_bad_dots(Surface { ..pixel, height: -1 })
    == "the surface's width or height is negative"
}

// What every weight does.

test "a weight is from 75 to 200" {
  expect InkWeight.of(75) == 75 and InkWeight.of(200) == 200
  expect InkWeight.of(74) is none and InkWeight.of(201) is none
}

test "a weight of 100, which is the default, blends each coverage as it is" {
  var bytes = pixels(5, 255)
  ink = each(black, Ink { ..black, weight: 100 })
  expect one_row(5, :rgbx).draw(edit bytes, [at(dash, 1, 0)], ink) == rectangle(0, 0, 4, 1)
  expect_pixels(bytes, [
    [255, 255, 213, 7],
    [156, 0, 0, 7],
    [0, 0, 156, 7],
    [213, 255, 255, 7],
    [255, 255, 255, 7],
  ])
}

test "a weight of 99 or 101 moves a coverage by at most two levels" {
  dot = dot_of(200, 220, 255)
  (lighter, heavier) = (
    drawn_on(255, dot, Ink { ..black, weight: 99 }),
    drawn_on(255, dot, Ink { ..black, weight: 101 }),
  )
  expect lighter == drawn_on(255, dot_of(199, 219, 253), black)
  expect heavier == drawn_on(255, dot_of(202, 222, 255), black)
  expect_pixels(lighter, [[129.02, 104.97, 21.7, 7]])
  expect_pixels(heavier, [[125.8, 100.7, 0, 7]])
}

test "a weighted coverage is rounded with halves going up" {
  bytes = drawn_on(0, dot_of(1, 3, 170), Ink { ..white, weight: 150 })
  expect_pixels(bytes, [[21.7, 38.3, 255, 7]])
}

test "the weight is applied once, after the letters are added" {
  bytes = drawn_on(0, dot_of(1, 40, 100), Ink { ..white, weight: 150 }, copies: 2)
  expect_pixels(bytes, [[28.2, 182.5, 255, 7]])
}

test "a weighted coverage is capped before the opacity is applied" {
  ink = Ink { red: 200, green: 100, blue: 30, opacity: 128, weight: 200 }
  bytes = drawn_over([7, 10, 100, 250], :xrgb, dot_of(200, 200, 40), ink)
  expect_pixels(bytes, [[7, 146.9, 100, 232.1]])
}

test "a weight changes neither the clip nor the rectangle to repaint" {
  var bytes = pixels(3, 0)
  (letters, clip) = ([at(even(rectangle(0, 0, 3, 1), 90), 0, 0)], [rectangle(1, 0, 1, 1)])
  expect one_row(3, :rgbx).draw(edit bytes, letters, Ink { ..white, weight: 75 }, clip) == clip[0]
  expect_pixels(bytes, [[0, 0, 0, 7], [141.1, 141.1, 141.1, 7], [0, 0, 0, 7]])
}

test "at every weight, a solid area is exactly the ink, and an empty one is left alone" {
  (solid, half) = (dot_of(255, 255, 255), dot_of(128, 128, 128))
  letters = [at(solid, 0, 0), at(half, 1, 0), at(half, 1, 0), at(dot_of(0, 0, 0), 2, 0)]
  for weight in 75..=200 {
    var bytes = pixels(3, 9)
    _ = one_row(3, :rgbx).draw(edit bytes, letters, Ink { ..white, weight })
    expect bytes == pixels(2, 255) + pixels(1, 9)
  }
}

test "a solid area fades smoothly, and alike at every weight" {
  (opacity, level) = each((u8(255), 0.0), (u8(254), 12.7), (u8(128), 187.2))
  faded = [75, 85, 100, 200].map(weight => {
    drawn_on(255, dot_of(255, 255, 255), Ink { ..black, opacity, weight })
  })

  expect_pixels(faded[0], [[level, level, level, 7]])
  expect faded.all(bytes => bytes == faded[0])
}

// Heavier text.

test "a higher weight makes black on white heavier" {
  var bytes = pixels(5, 255)
  repaint = one_row(5, :rgbx).draw(edit bytes, [at(dash, 1, 0)], Ink { ..black, weight: 130 })
  expect repaint == rectangle(0, 0, 4, 1)
  expect_pixels(bytes, [
    [255, 255, 197.999, 7],
    [102.2, 0, 0, 7],
    [0, 0, 102.2, 7],
    [197.999, 255, 255, 7],
    [255, 255, 255, 7],
  ])
}

test "a higher weight keeps no core" {
  bytes = drawn_on(0, dot_of(180, 190, 250), Ink { ..white, weight: 130 })
  expect_pixels(bytes, [[245.5, 251.5, 255, 7]])
}

// Lighter text, and the core that it keeps.

test "a lower weight makes white on black lighter" {
  bytes = drawn_on(0, dot_of(50, 100, 200), Ink { ..white, weight: 80 })
  expect_pixels(bytes, [[110.3, 151.9, 207.5, 7]])
}

test "a lower weight lightens all three colors of a stem" {
  stem = filtered_row(3)
  expect stem == Coverage {
    bounds: rectangle(-1, 0, 3, 1),
    red: [0, 170, 85],
    green: [0, 255, 0],
    blue: [85, 170, 0],
  }

  var bytes = pixels(4, 0)
  repaint = one_row(4, :rgbx).draw(edit bytes, [at(stem, 1, 0)], Ink { ..white, weight: 85 })
  expect repaint == rectangle(0, 0, 3, 1)
  expect_pixels(bytes, [[0, 0, 144.8, 7], [198.6, 237.5, 198.6, 7], [144.8, 0, 0, 7], [0, 0, 0, 7]])
}

test "on turned stripes, a lighter bar is drawn down a surface with padded rows" {
  layout = Layout.rgb_stripes().rotated(:counterclockwise)
  filter = subpixel.choose(layout, Scale { x: 1, y: 3 }).filter
  bar = filter.apply(Shape.new([255, 255, 255], 1, 3))
  expect bar == Coverage {
    bounds: rectangle(0, -1, 1, 3),
    red: [85, 170, 0],
    green: [0, 255, 0],
    blue: [0, 170, 85],
  }

  var bytes: List<u8> = [7, 0, 0, 0, 9, 9, 7, 0, 0, 0, 9, 9, 7, 0, 0, 0]
  surface = Surface { width: 1, height: 3, stride: 6, order: :xrgb }
  repaint = surface.draw(edit bytes, [at(bar, 0, 1)], Ink { ..white, weight: 85 })
  expect repaint == rectangle(0, 0, 1, 3)
  expect_pixels(bytes[0..4], [[7, 144.8, 0, 0]])
  expect_pixels(bytes[6..10], [[7, 198.6, 237.5, 198.6]])
  expect_pixels(bytes[12..16], [[7, 0, 0, 144.8]])
  expect bytes[4..6] == [9, 9] and bytes[10..12] == [9, 9]
}

test "one color's full coverage is lightened like any other" {
  (weight, red, blue) = each((85, 237.5, 156.2), (100, 255.0, 168.1), (130, 255.0, 189.2))
  expect_pixels(drawn_on(0, dot_of(255, 0, 100), Ink { ..white, weight }), [[red, 0, blue, 7]])
}

test "a lower weight only scales what's above a pixel's core" {
  bytes = drawn_on(0, dot_of(200, 220, 255), Ink { ..white, weight: 80 })
  expect_pixels(bytes, [[217.6, 226.03, 239.9, 7]])
}

test "the core is found once the letters are added, and at any opacity" {
  ink = Ink { red: 200, green: 180, blue: 30, opacity: 128, weight: 75 }
  bytes = drawn_over([7, 250, 100, 10], :xbgr, dot_of(100, 120, 200), ink, copies: 2)
  expect_pixels(bytes, [[7, 197.1, 139.2, 123.2]])
}

test "a pixel that's just short of solid is no speck at a lower weight" {
  dot = dot_of(255, 255, 254)
  expect_pixels(drawn_on(255, dot, Ink { ..black, weight: 85 }), [[0, 0, 12.7, 7]])
  expect_pixels(drawn_on(255, dot, Ink { ..black, weight: 75 }), [[12.7, 12.7, 12.7, 7]])
}

// Random scenes.

// A tile is 64 pixels square, so these take in up to three across or down.
test "drawing agrees with the plain version" (seed: u32) {
  var rng = random.new(seed)
  (width, height) = [(8, 8), (30, 30), (150, 6), (6, 150)][rng.below(4)]
  expect agrees_on_a_scene(edit rng, rng.below(width), rng.below(height))
}

test "drawing agrees with the plain version where four tiles meet" {
  var rng = random.new(each(0..10))
  expect agrees_on_a_scene(edit rng, 100, 100)
}
