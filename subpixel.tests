import ./test/fixtures/screens { SmallScale, aimed, oled_triangle }

const quarters = Scale { x: 4, y: 4 }
const thirds_across = Scale { x: 3, y: 1 }

// Returns the position of the winner among these fringes and sharpnesses. The first is gray.
fn winner(scores: [(Int, Int)], max_fringe: Size) -> Int? {
  all = List.filled_by(scores.size, i => Candidate {
    filter: Filter.gray(Scale { x: i + 1, y: 1 }),
    recipe: recipes[i],
    score: Score { fringe: scores[i].0, sharpness: scores[i].1 },
  })

  all.find(sharpest_within(all, max_fringe))
}

test "a fringe at the limit is allowed, and one over it isn't" {
  scores = [(0, 700), (51, 790), (50, 780), (10, 720)]
  expect winner(scores, 51) == 1
  expect winner(scores, 50) == 2
  expect winner(scores, 49) == 3
  expect winner(scores, 9) == 0
}

test "a tie goes to less fringe, and then to the earlier candidate" {
  expect winner([(0, 700), (30, 750), (20, 750), (20, 750)], 100) == 2
  expect winner([(0, 700), (0, 700), (5, 700), (0, 650)], 100) == 0
}

test "gray wins a tie if it's within the limit, even against less fringe" {
  scores = [(50, 750), (20, 750), (10, 750)]
  expect winner(scores, 50) == 0
  expect winner(scores, 49) == 2
}

test "the first candidate competes only when it's within the limit" {
  scores = [(200, 750), (90, 740), (70, 730), (60, 730), (60, 730), (30, 700)]
  expect winner(scores, 200) == 0
  expect winner(scores, 199) == 1
  expect winner(scores, 89) == 3
  expect winner(scores, 30) == 5
}

test "if none is within the limit, the first wins, and not the one that's nearest" {
  expect winner([(200, 700), (31, 750), (300, 800)], 30) == 0
  expect winner([(200, 700)], 30) == 0
}

test "stripes get a window of one pixel around each light, however they're turned" {
  layout = each(Layout.rgb_stripes(), Layout.bgr_stripes()).rotated(each(Rotation.all))
  chosen = choose(layout, Scale { x: 3, y: 3 })
  expect chosen.recipe == aimed
  expect chosen.filter == Filter.new(layout, Scale { x: 3, y: 3 }, chosen.recipe)
}

test "on turned stripes, bars get color and stems don't" {
  filter = choose(Layout.rgb_stripes().rotated(:clockwise), Scale { x: 3, y: 3 }).filter
  solid = [u8(255); 45]
  bar = filter.apply(Shape.new(solid, 15, 3))
  expect [-1, 0, 1].map(y => bar.at(:red, 2, y)) == [0, 170, 85]
  expect [-1, 0, 1].map(y => bar.at(:blue, 2, y)) == [85, 170, 0]

  stem = filter.apply(Shape.new(solid, 3, 15, left: 1))
  for color in Color.all {
    expect [-1, 0, 1].map(x => stem.at(color, x, 2)) == [0, 170, 85]
  }
}

test "a shape with no height has empty bounds at the origin, wherever it is" {
  filter = choose(Layout.rgb_stripes(), thirds_across).filter
  bounds = Bounds { left: 0, top: 0, width: 0, height: 0 }
  expect filter.apply(Shape.new([], 5, 0, left: 30, top: -2))
    == Coverage { bounds, red: [], green: [], blue: [] }
}

test "a limit of 0 on stripes falls back to gray" {
  layout = Layout.rgb_stripes().rotated(each(Rotation.all))
  chosen = choose(layout, quarters, max_fringe: 0)
  expect chosen.filter == Filter.gray(quarters) and chosen.recipe == gray_recipe
}

test "gray is chosen where color would gain nothing" {
  // These shapes have no detail in the direction in which the lights differ.
  tall = Scale { x: 1, y: 3 }
  expect choose(Layout.rgb_stripes(), tall, max_fringe: 1000).recipe == gray_recipe

  whole = Light { left: 0.0, top: 0.0, right: 1.0, bottom: 1.0 }
  expect choose(Layout.new(whole, whole, whole), quarters, max_fringe: 1000).recipe == gray_recipe
}

test "a looser limit buys sharpness with fringe" {
  scores = [40, 60, 80, 1000].map(limit => choose(Layout.rgb_stripes(), quarters, limit).score)
  for i in 1..scores.size {
    expect scores[i].sharpness > scores[i - 1].sharpness and scores[i].fringe > scores[i - 1].fringe
  }
}

// The expected scores were worked out in real numbers, so rounding to bytes moves them a little.
fn expect_choice(chosen: Candidate, recipe: (Int, Int, Int), fringe: Int, sharpness: Int) {
  expect chosen.recipe == Recipe { aim: recipe.0, size: recipe.1, blur: recipe.2 }
  expect (chosen.score.fringe - fringe).abs() <= 3
  expect (chosen.score.sharpness - sharpness).abs() <= 1
}

test "a lower limit gives stripes a softer filter with less color" {
  (rotation, scale) =
    each((Rotation.upright, thirds_across), (Rotation.clockwise, Scale { x: 1, y: 3 }))
  layout = Layout.rgb_stripes().rotated(rotation)
  expect_choice(choose(layout, scale), (4, 4, 0), 69, 781)
  expect_choice(choose(layout, scale, max_fringe: 60), (4, 4, 2), 49, 771)
  expect_choice(choose(layout, scale, max_fringe: 40), (4, 4, 4), 33, 761)
}

test "a limit that nothing meets gives gray, with its true score" {
  (layout, gray) = (Layout.rgb_stripes(), Filter.gray(thirds_across))
  chosen = choose(layout, thirds_across, max_fringe: each(20, 0))
  expect_choice(chosen, (0, 4, 0), 277, 754)
  expect chosen.filter == gray and chosen.score == measure(gray, layout)
  expect chosen == candidates(layout, thirds_across)[0]
}

test "a limit of the least fringe on offer is met, and one less gives gray" {
  (layout, softest) = (Layout.rgb_stripes(), Recipe { aim: 4, size: 4, blur: 4 })
  least = measure(Filter.new(layout, thirds_across, softest), layout).fringe
  expect choose(layout, thirds_across, least).recipe == softest
  expect choose(layout, thirds_across, least - 1).filter == Filter.gray(thirds_across)
}

test "a filter within the limit is chosen over a sharper gray that isn't" {
  expect_choice(choose(oled_triangle(), thirds_across), (3, 4, 0), 75, 733)
  expect_choice(candidates(oled_triangle(), thirds_across)[0], (0, 4, 0), 211, 739)
}

test "a finely drawn triangle needs some blur to meet the default limit" {
  expect_choice(choose(oled_triangle(), quarters), (4, 4, 2), 72, 800)
  expect_choice(choose(oled_triangle(), quarters, max_fringe: 100), (4, 4, 0), 88, 810)
}

test "gray meets a limit of 0 where every light fills its pixel" {
  whole = Light { left: 0.0, top: 0.0, right: 1.0, bottom: 1.0 }
  chosen = choose(Layout.new(whole, whole, whole), Scale { x: 3, y: 3 }, max_fringe: 0)
  expect_choice(chosen, (0, 4, 0), 0, 750)
  expect chosen.score.fringe == 0
}

test "the default filter, left on after its screen is turned, has as much color as gray" {
  upright = choose(Layout.rgb_stripes(), Scale { x: 6, y: 6 })
  score = measure(upright.filter, Layout.rgb_stripes().rotated(:clockwise))
  expect_choice(Candidate { ..upright, score }, (4, 4, 0), 277, 743)
}

test "the chosen filter meets the limit when it's measured afresh, if any candidate does" (
  layout: Layout,
  x: SmallScale,
  y: SmallScale,
  max_fringe: u8,
) {
  scale = Scale { x, y }
  chosen = choose(layout, scale, max_fringe)
  score = measure(chosen.filter, layout)
  expect score == chosen.score
  if score.fringe > max_fringe {
    expect candidates(layout, scale).all(candidate => candidate.score.fringe > max_fringe)
    expect chosen.filter == Filter.gray(scale)
  }

  gray = measure(Filter.gray(scale), layout)
  if gray.fringe <= max_fringe {
    expect chosen.filter == Filter.gray(scale) or score.sharpness > gray.sharpness
  }
}
