// Filters finely drawn letter shapes for a screen's arrangement of red, green and blue lights.

pub module

must be proved
must not panic
must terminate

import ./chart
import ./filter { gray_recipe }
import ./kernel
import ./layout
import ./shape

// Describing a screen.
pub type Layout = layout.Layout
pub type Light = layout.Light
pub type Color = layout.Color
pub type Rotation = layout.Rotation
pub type BadLight = layout.BadLight

// Building a filter.
pub type Filter = filter.Filter
pub type Scale = filter.Scale
pub type SamplesPerPixel = kernel.SamplesPerPixel
pub type Recipe = filter.Recipe
pub type Quarters = filter.Quarters

// Filtering a shape.
pub type Shape = shape.Shape
pub type BadShape = shape.BadShape
pub type Coverage = shape.Coverage
pub type Bounds = shape.Bounds

// Measuring a filter.
pub type Score = chart.Score

// Scores any filter on any screen, including a screen that it wasn't built for.
pub fn measure(filter: Filter, layout: Layout) -> Score {
  claim never panics
  claim terminates
  claim result == chart.score_alone(layout, filter)
  claim if filter == Filter.gray(filter.scale()) { result.fringe == 0 }

  chart.scores(layout, filter.scale(), [filter])[0]
}

// A filter, how it was made, and how it scored on its screen.
pub data Candidate { filter: Filter, recipe: Recipe, score: Score }

// This is in thousandths, like a score. On stripes it admits a window of one pixel around each
// light, and rules out the narrower ones, which tint thin strokes.
pub const default_max_fringe = 80

// Returns the sharpest candidate whose fringe is at most `max_fringe`, or plain gray if no such
// candidate is sharper than that. Of two that are equally sharp, it takes the one with less fringe.
// Both scores are for the test strokes, and other shapes can have more fringe.
// It takes as long as a thousand letters, so call it once for a screen and keep the filter.
pub fn choose(layout: Layout, scale: Scale, max_fringe: Size = default_max_fringe) -> Candidate {
  spec all = candidates(layout, scale)

  claim never panics
  claim terminates
  claim all.has(result)
  claim result.score.fringe <= max_fringe
  claim every other in all {
    if other.score.fringe <= max_fringe { other.score.sharpness <= result.score.sharpness }
  }

  // Whatever the limit, nobody gets text that's less sharp than gray.
  claim result.score.sharpness >= all[0].score.sharpness

  // Nobody gets color for nothing.
  claim result.score.sharpness > all[0].score.sharpness or result.filter == Filter.gray(scale)

  // No recipe that's on offer would do better, if it were built and measured afresh.
  claim if measure(result.filter, layout) returns score { result.score == score }
  claim every recipe: Recipe {
    if is_offered(recipe) and measure(Filter.new(layout, scale, recipe), layout) returns other {
      other.fringe > max_fringe or is_as_good(result.score, other)
    }
  }

  sharpest_within(candidates(layout, scale), max_fringe)
}

spec fn is_as_good(score: Score, other: Score) -> Bool {
  score.sharpness >= other.sharpness
    and if score.sharpness == other.sharpness { score.fringe <= other.fringe }
}

spec fn is_offered(recipe: Recipe) -> Bool {
  recipe == gray_recipe or (recipe.aim > 0 and recipe.blur is 0 | 2 | 4)
}

// Builds and measures every filter that `choose` considers. The first is plain gray.
pub fn candidates(layout: Layout, scale: Scale) -> List<Candidate> {
  claim never panics
  claim terminates
  claim result.size == 61 and result[0].filter == Filter.gray(scale) and result[0].score.fringe == 0
  claim every recipe: Recipe {
    is_offered(recipe) == any candidate in result { candidate.recipe == recipe }
  }

  // Each has its own recipe's filter, and the score that `measure` gives that filter.
  claim every candidate in result {
    candidate.filter == Filter.new(layout, scale, candidate.recipe)
      and candidate.score == chart.score_alone(layout, candidate.filter)
  }

  proof filter.gray_suits_any_screen(layout, scale)
  proof every_offer_is_listed()
  filters = recipes.map(recipe => Filter.new(layout, scale, recipe))
  scores = chart.scores(layout, scale, filters)
  var all = List<Candidate>()
  for i, filter in take filters {
    all.push(Candidate { filter, recipe: recipes[i], score: scores[i] })
  }

  all
}

const recipes = list_recipes()

fn list_recipes() -> List<Recipe> {
  var list: List<Recipe> = [gray_recipe]
  for aim in 1..=4 {
    for size in 0..=4 {
      for blur in 0..=4 by 2 { list.push(Recipe { aim, size, blur }) }
    }
  }

  list
}

proof fn every_offer_is_listed() {
  claim every recipe in recipes { is_offered(recipe) }
  claim every recipe: Recipe {
    if is_offered(recipe) { recipes.has(recipe) }
  }
}

// If none is within the limit, it falls back on the first.
fn sharpest_within(all: [Candidate], max_fringe: Size) -> Candidate {
  require all.size > 0
  claim any best in 0..all.size { result == all[best] and is_best(all, best, max_fringe) }

  var best = 0
  for i, candidate in all {
    invariant is_best(all[..max(i, 1)], best, max_fringe)

    if candidate.score.fringe > max_fringe { continue }
    if all[best].score.fringe > max_fringe or beats(candidate.score, all[best].score) { best = i }
  }

  all[best]
}

// Of several that are as good as each other, the best is the first.
spec fn is_best(all: [Candidate], best: Int, max_fringe: Int) -> Bool {
  0 <= best < all.size
    and (best == 0 or all[best].score.fringe <= max_fringe)
    and every i, other in all {
      if other.score.fringe <= max_fringe {
        all[best].score.fringe <= max_fringe
          and is_as_good(all[best].score, other.score)
          and (i >= best or other.score != all[best].score)
      }
    }
}

fn beats(a: Score, b: Score) -> Bool {
  a.sharpness > b.sharpness or (a.sharpness == b.sharpness and a.fringe < b.fringe)
}
