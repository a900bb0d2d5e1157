// Filters finely drawn letter shapes for a screen's arrangement of red, green and blue lights.

pub module

// A `proved require` that calls ordinary code, even through a spec function or a closure, can pass
// here and still break a program's own `must not panic`, whose release only assumes that the code
// returns. So where one needs a function `f`, that has a twin `spec_f` just below it, and claims to
// equal it. Code that runs calls `f`, and all claims and proofs call `spec_f`.
// The gate won't notice a slip, so run slow/must_not_panic.sh if you edit a `proved require`.
must be proved
must not panic
must terminate

import ./byte_order
import ./filter
import ./filtering/axis { gray_recipe }
import ./filtering/kernel
import ./ink
import ./layout
import ./letter
import ./scoring/chart
import ./shape
import ./surface

// Describing a screen.
pub type Layout = layout.Layout
pub type Light = layout.Light
pub type Color = layout.Color
pub type Rotation = layout.Rotation
pub type BadLight = layout.BadLight

// Building a filter.
pub type Filter = filter.Filter
pub type Scale = axis.Scale
pub type SamplesPerPixel = kernel.SamplesPerPixel
pub type Recipe = axis.Recipe
pub type Quarters = axis.Quarters

// Filtering a shape.
pub type Shape = shape.Shape
pub type BadShape = shape.BadShape
pub type Coverage = shape.Coverage
pub type Bounds = shape.Bounds

// Drawing on a surface.
pub type Surface = surface.Surface
pub type ByteOrder = byte_order.ByteOrder
pub type BadSurface = surface.BadSurface
pub type Letter = letter.Letter
pub type BadCoverage = letter.BadCoverage
pub type Ink = ink.Ink
pub type InkWeight = ink.InkWeight

// Measuring a filter.
pub type Score = chart.Score

// Scores any filter on any screen, including a screen that it wasn't built for.
pub fn measure(filter: Filter, layout: Layout) -> Score {
  claim never panics
  claim terminates
  claim result == chart.score_alone(layout, filter)

  chart.scores(layout, filter.scale(), [filter])[0]
}

// A filter, how it was made, and how it scored on its screen.
pub data Candidate { filter: Filter, recipe: Recipe, score: Score }

// This is in thousandths, like a score. On stripes it admits a window of one pixel around each
// light, and rules out the narrower ones, which tint thin strokes.
pub const default_max_fringe = 80

// Returns the sharpest candidate whose fringe is at most `max_fringe`. Of those that are equally
// sharp, it takes gray, or else the one with least fringe, and then the earliest. If none is within
// the limit, it returns plain gray, and you can tell because the fringe is over the limit.
// Both scores are for the test strokes, and other shapes can have more fringe.
// It takes as long as a thousand letters, so call it once for a screen and keep the filter.
pub fn choose(layout: Layout, scale: Scale, max_fringe: Size = default_max_fringe) -> Candidate {
  spec all = candidates(layout, scale)

  claim never panics
  claim terminates

  // No candidate within the limit is sharper.
  claim every other in all {
    if other.score.fringe <= max_fringe {
      result.score.fringe <= max_fringe and other.score.sharpness <= result.score.sharpness
    }
  }

  // Only plain gray is ever over the limit.
  claim if result.score.fringe > max_fringe {
    result.filter == Filter.gray(scale) and result.recipe == gray_recipe
  }

  // It's the one candidate that `is_preferred` and then their order pick out.
  claim any best in 0..all.size { result == all[best] and is_best(all, best, max_fringe) }

  // No recipe that's on offer would do better, if it were built and measured afresh.
  claim if measure(result.filter, layout) returns score { result.score == score }
  claim every recipe: Recipe {
    if is_offered(recipe) and measure(Filter.new(layout, scale, recipe), layout) returns score {
      other = Candidate { filter: Filter.new(layout, scale, recipe), recipe, score }
      score.fringe > max_fringe or not is_preferred(other, result)
    }
  }

  sharpest_within(candidates(layout, scale), max_fringe)
}

spec fn is_offered(recipe: Recipe) -> Bool {
  recipe == gray_recipe or (recipe.aim > 0 and recipe.blur is 0 | 2 | 4)
}

// Builds and measures every filter that `choose` considers. The first is plain gray.
pub fn candidates(layout: Layout, scale: Scale) -> List<Candidate> {
  claim never panics
  claim terminates
  claim result.size == 61
  claim result[0].filter == Filter.gray(scale) and result[0].recipe == gray_recipe
  claim every recipe: Recipe {
    is_offered(recipe) == any candidate in result { candidate.recipe == recipe }
  }

  // Each has its own recipe's filter, and the score that `measure` gives that filter.
  claim every candidate in result {
    candidate.filter == Filter.new(layout, scale, candidate.recipe)
      and candidate.score == chart.score_alone(layout, candidate.filter)
  }

  proof filter.gray_suits_any_screen(layout, scale)
  proof every_offer_is_listed()
  filters = recipes.map(recipe => Filter.new(layout, scale, recipe))
  scores = chart.scores(layout, scale, filters)
  var all = List<Candidate>()
  for i, filter in take filters {
    all.push(Candidate { filter, recipe: recipes[i], score: scores[i] })
  }

  all
}

const recipes = list_recipes()

fn list_recipes() -> List<Recipe> {
  var list: List<Recipe> = [gray_recipe]
  for aim in 1..=4 {
    for size in 0..=4 {
      for blur in 0..=4 by 2 { list.push(Recipe { aim, size, blur }) }
    }
  }

  list
}

proof fn every_offer_is_listed() {
  claim every recipe in recipes { is_offered(recipe) }
  claim every recipe: Recipe {
    if is_offered(recipe) { recipes.has(recipe) }
  }
}

// The first candidate is gray, which is the fallback if none is within the limit.
fn sharpest_within(all: [Candidate], max_fringe: Size) -> Candidate {
  require all.size > 0
  claim any best in 0..all.size { result == all[best] and is_best(all, best, max_fringe) }

  var best = 0
  for i, candidate in all {
    invariant is_best(all[..max(i, 1)], best, max_fringe)

    if candidate.score.fringe > max_fringe { continue }
    if all[best].score.fringe > max_fringe or candidate.rank() > all[best].rank() { best = i }
  }

  all[best]
}

// The highest rank wins. So a tie in sharpness goes to gray, and then to less fringe.
fn Candidate.rank(self) -> (Int, Bool, Int) {
  (@score.sharpness, @recipe == gray_recipe, -@score.fringe)
}

// Of the candidates within the limit, none is preferred to the best, and the best is preferred to
// all that come before it. If there are none, the best is the first.
spec fn is_best(all: [Candidate], best: Int, max_fringe: Int) -> Bool {
  0 <= best < all.size
    and (best == 0 or all[best].score.fringe <= max_fringe)
    and every i, other in all {
      if other.score.fringe <= max_fringe {
        all[best].score.fringe <= max_fringe
          and not is_preferred(other, all[best])
          and (i >= best or is_preferred(all[best], other))
      }
    }
}

// It's sharper, or else it alone is gray, or else it has less fringe.
spec fn is_preferred(a: Candidate, b: Candidate) -> Bool {
  if a.score.sharpness != b.score.sharpness { return a.score.sharpness > b.score.sharpness }
  if (a.recipe == gray_recipe) != (b.recipe == gray_recipe) { return a.recipe == gray_recipe }
  a.score.fringe < b.score.fringe
}
