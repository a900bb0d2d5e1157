// Filters finely drawn letter shapes for a screen's arrangement of red, green and blue lights.

pub module

import ./chart
import ./filter { gray_recipe }
import ./kernel
import ./layout
import ./shape

// Describing a screen.
pub type Layout = layout.Layout
pub type Light = layout.Light
pub type Color = layout.Color
pub type Rotation = layout.Rotation
pub type BadLight = layout.BadLight

// Building a filter.
pub type Filter = filter.Filter
pub type Scale = filter.Scale
pub type SamplesPerPixel = kernel.SamplesPerPixel
pub type Recipe = filter.Recipe
pub type Quarters = filter.Quarters

// Filtering a shape.
pub type Shape = shape.Shape
pub type BadShape = shape.BadShape
pub type Coverage = shape.Coverage
pub type Bounds = shape.Bounds

// Measuring a filter.
pub type Score = chart.Score

// Scores any filter on any screen, including a screen that it wasn't built for.
pub fn measure(filter: Filter, layout: Layout) -> Score {
  claim never panics
  claim terminates
  claim result == chart.score_alone(layout, filter)
  claim if filter == Filter.gray(filter.scale()) { result.fringe == 0 }

  chart.scores(layout, filter.scale(), [filter])[0]
}

// A filter, how it was made, and how it scored on its screen.
pub data Candidate { filter: Filter, recipe: Recipe, score: Score }

// This is in thousandths, like a score. On stripes it admits a window of one pixel around each
// light, and rules out the narrower ones, which tint thin strokes.
pub const default_max_fringe = 80

// Returns the sharpest candidate whose fringe is at most `max_fringe`, or plain gray if no such
// candidate is sharper than that. Of two that are equally sharp, it takes the one with less fringe.
// It takes as long as a thousand letters, so call it once for a screen and keep the filter.
pub fn choose(layout: Layout, scale: Scale, max_fringe: Size = default_max_fringe) -> Candidate {
  spec all = candidates(layout, scale)

  claim all.has(result)
  claim result.score.fringe <= max_fringe or result.filter == Filter.gray(scale)
  claim every other in all {
    if other.score.fringe <= max_fringe { other.score.sharpness <= result.score.sharpness }
  }

  // Whatever the limit, nobody gets text that's less sharp than gray.
  claim result.score.sharpness >= all[0].score.sharpness

  sharpest_within(candidates(layout, scale), max_fringe)
}

// Builds and measures every filter that `choose` considers. The first is plain gray.
pub fn candidates(layout: Layout, scale: Scale) -> List<Candidate> {
  claim result.size > 0 and result[0].filter == Filter.gray(scale)

  recipes = subpixel_recipes()
  var filters: List<Filter> = [Filter.gray(scale)]
  for recipe in recipes { filters.push(Filter.new(layout, scale, recipe)) }

  scores = chart.scores(layout, scale, filters)
  var all = List<Candidate>()
  for i, filter in take filters {
    recipe = if i == 0 { gray_recipe } else { recipes[i - 1] }
    all.push(Candidate { filter, recipe, score: scores[i] })
  }

  all
}

fn subpixel_recipes() -> List<Recipe> {
  var recipes = List<Recipe>()
  for aim in 1..=4 {
    for size in 0..=4 {
      for blur in 0..=4 by 2 { recipes.push(Recipe { aim, size, blur }) }
    }
  }

  recipes
}

// The first candidate is the fallback.
fn sharpest_within(all: [Candidate], max_fringe: Size) -> Candidate {
  require all.size > 0

  var best = 0
  for i, candidate in all {
    if candidate.score.fringe <= max_fringe and beats(candidate.score, all[best].score) { best = i }
  }

  all[best]
}

fn beats(a: Score, b: Score) -> Bool {
  a.sharpness > b.sharpness or (a.sharpness == b.sharpness and a.fringe < b.fringe)
}
