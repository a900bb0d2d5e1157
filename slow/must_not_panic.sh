#!/bin/sh
# Adds the package to a new program that says `must not panic`, and releases and runs that. The
# package's own proofs don't show that this works. It takes a few minutes.
set -e

package=$(cd "$(dirname "$0")/.." && pwd)
work=$(mktemp -d)
trap 'rm -rf "$work"' EXIT
stet new "$work/program" tool empty
cd "$work/program"
stet add "$package" local/subpixel

# Releases the program on standard input, and compares what it prints with the arguments.
expect_release() {
  { printf 'must not panic\n\n'; cat; } > src/main.stet
  stet release
  out/main > "$work/printed"
  printf '%s\n' "$@" | diff - "$work/printed"
}

# Prints README.md's first or second example.
example() {
  awk -v wanted="$1" '/^```/ { inside = $0 == "```stet" && ++seen == wanted; next } inside' \
    "$package/README.md"
}

example 1 | expect_release 'Bounds { left: 0, top: 0, width: 4, height: 1 }' \
  '[255, 255, 213]' '[156, 0, 0]' '[0, 0, 0]' '[0, 0, 0]'

example 2 | expect_release 'Bounds { left: 0, top: -1, width: 2, height: 3 }' \
  '[0, 0, 85]' '[170, 255, 170]' '[85, 0, 0]'

# These make every call, and have to be proved for any arguments.
expect_release 'true' '61' 'true' '[255, 255, 255, 0]' <<'EOF'
import local/subpixel {
  Bounds, Color, Coverage, Filter, Ink, Layout, Letter, Light, Recipe, Rotation, Scale, Shape,
  Surface,
}

fn filter_for(lights: [Light; 3], rotation: Rotation, scale: Scale, recipe: Recipe) -> Filter {
  layout = Layout.new(lights[0], lights[1], lights[2]).rotated(rotation).mirrored()
  best = subpixel.choose(layout, scale, subpixel.default_max_fringe)
  Console.print("{subpixel.measure(best.filter, layout) == best.score}")
  Console.print("{subpixel.candidates(layout, scale).size}")
  if recipe.aim == 0 { Filter.gray(best.filter.scale()) } else { Filter.new(layout, scale, recipe) }
}

fn coverage_of(filter: Filter, samples: [u8], width: Int, height: Int, x: Int, y: Int) -> Coverage {
  shape = Shape.new(samples, width, height)
  coverage = filter.apply(shape)
  is_inked = Color.all.any(color => coverage.at(color, x, y) > 0)
  Console.print("{is_inked and filter.bounds(shape).has(x, y) and not shape.is_empty()}")
  coverage
}

fn draw(surface: Surface, edit bytes: [u8], letters: [Letter], ink: Ink, clip: [Bounds]?) {
  surface.check(bytes)
  _ = surface.draw(edit bytes, letters, ink, clip)
}

fn main() {
  stripes = Layout.bgr_stripes()
  lights = [stripes.light(:red), stripes.light(:green), stripes.light(:blue)]
  filter = filter_for(lights, :clockwise, Scale { x: 3, y: 3 }, Recipe { aim: 4, size: 4, blur: 0 })
  coverage = coverage_of(filter, List.filled(81, u8(255)), 9, 9, 1, 1)
  var bytes = List.filled(4, u8(0))
  surface = Surface { width: 1, height: 1, stride: 4, order: :rgbx }
  ink = Ink { red: 255, green: 255, blue: 255, weight: 85 }
  draw(surface, edit bytes, [Letter { coverage, x: -1, y: -1 }], ink, none)
  Console.print("{bytes.map(byte => Int(byte))}")
}
EOF
