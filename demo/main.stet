// Chooses a filter for each of four screens, and prints an SVG that shows their lights close up.
// Beside each choice are plain gray, and the filter for an upright LCD that causes the complaints.

import subpixel { Color, Coverage, Filter, Layout, Scale, Shape }
import ../test/fixtures/screens { oled_triangle }
import ./letters

const scale = Scale { x: 6, y: 6 }

// The size of a panel of the picture, in the screen's pixels.
const panel_width = letters.width + 4
const panel_height = letters.height + 5

fn screens() -> List<(Text, Layout)> {
  [
    ("RGB stripes", Layout.rgb_stripes()),
    ("Turned clockwise", Layout.rgb_stripes().rotated(:clockwise)),
    ("BGR stripes", Layout.bgr_stripes()),
    ("OLED triangle", oled_triangle()),
  ]
}

fn picture() -> Text {
  samples = letters.draw(scale)
  word = Shape.new(samples, letters.width * scale.x, letters.height * scale.y)
  usual = subpixel.choose(Layout.rgb_stripes(), scale).filter

  all = screens()
  var svg =
    `<svg xmlns="http://www.w3.org/2000/svg" style="background: black" font-family="sans-serif"`
  svg.add(" viewBox='0 0 {3 * panel_width} {all.size * panel_height}'>\n")
  for row, (screen, layout) in all {
    chosen = subpixel.choose(layout, scale).filter
    filters = [("gray", Filter.gray(scale)), ("usual filter", usual), ("chosen", chosen)]
    for column, (name, filter) in filters {
      score = subpixel.measure(filter, layout)
      svg.add("<g transform='translate({column * panel_width + 2} {row * panel_height + 4})'>\n")
      svg.add("<text y='-1' font-size='1' fill='white'>{screen}, {name}: ")
      svg.add("fringe {score.fringe}, sharpness {score.sharpness}</text>\n")
      add_lights(edit svg, filter.apply(word), layout)
      svg.add("</g>\n")
    }
  }

  svg + "</svg>"
}

fn add_lights(edit svg: Text, coverage: Coverage, layout: Layout) {
  bounds = coverage.bounds
  for color in Color.all {
    light = layout.light(color)
    width = (light.right - light.left).to_fixed(3)
    height = (light.bottom - light.top).to_fixed(3)
    for y in bounds.top..bounds.top + bounds.height {
      for x in bounds.left..bounds.left + bounds.width {
        level = coverage.at(color, x, y)
        if level == 0 { continue }
        (left, top) = ((F64(x) + light.left).to_fixed(3), (F64(y) + light.top).to_fixed(3))
        svg.add("<rect x='{left}' y='{top}' width='{width}' height='{height}' ")
        svg.add("fill='{paint(color, level)}'/>\n")
      }
    }
  }
}

// Coverage is an amount of light, so it has to be gamma encoded for display.
fn paint(color: Color, level: u8) -> Text {
  percent = (100.0 * (F64(level) / 255.0).pow(1.0 / 2.2)).to_fixed(0)
  match color {
    :red => "rgb({percent}%,0%,0%)"
    :green => "rgb(0%,{percent}%,0%)"
    :blue => "rgb(0%,0%,{percent}%)"
  }
}

fn main() { Console.print(picture()) }
