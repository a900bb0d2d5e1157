test "the picture has three panels for each screen, with lights fully on" {
  svg = picture()
  expect svg.count("<g ") == 12 and svg.count("</g>") == 12
  expect svg.contains("Turned clockwise, gray: fringe 277,") and svg.contains("rgb(0%,100%,0%)")
}
