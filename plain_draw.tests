// A tile is 64 pixels square, so these take in up to three across or down.
test "drawing agrees with the plain version" (seed: u32) {
  var rng = random.new(seed)
  (width, height) = [(8, 8), (30, 30), (150, 6), (6, 150)][rng.below(4)]
  expect agrees_on_a_scene(edit rng, rng.below(width), rng.below(height))
}

test "it does where four tiles meet" {
  var rng = random.new(each(0..10))
  expect agrees_on_a_scene(edit rng, 100, 100)
}
