import random

test "only shafts that would be damaged are drawn" {
  var rng = random.new(0)
  expect Set.of(draw_newcomers([0, 1, 0, 0, 1, 0], edit rng)).keys().sorted() == [1, 4]
}
