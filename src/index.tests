import random

test "an index answers as a search of its pairs would" (seed: Int) {
  var rng = random.new(seed), index = Index<Int>(), pairs = List<(Int, Int)>()
  for _ in 0..60 {
    (key, id) = (rng.below(3), rng.below(8))
    if rng.chance(0.6) {
      index.add(key, id)
      pairs.push((key, id))
    } else {
      index.remove(key, id)
      pairs.retain(pair => pair != (key, id))
    }

    (asked, line) = (rng.below(4), rng.below(9))
    ids = pairs.filter(pair => pair.0 == asked).map(pair => pair.1)
    expect index.first(asked) == ids.min()
    expect index.last_above(asked, line) == ids.filter(other => other < line).max()
  }
}
