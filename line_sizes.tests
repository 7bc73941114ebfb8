import random

test "line sizes agree with a list, even when they fill the ring" (seed: u64) {
  var rng = random.new(seed)
  capacity = [1, 2, 31, 32, 33, 63, 64, 200][rng.below(8)]
  var sizes = LineSizes.new(capacity), model = List<Int>()
  for _ in 0..500 {
    if model.size < capacity and rng.chance(0.6) {
      room = capacity - model.sum()
      size = [0, min(room, 1), rng.below(room + 1), room][rng.below(4)]
      sizes.push(size)
      model.push(size)
    } else if model.size > 0 {
      expect sizes.pop() == model.remove(0)
    }
  }
}
