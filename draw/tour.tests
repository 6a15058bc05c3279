import random

// Enough long stretches are reversed for a large tour to be laid out afresh.
test "a tour agrees with a plain list" (seed: Int) {
  count = each(1, 2, 5, small_tour, 2 * small_tour + 1)
  var rng = random.new(seed), model = List.filled_by(count, id => id)
  rng.shuffle(edit model)

  var tour = Tour.new(model)
  for _ in 0..200 {
    start = rng.below(count)
    length = rng.below(if rng.chance(0.5) { count } else { min(count, 8) })
    tour.reverse(start, length)
    for i in 0..length / 2 {
      model.swap((start + i) % count, (start + length - 1 - i) % count)
    }

    expect tour.list() == model
    place = rng.below(count)
    expect tour.id_at(place) == model[place] and tour.place_of(model[place]) == place
  }
}
