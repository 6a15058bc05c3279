// What the searches for contact and for narrow gaps share. Each avoids testing every pair, by
// splitting its items along a line that it chooses from a sample. Nothing here affects an answer.
import random { Rng }

// Picks one item at random from each of `count` equal stretches of the list.
pub fn sample<T: Plain>(items: [T], count: Size, edit rng: Rng) -> List<T> {
  List.filled_by(count, i => items[(i * items.size + rng.below(items.size)) / count])
}

// Says whether a split leaves less than this percentage of the pairs to test. Items near the line
// go to both sides, so a poor line may drop few pairs or none. With a cut-off below 100, each level
// drops a fixed share, so the depth is logarithmic. It's best kept high, since a search that finds
// no line has to test every pair. The exact figure matters little: 90 and 99 measure the same.
pub fn is_worthwhile(pairs_left: i128, pairs_before: i128, cut_off: u8) -> Bool {
  pairs_left < pairs_before * cut_off / 100
}
