// Where a new summer's seeds come from.
import ../rules/playthrough { Playthrough }

const seed_count = 1_000_000_000

internal fn new_seed() -> Int { Random.below(seed_count) }

// The shuffle is always new, or a second try would know the order of the deck.
internal fn shuffled(almanac_seed: Int) -> Playthrough {
  Playthrough { almanac_seed, shuffle_seed: new_seed() }
}
