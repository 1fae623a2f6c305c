// The proof that each step of the odds keeps a guess that fits the real deck.
part of odds

proof fn dealt_size(cards: [Card], packets: [List<Card>]) {
  require is_dealt_from(cards, packets)
  claim cards.size == packets.sum(packet => packet.size)

  if packets.last() is some(bottom) {
    dealt_size(cards[..cards.size - bottom.size], packets[..packets.size - 1])
  }
}

proof fn top_packet(cards: [Card], packets: [List<Card>]) {
  require is_dealt_from(cards, packets), packets.size > 0

  spec size = packets[0].size
  claim size <= cards.size
    and is_permutation(cards[..size], packets[0])
    and is_dealt_from(cards[size..], packets[1..])

  if packets.size > 1 {
    cut = cards.size - packets[packets.size - 1].size
    top_packet(cards[..cut], packets[..packets.size - 1])
  }
}

proof fn size_fits(cards: [Card], guess: Guess, packets: [List<Card>]) {
  require fits(cards, guess, packets)

  about fits(cards, guess, packets)
  claim 0 <= guess.packets_opened <= packets.size
    and cards.size
      == guess.top.size
        + guess.rest.size
        + packets[guess.packets_opened..].sum(packet => packet.size)

  dealt_size(cards[guess.top.size + guess.rest.size..], packets[guess.packets_opened..])
}

proof fn opening_fits(guess: Guess, next: Guess, packets: [List<Card>]) {
  require guess.rest.is_empty(), packets.get(guess.packets_opened) == next.rest
  require next.top == guess.top, next.packets_opened == guess.packets_opened + 1

  claim every cards: List<Card> {
    if fits(cards, guess, packets) { fits(cards, next, packets) }
  } by {
    top_packet(cards[guess.top.size..], packets[guess.packets_opened..])
  }
}

proof fn ordering_fits(guess: Guess, next: Guess, card: Card, packets: [List<Card>]) {
  require guess.rest.find(card) is some(at) and next.rest == guess.rest[..at] + guess.rest[at + 1..]
  require next.top == guess.top + [card], next.packets_opened == guess.packets_opened

  claim every cards: List<Card> {
    if fits(cards, guess, packets) and cards.get(guess.top.size) == card {
      fits(cards, next, packets)
    }
  }
}

// Whether a deck comes of turning this card from one that the guess fits.
spec fn fits_drawn(after: [Card], card: Card, guess: Guess, packets: [List<Card>]) -> Bool {
  any before: List<Card> {
    fits(before, guess, packets)
      and guess.top.size >= min(1, before.size)
      and is_drawn(card, before, after)
  }
}

proof fn drawing_fits(guess: Guess, next: Guess, packets: [List<Card>]) {
  require next.top == guess.top[min(1, guess.top.size)..]
  require next.rest == guess.rest, next.packets_opened == guess.packets_opened

  claim every after: List<Card> {
    every card: Card {
      if fits_drawn(after, card, guess, packets) {
        fits(after, next, packets) and card == (guess.top.first() else clear_sky)
      }
    }
  }
}

// Whether a deck comes of slipping this rain into one that the guess fits.
spec fn fits_refused(
  after: [Card],
  units: Int,
  depth: Int,
  guess: Guess,
  packets: [List<Card>],
) -> Bool {
  any before: List<Card> {
    fits(before, guess, packets)
      and guess.top.size >= min(4, before.size)
      and is_slipped_in(after, before, units, depth)
  }
}

proof fn refusing_fits(guess: Guess, next: Guess, units: Int, depth: Int, packets: [List<Card>]) {
  require units >= 1, 1 <= depth <= 3, is_slipped_in(next.top, guess.top, units, depth)
  require next.rest == guess.rest, next.packets_opened == guess.packets_opened

  claim every after: List<Card> {
    if fits_refused(after, units, depth, guess, packets) { fits(after, next, packets) }
  }
}
