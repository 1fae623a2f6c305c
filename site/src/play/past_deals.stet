// Every deal of which this browser has turned a card. Each has a key of its own, which is read
// whenever it's needed. So no tab can be behind, and a damaged save or record book loses none.
import json
import ../rules/past { Past }
import ../rules/rival { Deal }

// What storage has had no room for.
var unsaved = Map<Deal, Past>()

fn key_of(deal: Deal) -> Text { "deal/{deal.almanac_seed}/{deal.shuffle_seed}" }

fn stored(deal: Deal) -> Past {
  text = Storage.get(:local, key_of(deal)) else return :unseen

  // Even if it has been damaged, it wouldn't be there unless a card had been turned.
  json.try_decode<Past>(text) else :seen
}

// What's been noted of the deal, whether or not there was room to store it.
internal fn noted(deal: Deal) -> Past { stored(deal).followed_by(@unsaved.get(deal) else :unseen) }

// Returns whether it was stored. This also tries again with any that couldn't be before.
internal fn note(deal: Deal, past: Past) -> Bool {
  @unsaved[deal] = noted(deal).followed_by(past)
  for waiting in @unsaved.keys() {
    if save(waiting) { _ = @unsaved.swap_remove(waiting) }
  }

  not @unsaved.has(deal)
}

fn save(deal: Deal) -> Bool {
  past = noted(deal)
  past == stored(deal) or Storage.set(:local, key_of(deal), json.encode(past))
}
