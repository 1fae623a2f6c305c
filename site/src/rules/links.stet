// What opening a challenge link does. `past` is what this browser has noted of the link's deal.
part of saved_game

// An offer has only the friend's name, since their summer is a secret until it has been played.
pub type Answer = carry_on | offer(Rival) | compare(Contest) | already_seen | broken

pub fn SavedGame.answer(self, challenge: Challenge, past: Past) -> Answer {
  here = if @deal() == challenge.deal { @past() } else { Past.unseen }
  if @deal() == challenge.deal and here is not :finished(_) { return :carry_on }

  rival = Rival.friend(challenge.friend.name)
  match past.followed_by(here) {
    :unseen => :offer(rival)
    :seen => :already_seen
    :finished(plan) => :compare(Contest {
      mine: summer_from(challenge.deal, plan),
      rival,
      theirs: summer_from(challenge.deal, challenge.friend.plan),
    })
  }
}

// Starts over on the challenge's deal, if it's still on offer.
pub fn SavedGame.take_on(edit self, challenge: Challenge, past: Past, seen: SavedGame) {
  if @answer(challenge, past) is not :offer(_) { return }
  Deal { almanac_seed, shuffle_seed } = challenge.deal
  @start_over(SavedGame { almanac_seed, shuffle_seed, friend: challenge.friend }, seen)
}
