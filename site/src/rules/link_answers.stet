// What opening a challenge link does. `past` is what this browser has noted of the link's deal.
part of playthrough

// An offer has only the friend's name, since their summer is a secret until it has been played.
pub type Answer = carry_on | offer(Rival) | compare(Contest) | already_seen | broken

pub fn Playthrough.answer(self, challenge: Challenge, past: Past) -> Answer {
  spec is_here = @deal() == challenge.deal
  spec is_over = @replay().summer.stage is :over(_)
  claim (result is :carry_on) == (is_here and not is_over)
  claim (result is :offer(_)) == (not is_here and past is :unseen)
  claim (result is :already_seen) == (not is_here and past is :seen)
  claim (result is :compare(_)) == if is_here { is_over } else { past is :finished(_) }
  claim if result is :offer(rival) { rival == :friend(challenge.friend.name) }
  claim if result is :compare(contest) {
    identical(contest.theirs, summer_from(challenge.deal, challenge.friend.plan))
      and if (if is_here { @past() } else { past }) is :finished(plan) {
        identical(contest.mine, summer_from(challenge.deal, plan))
      }
  }

  here = if @deal() == challenge.deal { @past() } else { Past.unseen }
  if @deal() == challenge.deal and here is not :finished(_) { return :carry_on }

  rival = Rival.friend(challenge.friend.name)
  match past.followed_by(here) {
    :unseen => :offer(rival)
    :seen => :already_seen
    :finished(plan) => :compare(Contest {
      mine: summer_from(challenge.deal, plan),
      rival,
      theirs: summer_from(challenge.deal, challenge.friend.plan),
    })
  }
}

// Starts over on the challenge's deal, if it's still on offer.
pub fn Playthrough.take_on(edit self, challenge: Challenge, past: Past, on_screen: Playthrough) {
  // It never starts a deal that has been seen, or restarts this one, or acts on an older save.
  claim if past is :unseen and old @deal() != challenge.deal and old self == on_screen {
    @deal() == challenge.deal and @moves.is_empty() and @friend == challenge.friend
  } else {
    identical(self, old self)
  }

  if @answer(challenge, past) is not :offer(_) { return }
  Deal { almanac_seed, shuffle_seed } = challenge.deal
  @start_over(Playthrough { almanac_seed, shuffle_seed, friend: challenge.friend }, on_screen)
}
