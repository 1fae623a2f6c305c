// Plays a rival's summer. It goes through the same moves as the player's, on a deck of its own.
part of saved_game

pub fn SavedGame.deal(self) -> Deal {
  Deal { almanac_seed: @almanac_seed, shuffle_seed: @shuffle_seed }
}

pub fn SavedGame.rival(self) -> Rival {
  if @friend is some(friend) { :friend(friend.name) } else { :verger }
}

fn first_morning(deal: Deal) -> Game {
  dealt(SavedGame { almanac_seed: deal.almanac_seed, shuffle_seed: deal.shuffle_seed })
}

fn move_for(choice: Choice) -> Move {
  if choice is :accept { :accept } else { :umbrella }
}

fn summer_from(deal: Deal, plan: Plan) -> Summer {
  var game = first_morning(deal)
  for choice in plan { game = after(after(game, :turn), move_for(choice)) }
  after(game, :turn).summer
}

fn verger_plan(deal: Deal) -> Plan {
  var game = first_morning(deal), plan = List<Choice>()
  for _ in 0..days_in_summer {
    game = after(game, :turn)
    choice = verger_choice(game.summer)
    game = after(game, move_for(choice))
    plan.push(choice)
  }

  plan
}

// The rival's summer isn't even played until the player's last night is over.
pub fn SavedGame.contest(self) -> Contest? {
  mine = @replay().summer
  if mine.stage is not :over(_) { return none }
  plan = if @friend is some(friend) { friend.plan } else { verger_plan(@deal()) }
  Contest { mine, rival: @rival(), theirs: summer_from(@deal(), plan) }
}

// How far this game has been through its deal.
pub fn SavedGame.past(self) -> Past {
  summer = @replay().summer
  match summer.stage {
    :over(_) => :finished(summer.diary.map(day => day.choice))
    :face_down if summer.diary.is_empty() => :unseen
    else => :seen
  }
}

pub fn SavedGame.challenge_from(self, name: Str) -> Challenge? {
  :finished(plan) = @past() else return none
  Challenge { deal: @deal(), friend: Friend { name, plan } }
}
