// Plays a rival's summer. It goes through the same moves as the player's, on a deck of its own.
part of playthrough

pub fn Playthrough.rival(self) -> Rival {
  if @friend is some(friend) { :friend(friend.name) } else { :verger }
}

fn first_morning(deal: Deal) -> Game {
  dealt(Playthrough { almanac_seed: deal.almanac_seed, shuffle_seed: deal.shuffle_seed })
}

table as_move(choice: Choice) -> Move {
  :accept   => :accept
  :umbrella => :umbrella
}

// What comes of turning a card and making a choice, once for each of these.
spec fn after_days(start: Game, choices: [Choice]) -> Game {
  last = choices.last() else return start
  after(after(after_days(start, choices[..choices.size - 1]), :turn), move_for(last))
}

fn summer_from(deal: Deal, plan: Plan) -> Summer {
  claim identical(result, after(after_days(first_morning(deal), plan), :turn).summer)
  claim result.stage is :over(_) and choices_in(result) == plan

  var game = first_morning(deal)
  for day, choice in plan {
    invariant identical(game, after_days(first_morning(deal), plan[..day]))
    invariant game.summer.stage is :face_down and choices_in(game.summer) == plan[..day]

    game = after(after(game, :turn), as_move(choice))
  }

  after(game, :turn).summer
}

fn verger_plan(deal: Deal) -> Plan {
  // He decides each day from what his own game shows once its card is turned, and nothing else.
  claim every day, choice in result {
    choice == verger_choice(after(after_days(first_morning(deal), result[..day]), :turn).summer)
  }

  var game = first_morning(deal), plan = List<Choice>()
  for today in 0..days_in_summer {
    invariant plan.size == today and identical(game, after_days(first_morning(deal), plan))

    spec earlier = plan
    game = after(game, :turn)
    choice = verger_choice(game.summer)
    game = after(game, as_move(choice))
    plan.push(choice)
    prove plan[..today] == earlier
  }

  plan
}

// The rival's summer isn't even played until the player's last night is over.
pub fn Playthrough.contest(self) -> Contest? {
  claim (result is none) == (@replay().summer.stage is not :over(_))
  claim if result is some(contest) {
    identical(contest.mine, @replay().summer) and contest.rival == @rival() and match @friend {
      some(friend) => identical(contest.theirs, summer_from(@deal(), friend.plan))
      none => identical(contest.theirs, summer_from(@deal(), verger_plan(@deal())))
    }
  }

  mine = @replay().summer
  if mine.stage is not :over(_) { return none }
  plan = if @friend is some(friend) { friend.plan } else { verger_plan(@deal()) }
  Contest { mine, rival: @rival(), theirs: summer_from(@deal(), plan) }
}
