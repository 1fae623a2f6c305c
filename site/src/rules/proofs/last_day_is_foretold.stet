// The proof that what the last day's buttons are drawn from is just what follows from pressing
// them. They're worked out from a Summer alone, while a press moves the real game and its deck.
part of playthrough

// A button's preview is the very summer that pressing it gives, so it has the same news of the day.
// It goes on to the night on 28 July, and on no other day.
pub proof fn day_is_foretold(game: Game, choice: Choice) {
  require game.summer.stage is :turned(_)
  require after(game, move_for(choice)) returns _

  spec preview = game.summer.after(choice)
  claim identical(preview, after(game, move_for(choice)).summer)
  claim if preview.night_to_come() returns night {
    (night is not none) == (game.summer.diary.size == 27)
  }
}

// The night that's told of has the rain that then falls, and just the crops that are then lost.
pub proof fn night_is_foretold(evening: Game, night: Night) {
  require evening.summer.night_to_come() returns _, evening.summer.night_to_come() == night
  require after(evening, :turn) returns _
  require evening.summer.gardens() returns _, after(evening, :turn).summer.gardens() returns _

  spec end = after(evening, :turn).summer
  claim end.stage == :over(night.rain)
  claim are_the_losses(night.drowned, evening.summer.gardens(), end.gardens())
  claim every garden in night.drowned { garden.health is :drowned }

  night_names_its_losses(evening.summer, night, end)
}
