// Where the game is played: the deck, today's card, and the choice to make about it.
import browser
import ../news { News, diary_entry, latest_news, losses_tonight, rain_tonight }
import ../rules/cards_left { CardsLeft, cards_left }
import ../rules/playthrough { Move }
import ../rules/rival { Rival }
import ../rules/summer { Summer }
import ../rules/weather { Card, Choice, Day }
import ../words { long_date, occasion_name, signed, wish }
import ./card { CardBack, CardFace }
import ./marks { Hearts, OccasionIcon }
import ./reach { tap_tracker }
import ./result { RivalName }

pub view CardTable(summer: Summer, rival: Rival, on.move: Move) {
  live taps = tap_tracker(summer)

  <section class="card-table" aria-label="Today's card">
    <Today summer={summer}/>
    <div class="cards" on.mount={@taps.note_cards(element)}>
      <Deck
        summer={summer}
        on.turn={
          @taps.note_press(value)
          on.move(:turn)
        }
      />
      <p class="cards-left">{count_line(cards_left(summer))}</p>
      <div class="face-up" aria-live="polite">
        if summer.card_showing() is some(card) {
          <div class="flip" key={summer.today()}><CardFace card={card}/></div>
        }
        if summer.played_today() is some(Day { card: :rain(units), choice: :umbrella }) {
          <span class="stamp">"Refused"</span>
          <div class="returning" aria-hidden="true"><CardFace card={:rain(units + 1)}/></div>
        }
      </div>
    </div>
    if summer.stage is :turned(card) {
      // The group takes the focus, and not a button, so that pressing Enter twice chooses nothing.
      <div
        class="choices"
        role="group"
        aria-label="Your choice"
        tabindex="-1"
        autofocus={@taps.allows_autofocus}
        on.mount={@taps.focus_if_tapped(element)}
      >
        <Option summer={summer} card={card} choice={:accept} on.pick={on.move(:accept)}/>
        <Option summer={summer} card={card} choice={:umbrella} on.pick={on.move(:umbrella)}/>
      </div>
    }
    <div class="report" role="status">
      if summer.stage is not :turned(_) { <Report summer={summer}/> }
    </div>
    <p class="against">"Playing against " <RivalName rival={rival}/></p>
  </section>
}

view Today(summer: Summer) {
  <header>
    <h2>{long_date(summer.today())}</h2>
    <p class="occasion">
      if summer.almanac.occasion_on(summer.today()) is some(occasion) {
        <OccasionIcon occasion={occasion}/>
        <span><b>{occasion_name(occasion)}</b> " {wish(occasion)}"</span>
        <Hearts count={occasion.hearts}/>
      } else {
        "Nothing on the calendar"
      }
    </p>
  </header>
}

view Deck(summer: Summer, on.turn: PointerEvent) {
  can_turn = summer.stage is :face_down

  <button class="plain deck" disabled={not can_turn} autofocus={can_turn} on.click={on.turn(event)}>
    <CardBack/>
    <span>
      if summer.has_days_left() { "Turn a card" } else { "Face the last night" }
    </span>
  </button>
}

fn count_line(left: CardsLeft) -> Text {
  if left.fewest < left.most { return "{left.fewest} to {left.most} cards left" }
  if left.most == 0 { "No cards left" } else { "{left.most.with_noun("card", "cards")} left" }
}

view Option(summer: Summer, card: Card, choice: Choice, on.pick) {
  label = choice_label(card, choice)
  later = summer.after(choice)

  <button
    class="plain choice choice-{choice.name}"
    aria-label={label}
    aria-describedby="effects-{choice.name}"
    on.click={on.pick()}
  >
    <strong>{label}</strong>
    <span class="effects" id="effects-{choice.name}">
      <span>"Gardens {signed(Day { card, choice }.sky().water())}"</span>
      if choice is :umbrella and card is :rain(units) {
        fate = if later.has_days_left() { "goes back" } else { "falls tonight" }
        <span>"It {fate} as {units + 1}"</span>
      }
      <NewsLines news={latest_news(later)}/>
      if later.night_to_come() is some(night) {
        <span>{rain_tonight(night)}</span>
        <NewsLines news={losses_tonight(night)}/>
      }
    </span>
  </button>
}

table choice_label(card: Card, choice: Choice) -> Str {
  _        | :umbrella => "Umbrella up"
  :rain(_) | :accept   => "Let it rain"
  _        | :accept   => "Let it shine"
}

view Report(summer: Summer) {
  if summer.played_today() is some(day) {
    <p>{diary_entry(day)}</p>
  } else if summer.diary.is_empty() {
    <p>
      "Your umbrella can keep any rain off the village. But rain that you refuse comes back one "
      "unit larger, and the gardens are thirsty."
    </p>
    <p>"Turn a card to begin the summer."</p>
  }
  <NewsLines news={latest_news(summer)}/>
}

view NewsLines(news: List<News>) {
  for item in news {
    <span class="news" class.bad={item.hearts == 0}>
      "{item.text} "
      if item.hearts > 0 { <Hearts count={item.hearts}/> }
    </span>
  }
}
