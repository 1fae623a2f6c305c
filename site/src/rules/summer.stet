// A summer as the player has seen it. Nothing here knows the order of the deck.
import ./almanac { Almanac, Event, Occasion, days_in_summer, last_night }
import ./garden { Garden, grow, hearts_per_crop, rain_only_drowns }
import ./weather { Card, Choice, Day, is_refusal, rain_on, rainfall }

pub type Stage = face_down | turned(Card) | over(last_rain: Int)
pub type Outcome = upcoming | happy | spoiled

pub data Summer { almanac: Almanac, diary: List<Day> = [], stage: Stage = :face_down }

pub fn Summer.has_days_left(self) -> Bool { @diary.size < days_in_summer }

pub fn Summer.record(edit self, choice: Choice) {
  :turned(card) = @stage else return
  @diary.push(Day { card, choice })
  @stage = :face_down
}

// How things would stand after this choice, for the page to preview.
pub fn Summer.after(take self, choice: Choice) -> Summer {
  @record(choice)
  self
}

// How things stood once a day that has been played was over. The last night counts as a day.
pub fn Summer.as_of(self, day: Int) -> Summer {
  if day == last_night { return self }
  Summer { almanac: @almanac, diary: @diary[..day + 1].list() }
}

pub fn Summer.rain_dealt(self) -> Int { @almanac.packets().sum(packet => packet.sum(rain_on)) }
pub fn Summer.refusals(self) -> Int { @diary.count(is_refusal) }

pub fn Summer.rain_fallen(self) -> Int {
  @diary.sum(rainfall) + if @stage is :over(last_rain) { last_rain } else { 0 }
}

// The rain that must still be face down, which anyone could work out by keeping count.
pub fn Summer.rain_in_deck(self) -> Int {
  in_hand = if @stage is :turned(card) { rain_on(card) } else { 0 }
  @rain_dealt() + @refusals() - @rain_fallen() - in_hand
}

// What a day does to the gardens, as the rules put it. This is kept apart from the code's own sums.
spec fn water_by_the_rules(day: Day) -> Int {
  match (day.choice, day.card) {
    (:umbrella, _) => -1
    (:accept, :sun) => -2
    (:accept, :scorcher) => -3
    (:accept, :rain(units)) => units
  }
}

// Each day that has been played, once and in order, and then the last night if it has come.
spec fn Summer.real_weather(self) -> [Int] {
  days = @diary.map(water_by_the_rules)
  if @stage is :over(last_rain) { days + [last_rain] } else { days }
}

// The water that each day so far, and then the last night, added to the gardens.
fn Summer.water_by_day(self) -> List<Int> {
  claim result == @real_weather()

  var changes = @diary.map(day => day.sky().water())
  if @stage is :over(last_rain) { changes.push(last_rain) }
  changes
}

pub fn Summer.gardens(self) -> List<Garden> {
  claim result.size == @almanac.plantings.size
  claim every i, planting in @almanac.plantings { result[i] == grow(planting, @real_weather()) }

  changes = @water_by_day()
  @almanac.plantings.map(planting => grow(planting, changes))
}

// The crops that wilted or were picked on a day that has been played.
pub fn Summer.gardens_ended_on(self, day: Int) -> List<Garden> {
  require 0 <= day < @diary.size + if @stage is :over(_) { 1 } else { 0 }

  // Each was growing that morning, and is as the day's weather left it. None is left out.
  spec morning = @real_weather()[..day]
  spec evening = @real_weather()[..day + 1]
  claim every garden in result {
    @almanac.plantings.has(garden.planting)
      and grow(garden.planting, morning).health is :growing
      and garden == grow(garden.planting, evening)
      and garden.health is not :growing
  }

  claim every planting in @almanac.plantings {
    if grow(planting, morning).health is :growing
        and grow(planting, evening).health is not :growing {
      result.has(grow(planting, evening))
    }
  }

  changes = @water_by_day()
  @almanac.plantings
    .filter(planting => grow(planting, changes[..day]).health == :growing)
    .map(planting => grow(planting, changes[..day + 1]))
    .filter(garden => garden.health != :growing)
}

pub fn Summer.crops_lost_on(self, day: Int) -> List<Garden> {
  @gardens_ended_on(day).filter(garden => garden.is_wilted())
}

pub data Night { rain: Int, drowned: List<Garden> }

// What the last night will bring, if it's all that's left. Nothing is left to chance by then, since
// all the rain in the deck falls, whatever its order.
pub fn Summer.night_to_come(self) -> Night? {
  if @has_days_left() or @stage is not :face_down { return none }
  rain = @rain_in_deck()
  ended = Summer { ..self, stage: :over(rain) }.gardens_ended_on(last_night)
  Night { rain, drowned: ended.filter(garden => garden.health == :drowned) }
}

// Whether these are just the crops that wilt between one look at the gardens and the next.
pub spec fn are_the_losses(lost: [Garden], before: [Garden], after: [Garden]) -> Bool {
  (every garden in lost { after.has(garden) }) and every i, garden in after {
    lost.has(garden) == (garden.is_wilted() and not before[i].is_wilted())
  }
}

// If a night's rain falls as it was told, the crops that it named are the ones that are lost.
pub proof fn night_names_its_losses(evening: Summer, night: Night, end: Summer) {
  require evening.diary.size == days_in_summer and night.rain >= 0
  require evening.night_to_come() returns _, evening.night_to_come() == night
  require identical(end, Summer { ..evening, stage: :over(night.rain) })
  require evening.gardens() returns _, end.gardens() returns _

  claim are_the_losses(night.drowned, evening.gardens(), end.gardens())

  spec weather = end.real_weather()
  prove weather[..last_night] == evening.real_weather()
  prove weather[..last_night + 1] == weather
  prove weather[last_night] == night.rain
  prove every i, planting in end.almanac.plantings {
    (end.gardens()[i].is_wilted() and not evening.gardens()[i].is_wilted())
      == (evening.gardens()[i].health is :growing and end.gardens()[i].health is :drowned)
  } by {
    rain_only_drowns(planting, weather, last_night)
  }
}

// A duck race needs rain that's let fall, however much. Any other event needs there to be none.
spec fn gets_its_wish(occasion: Occasion, day: Day) -> Bool {
  (occasion is :duck_race) == (day.card is :rain(_) and day.choice is :accept)
}

pub fn outcome_of(occasion: Occasion, day: Day) -> Outcome {
  claim result == if gets_its_wish(occasion, day) { :happy } else { :spoiled }

  // The umbrella always saves an event that has to be dry.
  claim if day.choice is :umbrella and not occasion.needs_rain { result == :happy }

  if (rainfall(day) > 0) == occasion.needs_rain { :happy } else { :spoiled }
}

pub fn Summer.outcome(self, event: Event) -> Outcome {
  // An event is settled by its own day, and not before.
  claim (result is :upcoming) == (event.day >= @diary.size)
  claim if @diary.get(event.day) is some(played) {
    (result is :happy) == gets_its_wish(event.occasion, played)
  }

  day = @diary.get(event.day) else return :upcoming
  outcome_of(event.occasion, day)
}

pub data Tally {
  happy_events: Int,
  spoiled_events: Int,
  picked_crops: Int,
  failed_crops: Int,
  hearts: Int,
  possible_hearts: Int,
}

pub fn Summer.tally(self) -> Tally {
  // Each event whose day has been played is counted once, as happy or as spoiled.
  claim result.happy_events == @almanac.events.count(event => @outcome(event) is :happy)
  claim result.happy_events + result.spoiled_events
    == @almanac.events.count(event => event.day < @diary.size)

  // No crop is counted as failed unless it has wilted.
  claim result.failed_crops == @gardens().count(garden => garden.health is :parched | :drowned)
  claim result.picked_crops == @gardens().count(garden => garden.health is :picked)

  gardens = @gardens()
  happy = @almanac.events.filter(event => @outcome(event) == :happy)
  picked_crops = gardens.count(garden => garden.health == :picked)
  Tally {
    happy_events: happy.size,
    spoiled_events: @almanac.events.count(event => @outcome(event) == :spoiled),
    picked_crops,
    failed_crops: gardens.count(garden => garden.is_wilted()),
    hearts: hearts_for(happy, picked_crops),
    possible_hearts: hearts_for(@almanac.events, gardens.size),
  }
}

fn hearts_for(events: [Event], crops: Int) -> Int {
  events.sum(event => event.occasion.hearts) + crops * hearts_per_crop
}

pub data Storm { day: Int, units: Int }

// The rain that fell on each day so far, and then on the last night.
pub fn Summer.rain_by_day(self) -> List<Int> {
  // It's just the rain that the gardens got.
  claim result.size == @real_weather().size
  claim every day, units in result { max(0, units) == max(0, @real_weather()[day]) }

  var fallen = @diary.map(rainfall)
  if @stage is :over(last_rain) { fallen.push(last_rain) }
  fallen
}

// The heaviest rain so far. In a tie it's the first, which is the one that set the record.
pub fn Summer.greatest_storm(self) -> Storm? {
  claim if result is some(storm) {
    @rain_by_day().get(storm.day) == storm.units and every day, units in @rain_by_day() {
      if day < storm.day { units < storm.units } else { units <= storm.units }
    }
  } else {
    every units in @rain_by_day() { units <= 0 }
  }

  fallen = @rain_by_day()
  units = try fallen.max()
  if units == 0 { return none }
  Storm { day: try fallen.find(units), units }
}

// The day that the player is looking at. One that's been played stays until the next card is
// turned.
pub fn Summer.today(self) -> Int {
  if @stage is :face_down { max(@diary.size - 1, 0) } else { @diary.size }
}

// Today's card and choice, once that choice has been made.
pub fn Summer.played_today(self) -> Day? {
  if @stage is :face_down { @diary.last() } else { none }
}

// On the last night, all the rain that's left counts as one card.
pub fn Summer.card_showing(self) -> Card? {
  match @stage {
    :face_down => @diary.last()?.card
    :turned(card) => card
    :over(last_rain) => if last_rain > 0 { Card.rain(last_rain) } else { none }
  }
}

// The crops that are in the beds today, from left to right.
pub fn Summer.beds(self) -> List<Garden> {
  claim every garden in result { garden == grow(garden.planting, @real_weather()) }
  claim result.map(garden => garden.planting)
    == @almanac.plantings.filter(planting => planting.first_day <= @today() <= planting.last_day)

  @gardens().filter(garden => garden.planting.first_day <= @today() <= garden.planting.last_day)
}
