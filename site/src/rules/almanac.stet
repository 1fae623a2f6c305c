// All that's known about a summer before it begins: its calendar, its gardens and its cards.
import random
import ./garden { Crop, Planting }
import ./weather { Card }

pub const days_in_week = 7
pub const days_in_summer = 28

// The rain that's left in the deck falls on the night after the last day.
pub const last_night = days_in_summer

// Each bed has an early crop, which is picked on one of these days, and then a late one.
const early_harvests = [9, 12, 15, 18]
pub const bed_count = early_harvests.size

pub table Occasion | hearts: Int | needs_rain: Bool {
  picnic           | 1           | false
  washday          | 1           | false
  cricket          | 2           | false
  fete             | 2           | false
  duck_race        | 2           | true
  wedding          | 3           | false
}

pub data Event { day: Size, occasion: Occasion }

// The deck is made of one packet of cards for each spell of weather.
pub type Spell = mild | changeable | heatwave | thundery

pub table cards_in(spell: Spell) -> List<Card> {
  :mild       => [:sun, :sun, :sun, :rain(1), :rain(1), :rain(2), :rain(2)]
  :changeable => [:sun, :sun, :sun, :rain(1), :rain(2), :rain(2), :rain(3)]
  :heatwave   => [:sun, :sun, :scorcher, :scorcher, :rain(1), :rain(2), :rain(3)]
  :thundery   => [:sun, :sun, :scorcher, :rain(1), :rain(1), :rain(2), :rain(4)]
}

const weekly_occasions: List<List<Occasion>> = [
  [:picnic, :washday, :cricket, :wedding],
  [:picnic, :fete, :duck_race, :wedding],
  [:picnic, :washday, :cricket, :wedding],
  [:picnic, :cricket, :fete, :duck_race, :wedding],
]

pub data Almanac { spells: List<Spell>, events: List<Event>, plantings: List<Planting> }

pub fn Almanac.new(seed: Int) -> Almanac {
  var rng = random.new(seed)
  var spells = Spell.all.list()

  // Every summer opens with the mild spell, while the player finds their feet.
  rng.shuffle(edit spells[1..])
  events = plan_events(edit rng)
  Almanac { spells, events, plantings: plan_gardens(edit rng) }
}

fn plan_events(edit rng: random.Rng) -> List<Event> {
  var events = List<Event>()
  for week, occasions in weekly_occasions {
    var days = List.filled_by(days_in_week, weekday => week * days_in_week + weekday)
    rng.shuffle(edit days)
    for i, occasion in occasions { events.push(Event { day: days[i], occasion }) }
  }

  events.sorted_by(event => event.day)
}

fn plan_gardens(edit rng: random.Rng) -> List<Planting> {
  var early: List<Crop> = [:lettuces, :strawberries, :peas, :lupins]
  var late: List<Crop> = [:tomatoes, :pumpkins, :sunflowers, :carrots]
  rng.shuffle(edit early)
  rng.shuffle(edit late)

  var plantings = List<Planting>()
  for bed, harvest in early_harvests {
    plantings.push(Planting { crop: early[bed], bed, first_day: 0, last_day: harvest })
    plantings.push(Planting { crop: late[bed], bed, first_day: harvest + 1, last_day: last_night })
  }

  plantings
}

pub fn Almanac.packets(self) -> List<List<Card>> { @spells.map(cards_in) }

pub fn Almanac.occasion_on(self, day: Int) -> Occasion? {
  @events.first_where(event => event.day == day)?.occasion
}
