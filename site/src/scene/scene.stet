// The picture of the village. Its parts are drawn from back to front, on a 900 by 430 canvas.
import ../rules/almanac { Event }
import ../rules/summer { Summer }
import ../rules/weather { rain_on }
import ../words { storm_units }
import ./beds { Bed }
import ./green { Gathering, Keeper }
import ./sky { ClearSky, Clouds, Flood, Lightning, Rain }
import ./umbrella { Umbrella }
import ./village { Village }

type Mood = fine | hot | gray | stormy | night

fn mood_of(summer: Summer) -> Mood {
  if summer.stage is :over(_) { return :night }
  match summer.card_showing() else :sun {
    :sun => :fine
    :scorcher => :hot
    :rain(units) => if units >= storm_units { :stormy } else { :gray }
  }
}

table describe(mood: Mood, is_covered: Bool, is_raining: Bool) -> Str {
  _                | true | _    => "The village under a giant red umbrella"
  _                | _    | true => "Rain falling on the village"
  :gray or :stormy | _    | _    => "Clouds gathering over the village"
  :fine or :hot    | _    | _    => "The village in the sun"
  :night           | _    | _    => "The village under the stars"
}

pub view Scene(summer: Summer) {
  mood = mood_of(summer)
  overhead = rain_on(summer.card_showing() else :sun)
  falling = summer.rain_by_day().get(summer.today()) else 0
  is_covered = summer.played_today()?.choice == :umbrella

  <svg
    class="scene mood-{mood.name}"
    class.covered={is_covered}
    viewBox="0 0 900 430"
    preserveAspectRatio="xMidYMax meet"
    role="img"
    aria-label={describe(mood, is_covered, falling > 0)}
  >
    <linearGradient id="sky" x2="0" y2="1">
      <stop class="zenith" offset="0"/>
      <stop class="horizon" offset="1"/>
    </linearGradient>
    <rect width="900" height="280" fill="url(#sky)"/>
    if is_covered and overhead > 0 { <Rain units={overhead} is_stopped={true}/> }
    <Village/>
    if summer.almanac.occasion_on(summer.today()) is some(occasion) {
      <Gathering
        occasion={occasion}
        outcome={summer.outcome(Event { day: summer.today(), occasion })}
      />
    }
    <Keeper/>
    for garden in summer.beds() key garden.planting.crop.name {
      <Bed garden={garden} today={summer.today()}/>
    }
    if falling >= storm_units { <Flood units={falling}/> }
    <rect class="gloom" y="-430" width="900" height="860"/>
    <ClearSky is_night={mood == :night} is_hot={mood == :hot} is_hidden={overhead > 0}/>
    if overhead >= storm_units and not is_covered { <Lightning/> }
    if falling > 0 { <Rain units={falling} is_stopped={false}/> }
    <Clouds units={overhead}/>
    <Umbrella is_open={is_covered}/>
  </svg>
}
