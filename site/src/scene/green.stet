// What the villagers are doing on the green today.
import ../rules/almanac { Occasion }
import ../rules/summer { Outcome }

const skins: List<Literal> = ["#f6d2b4", "#b57a52", "#e3ae84", "#8a5a3c"]

pub view Gathering(occasion: Occasion, outcome: Outcome) {
  x = if occasion == :duck_race { 690 } else { 250 }

  <g
    class="gathering at-{occasion.name} is-{outcome.name}"
    transform="translate({x} 349) scale(1.15)"
  >
    match occasion {
      :picnic => <Picnic/>
      :washday => <Washday/>
      :cricket => <Cricket/>
      :fete => <Fete/>
      :duck_race => <DuckRace/>
      :wedding => <Wedding/>
    }
    if outcome == :happy {
      for i in 0..occasion.hearts {
        <path
          class="heart"
          style.animation-delay="{i * 150}ms"
          d="M{i * 26 - (occasion.hearts - 1) * 13}-74l-10-11a6.3 6.3 0 0 1 10-7 6.3 6.3 0 0 1 10 7Z"
        />
      }
    }
  </g>
}

// The player, in a yellow raincoat and hat, with one hand on the umbrella.
pub view Keeper() {
  <g transform="translate(428 356) scale(1.25)">
    <path stroke="#f2b01e" stroke-width="4" stroke-linecap="round" d="M2-22l15-2"/>
    <Villager x={0} clothes="#f7c345"/>
    <path fill="#f2b01e" d="M-10-33q3-3 4-7 6-5 12 0 1 4 4 7-10-4-20 0Z"/>
  </g>
}

view Villager(x: Int, clothes: Literal) {
  <g transform="translate({x} 0)">
    <g class="villager" style.animation-delay="{x.abs() * 7 % 400}ms">
      <path stroke="#3c3a48" stroke-width="3" stroke-linecap="round" d="M-3-9v8M3-9v8"/>
      <path fill={clothes} d="M-8-7q0-19 8-19T8-7Z"/>
      <circle fill="#4a3428" cy="-33" r="6.5"/>
      <circle fill={skins[x.floor_mod(skins.size)]} cy="-30.5" r="5.5"/>
      <path class="features" d="M-2-32v.5M2-32v.5"/>
      <path class="features mouth" d="M-2-28.5q2 2 4 0"/>
    </g>
  </g>
}

view Picnic() {
  <path fill="#fffbf0" d="M-52-12H52L66 8H-66Z"/>
  <path
    stroke="#d9534a"
    stroke-width="4"
    opacity="0.6"
    d="M-55-7H55M-62 2H62M-36-12l-9 20M-12-12l-3 20M12-12l3 20M36-12l9 20"
  />
  <path fill="none" stroke="#9a6c32" stroke-width="2" d="M-6-13a9 11 0 0 1 18 0"/>
  <path fill="#c9954c" d="M-10-14h26L13 0H-7Z"/>
  <Villager x={-46} clothes="#3f8f8a"/>
  <Villager x={-27} clothes="#e98a4b"/>
  <Villager x={36} clothes="#8458c4"/>
}

view Washday() {
  <path fill="none" stroke="#74543a" stroke-width="3" d="M-66 0v-50M66 0v-50"/>
  <path stroke="#3c3a48" d="M-66-46H66"/>
  <path class="laundry" fill="white" d="M-56-46h38v32h-38Z"/>
  <path class="laundry" fill="#4f93cf" d="M-6-46h22l7 9-5 3-3-3v16H-5v-16l-3 3-5-3Z"/>
  <path class="laundry" fill="#d9534a" d="M31-46h6v18H26v-5h5ZM47-46h6v18H42v-5h5Z"/>
  <Villager x={-83} clothes="#e07ab8"/>
}

view Cricket() {
  <path fill="#dcd9a0" d="M-74-7H74L82 6H-82Z"/>
  <path
    stroke="#9a6c32"
    stroke-width="1.8"
    d="M-68 0v-17M-64 0v-17M-60 0v-17M-69-17h10M68 0v-17M64 0v-17M60 0v-17M59-17h10"
  />
  <Villager x={-46} clothes="white"/>
  <path stroke="#b9813c" stroke-width="4.5" stroke-linecap="round" d="M-39-17l9 15"/>
  <circle fill="#c23b34" cx="4" cy="-20" r="3"/>
  <Villager x={45} clothes="white"/>
  <Villager x={-88} clothes="white"/>
  <Villager x={103} clothes="white"/>
}

view Fete() {
  <path fill="none" stroke="#74543a" stroke-width="1.5" d="M-100 0v-56H100V0"/>
  for flag in 0..14 {
    <path fill="hsl({flag * 77} 75% 60%)" d="M{flag * 14 - 97}-56h12l-6 11Z"/>
  }
  <path fill="#fffbf0" d="M-40 0v-36h80V0Z"/>
  <path stroke="#3f8f8a" stroke-width="8" d="M-36 0v-36M-20 0v-36M20 0v-36M36 0v-36"/>
  <path fill="#3f8f8a" d="M-46-34 0-68 46-34Z"/>
  <path fill="#fffbf0" d="M-15-34 0-68 15-34Z"/>
  <path fill="#35485c" d="M-13 0 0-31 13 0Z"/>
  <Villager x={-81} clothes="#e98a4b"/>
  <Villager x={-60} clothes="#4f93cf"/>
  <Villager x={58} clothes="#d9534a"/>
  <Villager x={81} clothes="#8458c4"/>
}

view DuckRace() {
  <Villager x={-84} clothes="#d9534a"/>
  <Villager x={-65} clothes="#3f8f8a"/>
  <Villager x={-46} clothes="#4f93cf"/>
  <path fill="#d9534a" stroke="#74543a" d="M136-14v-40l18 7-18 7"/>
  <g class="ducks">
    for (x, y) in [(22, -20), (-12, -16), (8, -9)] key x {
      <g transform="translate({x} {y})">
        <path fill="#f58220" d="M8-13l7 2-7 2Z"/>
        <path fill="#ffdc3c" d="M-10-8q5 3 11 1a5 5 0 1 1 6 0q4 9-7 9T-10-8"/>
        <circle cx="5" cy="-12" r="0.9"/>
      </g>
    }
  </g>
}

view Wedding() {
  <path fill="none" stroke="#37803f" stroke-width="6" d="M-30 0v-34a30 30 0 0 1 60 0V0"/>
  <path class="roses" d="M-30 0v-34a30 30 0 0 1 60 0V0"/>
  <path fill="white" d="M-10-41q-11 4-15 41H2q-2-36-12-41"/>
  <Villager x={-10} clothes="white"/>
  <Villager x={9} clothes="#2b3550"/>
  <circle fill="#ec7fa9" cx="-3" cy="-16" r="3.5"/>
  <Villager x={-72} clothes="#8458c4"/>
  <Villager x={-53} clothes="#e98a4b"/>
  <Villager x={52} clothes="#3f8f8a"/>
  <Villager x={73} clothes="#e07ab8"/>
}
