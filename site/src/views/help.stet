// The rules and the keys.
import widgets/dialog
import widgets/shortcuts { Command }
import ../rules/almanac { days_in_summer }
import ../rules/deck { deepest }
import ../rules/garden { hearts_per_crop }
import ../rules/playthrough { Move }
import ../rules/verger { cost_of_a_crop }
import ../rules/weather { Sky }
import ../words { storm_units }
import ./marks { CardChip }

pub const commands: List<Command<Move>> = [
  Command { id: Move.turn, label: "Turn a card", keys: "t" },
  Command { id: Move.accept, label: "Accept it", keys: "a" },
  Command { id: Move.umbrella, label: "Put the umbrella up", keys: "u" },
]

pub view Help(on.close) {
  <dialog.Dialog class="help" aria-label="How to play" on.close={on.close()}>
    <h2 tabindex="-1" autofocus>"How to play"</h2>
    <p>
      "Win as many hearts as you can in {days_in_summer} days. Each day, turn a weather card, and either accept it or put the umbrella up."
    </p>
    <h3>"Refused rain comes back"</h3>
    <p>
      "It grows by one, goes back under 1 to {deepest} cards, and merges with any rain that it lands beside. You don't see where. "
      "So the count under the deck gives a range while you can't tell how much has merged. "
      "Once the deck has run out, the remaining days are sunny."
    </p>
    <p class="example">
      "Refuse" <CardChip card={:rain(2)}/> "and it's" <CardChip card={:rain(3)}/> "which beside"
      <CardChip card={:rain(4)}/> "makes" <CardChip card={:rain(7)}/>
    </p>
    <p>
      "From {storm_units} units up, it's a storm. Whatever is left in the deck at the end falls on the last night, when the umbrella has been put away."
    </p>
    <h3>"Gardens have limits"</h3>
    <p>
      "Rain adds its units to every garden. Sunshine takes {-Sky.sun.water()}, and a scorcher {-Sky.scorcher.water()}. "
      "Any day under the umbrella takes just {-Sky.shade.water()}, so it's a parasol too. "
      "A crop wilts when it reaches a limit on its label, and earns {hearts_per_crop} hearts if it lives to be picked."
    </p>
    <h3>"Events have wishes"</h3>
    <p>"Duck races need rain. Everything else needs a dry day, and the umbrella will do."</p>
    <h3>"You have a rival"</h3>
    <p>
      "Your rival plays the same deal, with a deck and gardens of their own. You have the same calendar and shuffled packets, and your first refused showers go equally deep, then your second, and so on. "
      "You learn who won after the last night, and “Compare summers” then shows you both, day by day."
    </p>
    <p>
      "Unless it's a friend, it's the Verger. He takes the choice that's worth more that day: the event's hearts, less {cost_of_a_crop} for each crop that wilts. "
      "On the last day he counts that night too, and on a tie he accepts."
    </p>
    <h3>"Challenging a friend"</h3>
    <p>
      "At the end, “Challenge a friend” gives you a link to send. Whoever opens it can play your deal against you. "
      "If they send their own link back, open it in this browser to compare your summers. "
      "Once you've turned a card of a deal, no link lets you start it again."
    </p>
    <h3>"Keys"</h3>
    <shortcuts.Sheet commands={commands}/>
    <button class="primary" on.click={on.close()}>"Back to the village"</button>
  </dialog.Dialog>
}
