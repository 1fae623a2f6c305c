// The cards that went into the deck, which is all that the forecast starts from.
import ../rules/almanac { Almanac, Spell, cards_in }
import ./marks { CardChip }

table spell_name(spell: Spell) -> Str {
  :mild       => "A mild start"
  :changeable => "A changeable spell"
  :heatwave   => "A heatwave"
  :thundery   => "A thundery spell"
}

pub view Packets(almanac: Almanac) {
  <section class="panel packets">
    <header>
      <h2>"How the deck was dealt"</h2>
      <p>"Each packet was shuffled by itself, and they were stacked with the first on top."</p>
    </header>
    <ol>
      for spell in almanac.spells key spell.name {
        <li>
          <h3>{spell_name(spell)}</h3>
          <p>
            for i, card in cards_in(spell) key i { <CardChip card={card}/> }
          </p>
        </li>
      }
    </ol>
    <footer>
      "The forecast knows this, the cards you've turned and the choices you've made. It never peeks."
    </footer>
  </section>
}
