// Accounts for every unit of the summer's rain.
import ../rules/summer { Summer }

pub view Ledger(summer: Summer) {
  total = summer.rain_dealt() + summer.refusals()
  (fallen, in_deck) = (summer.rain_fallen(), summer.rain_in_deck())
  face_up = total - fallen - in_deck

  <section class="panel ledger">
    <header>
      <h2>"Rain ledger"</h2>
      <p>"Every drop falls in the end."</p>
    </header>
    <p class="sum">
      <b>"{summer.rain_dealt()}"</b> " dealt + " <b class="added">"{summer.refusals()}"</b>
      " from refusals = " <b>"{total}"</b> " units"
    </p>
    <div class="drops" aria-hidden="true">
      for unit in 0..total {
        <svg
          viewBox="0 0 12 16"
          class={
            if unit < fallen {
              "fallen"
            } else if unit < fallen + face_up {
              "showing"
            } else {
              "waiting"
            }
          }
        >
          <path d="M6 1l4 7a4.7 4.7 0 1 1-8 0Z"/>
        </svg>
      }
    </div>
    <ul>
      <li class="fallen">"{fallen} fallen"</li>
      if face_up > 0 { <li class="showing">"{face_up} on this card"</li> }
      <li class="waiting">"{in_deck} in the deck"</li>
    </ul>
  </section>
}
