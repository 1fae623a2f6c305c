// The final tally, which takes the place of the card table.
import ../legend { storm_name, storm_story, verdict }
import ../rules/rival { Contest }
import ./card { CardFace }
import ./comparison { Comparison }
import ./invitation { Invitation }
import ./result { Result }

pub view Ending(
  contest: Contest,
  last_rain: Int,
  name: Text,
  link: Text,
  on.rename: Text,
  on.new_summer,
  on.retry,
) {
  var shows_comparison = false
  var shows_invitation = false

  summer = contest.mine
  tally = summer.tally()

  <section class="ending" aria-label="The end of the summer" tabindex="-1" autofocus>
    <header>
      <p class="last-rain">
        if last_rain == 0 {
          "The last night is clear. You left no rain in the deck."
        } else {
          "The umbrella is put away, and the deck gives up its last {last_rain}."
        }
      </p>
      <h2>{verdict(tally.hearts)}</h2>
      <p class="total"><b>"{tally.hearts}"</b> " of {tally.possible_hearts} hearts"</p>
      <p class="result"><Result contest={contest}/></p>
    </header>
    <dl>
      <div><dt>"Happy events"</dt><dd>"{tally.happy_events}"</dd></div>
      <div class="bad"><dt>"Spoiled events"</dt><dd>"{tally.spoiled_events}"</dd></div>
      <div><dt>"Picked crops"</dt><dd>"{tally.picked_crops}"</dd></div>
      <div class="bad"><dt>"Failed crops"</dt><dd>"{tally.failed_crops}"</dd></div>
    </dl>
    if summer.greatest_storm() is some(storm) {
      <article class="legend">
        <div class="keepsake"><CardFace card={:rain(storm.units)}/></div>
        <div>
          <h3>{storm_name(summer, storm)}</h3>
          <p>{storm_story(summer, storm)}</p>
        </div>
      </article>
    }
    <footer>
      <button on.click={@shows_comparison = true}>"Compare summers"</button>
      <button on.click={@shows_invitation = true}>"Challenge a friend"</button>
      <button class="primary" on.click={on.new_summer()}>"Another summer"</button>
      <button on.click={on.retry()}>"Same calendar, reshuffled"</button>
    </footer>
  </section>
  if @shows_comparison {
    <Comparison contest={contest} on.close={@shows_comparison = false}/>
  }
  if @shows_invitation {
    <Invitation
      name={name}
      link={link}
      on.rename={on.rename(value)}
      on.close={@shows_invitation = false}
    />
  }
}
