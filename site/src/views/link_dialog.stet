// What the page says when a challenge link is opened.
import widgets/dialog
import ../rules/playthrough { Answer }
import ../rules/rival { Rival }
import ./comparison { Comparison }
import ./result { RivalName }

pub view LinkDialog(answer: Answer, on.take_on, on.close) {
  match answer {
    :carry_on => {}
    :offer(rival) => <Offer rival={rival} on.take_on={on.take_on()} on.close={on.close()}/>
    :compare(contest) => <Comparison contest={contest} on.close={on.close()}/>
    :already_seen => <Refusal title="You've already seen this summer's cards" on.close={on.close()}>
      "You gave up on this deal after turning a card, so it can't be started again."
    </Refusal>
    :broken => <Refusal title="That challenge link is broken" on.close={on.close()}>
      "It may have been cut short on its way. Ask your friend to send it again."
    </Refusal>
  }
}

view Offer(rival: Rival, on.take_on, on.close) {
  <dialog.AlertDialog aria-labelledby="offer-title" on.close={on.close()}>
    <h2 id="offer-title">
      <RivalName rival={rival} is_first_word={true}/> " challenges you to their summer"
    </h2>
    <p>
      "You'll have the same calendar and the same deal, and see how they did after your last night."
    </p>
    <footer>
      <button class="primary" autofocus on.click={on.take_on()}>"Take it on"</button>
      <button on.click={on.close()}>"Not now"</button>
    </footer>
  </dialog.AlertDialog>
}

view Refusal(title: Str, children: view(), on.close) {
  <dialog.Dialog aria-labelledby="refusal-title" on.close={on.close()}>
    <h2 id="refusal-title">{title}</h2>
    <p>children()</p>
    <button class="primary" on.click={on.close()}>"Back to the village"</button>
  </dialog.Dialog>
}
