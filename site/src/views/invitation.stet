// Asks for the player's name, and gives them a link to send.
import widgets/dialog
import ../rules/challenge { longest_name, tidy_name }

pub view Invitation(name: Text, link: Text, on.rename: Text, on.close) {
  // The link that the button was last pressed for, and whether the browser copied it.
  var copied: (Text, Bool)? = none

  fn copy_link() { @copied = (link, await Clipboard.write(link)) }

  fn close() {
    on.rename(tidy_name(name))
    on.close()
  }

  <dialog.Dialog aria-label="Challenge a friend" on.close={close()}>
    <h2>"Challenge a friend"</h2>
    <p>"They'll play this same deal against you, and won't see your score until the end."</p>
    <form on.submit={await copy_link()}>
      <label>
        "Your name"
        <input
          autofocus
          aria-label="Your name"
          aria-describedby="name-hint"
          autocomplete="nickname"
          value={name}
          on.input={on.rename(value)}
          on.change={on.rename(tidy_name(value))}
        />
        <small id="name-hint">
          "Up to {longest_name} characters. If it's blank, you're “A friend”."
        </small>
      </label>
      <label>"Link" <input readonly value={link}/></label>
      <p role="status">
        if @copied is some((text, is_copied)) and text == link {
          if is_copied {
            "Copied."
          } else {
            "This browser wouldn't copy it. Select the link, and copy it yourself."
          }
        }
      </p>
      <footer>
        <button class="primary">"Copy link"</button>
        <button type="button" on.click={close()}>"Back to the village"</button>
      </footer>
    </form>
  </dialog.Dialog>
}
