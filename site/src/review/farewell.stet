// What to do after the review: play again, or send the same party to a friend.
import browser
import icons { Icon }
import widgets/toasts
import ../new_evening { new_evening }
import ../occasions { address }
import ../rules/occasion { Occasion }

pub view Farewell(occasion: Occasion) {
  live fresh = new_evening(occasion.party)

  <nav aria-label="What next">
    <a class="button primary" href={if occasion.has_rival { @fresh.contest } else { @fresh.alone }}>
      "Play again"
    </a>
    <a class="button" href="?">"All parties"</a>
    <button on.click={await copy_invitation(occasion)}>
      <Icon name={icons.link}/>"Invite a friend"
    </button>
  </nav>
}

fn copy_invitation(occasion: Occasion) {
  (path, _) = Window.address().cut('?')
  link = "{window.origin}{path}{address(occasion)}"
  if await Clipboard.write(link) {
    toasts.show("Link copied. Your friend will meet the same guests.", kind: :success)
  } else {
    toasts.show("This browser wouldn't copy the link: {link}", kind: :error, duration: 0s)
  }
}
