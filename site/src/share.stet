// Sends the body that the host has made to a friend, as a ceremony.
import browser
import icons { Icon }
import widgets/toasts
import ./link
import ./stage
import ./whims

pub view Share() {
  live is_worth_sharing = whims.makes_a_wish(stage.visit.moves)

  <p class="about">
    if @is_worth_sharing {
      "Could a friend work out how you did it? Send them this shape as a ceremony."
    } else {
      "Change the guest, or give it a relative, and you can challenge a friend to match it."
    }
  </p>
  <button disabled={not @is_worth_sharing} on.click={copy_link()}>
    <Icon name={icons.link}/>
    "Copy a challenge link"
  </button>
}

action copy_link() {
  skip if running

  address =
    "{window.location.origin}{window.location.pathname}?wish={link.encode(stage.visit.moves)}"
  if await Clipboard.write(address) {
    toasts.show("The link is copied.", kind: :success)
  } else {
    toasts.show("This browser wouldn't copy it. Here it is: {address}", duration: 0s)
  }
}
