// Copying a link to a cupboard or a game, and opening a link's game.
import browser
import icons { Icon }
import widgets/toasts
import ./address
import ./conflicts
import ./session

// A test's browser always copies, so this lets a test stand in for one that won't.
pub port Copier {
  write(text: Str) within forever -> copied | refused
}

pub data BrowserCopier {}

pub BrowserCopier is Copier {
  fn write(self, text: Str) -> Copier.write {
    if await Clipboard.write(text) { :copied } else { :refused }
  }
}

pub view GameLinkButton() {
  <button on.click={await copy_link(address.of_game(session.as_saved), "this very game")}>
    <Icon name={icons.link}/>"Copy a link to this game"
  </button>
}

pub fn copy_link(query: Str, what_it_gives: Text) {
  link = "{window.location.origin}{window.location.pathname}{query}"
  if await Copier.write(link) is :copied {
    toasts.show("Copied. Whoever opens it gets {what_it_gives}.")
  } else {
    toasts.show("This browser wouldn't copy it. The link is {link}", duration: 0s)
  }
}

// By now the page has opened the link's cupboard, with whatever game the browser has there.
task open_game_link {
  if not address.has_game_link() { return }
  if address.linked_game() is some(linked) {
    await conflicts.offer(linked)
  } else {
    toasts.show("The link's game couldn't be read.", kind: :warning, duration: 0s)
  }

  // A reload has to find the game as it is by then, and not as the link had it.
  address.set_to(session.deal_number)
}
