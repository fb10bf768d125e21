// Copying a link to a cupboard or a game.
import browser
import icons { Icon }
import widgets/toasts
import ./link { link_to }
import ./session

// A test's browser always copies, so this lets a test stand in for one that won't.
pub port Copier {
  write(text: Str) within forever -> copied | refused
}

pub data BrowserCopier {}

pub BrowserCopier is Copier {
  fn write(self, text: Str) -> Copier.write {
    if await Clipboard.write(text) { :copied } else { :refused }
  }
}

pub view GameLinkButton() {
  <button on.click={await copy_link(link_to(session.as_saved).query(), "this very game")}>
    <Icon name={icons.link}/>"Copy a link to this game"
  </button>
}

pub fn copy_link(query: Text, what_it_gives: Text) {
  link = "{window.location.origin}{window.location.pathname}{query}"
  if await Copier.write(link) is :copied {
    toasts.show("Copied. Whoever opens it gets {what_it_gives}.")
  } else {
    toasts.show("This browser wouldn't copy it. The link is {link}", duration: 0s)
  }
}
