import test_tabs { BrowserTab, css, open_tab, wait }
import ./playing { introduce, open_hindsight, open_lost_game, start_game }

with test_tabs

const copy_button = "Copy a link to this game"
const four_moves = "?deal=7&with=marge&moves=Clyde,Ingrid,Stew,Edna"
const ten_moves = "{four_moves},Lottie,Jarvis,Norma,Rita,Hugo,Midge"

// Presses the button, and returns what follows the site's address.
fn copied_query(tab: BrowserTab) -> Text {
  tab.click(copy_button)
  link = tab.copied() else panic("nothing was copied")
  expect link.starts_with("http")
  link.cut_last('/').1 else panic("that isn't an address")
}

test "a link is on offer once a piece has been added, and names both households' pieces" {
  tab = open_tab("/")
  start_game(tab, "Aunt Marge", "7")
  expect not tab.is_visible(copy_button)
  introduce(tab, "Clyde")
  expect copied_query(tab) == "?deal=7&with=marge&moves=Clyde"
  expect tab.is_visible("Copied. Whoever opens it gets this very game.")
  wait(2m)
  introduce(tab, "Stew")
  wait(2m)
  tab.click("Lottie")  // She's only being considered.
  expect copied_query(tab) == four_moves
  for _ in 0..2 { tab.click("Undo") }
  expect not tab.is_visible(copy_button)
}

test "a rerun or a dream doesn't change the link" {
  set_time_limit(120s)
  tab = open_lost_game()
  expect copied_query(tab) == ten_moves
  open_hindsight(tab)
  tab.click(each("Rewatch episode 2", "What if? Episode 7"))
  expect tab.is_visible("Skip") and copied_query(tab) == ten_moves
}

data Refusing {}

Refusing is Copier {
  fn write(self, _text: Str) -> Copier.write { :refused }
}

test "a link that can't be copied stays in view, even on a phone" with Copier = Refusing {} {
  tab = open_lost_game()
  tab.resize(320, 700)
  tab.click(copy_button)
  wait(1m)
  expect tab.has_text(css(".toast"), "This browser wouldn't copy it. The link is http")
  expect tab.has_text(css(".toast"), "/{ten_moves}")
  box = tab.bounding_box(css(".toast"))
  expect 0.0 <= box.x and box.x + box.width <= 320.0
  expect not tab.overflows_horizontally(css("html, .toast"))
}
