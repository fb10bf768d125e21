// Steps that the page tests share. Their answers are worked out by hand from cupboard no. 1:
//
//   Yours    Rita    large round red lid          shape, color   with Boris
//            Boris   small square red tub         color, shape
//            Gus     large triangular red lid     size, color    with Lottie
//            Lottie  large square yellow tub      size, shape
//   Theirs   Clyde   small round yellow lid       size, color    with Fern
//            Fern    small triangular yellow tub  shape, color
//            Topher  small round blue lid         shape, size    with Stew
//            Stew    medium triangular blue tub   color, size
//   Drawer   Ada     small square yellow lid      shape, size
//            Khalid  large square red lid         shape, size
//            Jarvis  large round yellow tub       size, color    and nine more
import json
import test_tabs { BrowserTab, css, open_blank_tab, open_tab, wait }
import ./archive { Save, SavedGame }
import ./samples { game_json, lost_game }

pub const catching_up = "This game went on in another tab. Here's how it stands now."
pub const damage_notice = "A saved game couldn't be read."
pub const copy_button = "Copy a link to this game"
pub const replace_question = "Replace your game in cupboard 7?"

// A link to a game with a friend, which only needs its moves.
pub const with_a_friend = "/?deal=12&with=friend&moves="

pub fn open_first_cupboard() -> BrowserTab { open_tab("/?deal=1") }

pub fn introduce(tab: BrowserTab, name: Str) {
  tab.click(name)
  tab.click("Introduce {name}")
}

pub fn scores(tab: BrowserTab) -> List<Text> { tab.texts(css(".score")) }

pub fn heading(tab: BrowserTab) -> Text { tab.texts(css(".prompt small")).join("") }

pub fn status(tab: BrowserTab) -> Text { tab.texts(css(".prompt p")).join("") }

pub fn drawer(tab: BrowserTab) -> List<Text> { tab.texts(css(".spare")) }

pub fn notices(tab: BrowserTab) -> List<Text> { tab.texts(css(".toast")) }

// Such as "Episode 3 of 10 ♥18 ♥17".
pub fn standing(tab: BrowserTab) -> Text { "{heading(tab)} {scores(tab).join(" ")}" }

pub fn standing_at(tab: BrowserTab, address: Str) -> Text {
  tab.visit(address)
  standing(tab)
}

pub fn households(tab: BrowserTab) -> List<Text> { tab.texts(css(".household b")) }

// The moves that have aired, from the first to the latest.
pub fn recap(tab: BrowserTab) -> List<Text> { tab.texts(css(".recap b")).reversed() }

// Who is playing, and the moves so far.
pub fn game_in(tab: BrowserTab) -> List<Text> { households(tab) + recap(tab) }

pub fn start_game(tab: BrowserTab, opponent: Str, cupboard: Str) {
  tab.click("New game")
  tab.click(opponent)
  tab.type("Cupboard number", cupboard)
  tab.click("Open the cupboard")
}

// Copies a link to the game, and returns what follows the site's address.
pub fn copied_query(tab: BrowserTab) -> Text {
  tab.click(copy_button)
  link = tab.copied() else panic("nothing was copied")
  expect link.starts_with("http")
  link.cut_last('/').1 else panic("that isn't an address")
}

pub fn stored_in(tab: BrowserTab) -> Map<Text, Text> {
  Map.of(tab.stored_keys(:local), key => (key, tab.stored(:local, key) else panic("it's listed")))
}

// The games that the page has saved, leaving out any from its earlier versions.
pub fn saved_games(tab: BrowserTab) -> List<SavedGame> {
  stored_in(tab).values().filter_map(text => json.try_decode<Save>(text)?.game)
}

// A blank tab, whose browser has this text in its storage.
pub fn browser_with(key: Str, text: Str, browser: Str = "tab") -> BrowserTab {
  tab = open_blank_tab(browser: browser)
  tab.store(:local, key, text)
  tab
}

// Opens a game from a save in today's format. `rival` is as a save has it, such as "marge", or is
// empty.
pub fn open_saved(number: Int, rival: Str, names: Str, browser: Str = "tab") -> BrowserTab {
  save = `{"game":` + game_json(number, rival, names) + `,"history":[1000],"order":1000}`
  tab = browser_with("saves/{number}/a", save, browser: browser)
  tab.visit("/?deal={number}")
  tab
}

pub fn open_lost_game() -> BrowserTab { open_saved(7, "marge", lost_game.join(" ")) }

// Player 2 wins, by 41 hearts to 30.
pub fn open_friends_game() -> BrowserTab {
  open_saved(12, "", "Ada Midge Rita Stew Norma Boris Otis Tubitha Lottie Hugo")
}

pub fn open_hindsight(tab: BrowserTab) {
  tab.click("Hindsight")
  wait(1s)
}

pub fn morals(tab: BrowserTab) -> List<Text> { tab.texts(css(".morals p")) }

// Hindsight's rows, each with its episode, the piece played, and the best piece or the praise.
pub fn rows(tab: BrowserTab) -> List<Text> {
  tab.texts(css(".choices td :is(.tag, p)")).chunks(3).map(row => row.join(" | "))
}
