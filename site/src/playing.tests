// Steps that the page tests share. Their answers are worked out by hand from cupboard no. 1:
//
//   Yours    Rita    large round red lid          shape, color   with Boris
//            Boris   small square red tub         color, shape
//            Gus     large triangular red lid     size, color    with Lottie
//            Lottie  large square yellow tub      size, shape
//   Theirs   Clyde   small round yellow lid       size, color    with Fern
//            Fern    small triangular yellow tub  shape, color
//            Topher  small round blue lid         shape, size    with Stew
//            Stew    medium triangular blue tub   color, size
//   Drawer   Ada     small square yellow lid      shape, size
//            Khalid  large square red lid         shape, size
//            Jarvis  large round yellow tub       size, color    and nine more
import test_tabs { BrowserTab, css, open_tab }

pub fn open_first_cupboard() -> BrowserTab { open_tab("/?deal=1") }

pub fn introduce(tab: BrowserTab, name: Str) {
  tab.click(name)
  tab.click("Introduce {name}")
}

pub fn scores(tab: BrowserTab) -> List<Text> { tab.texts(css(".score")) }

pub fn status(tab: BrowserTab) -> Text { tab.texts(css(".prompt p")).join("") }

pub fn drawer(tab: BrowserTab) -> List<Text> { tab.texts(css(".spare")) }

pub fn start_game(tab: BrowserTab, opponent: Str, cupboard: Str) {
  tab.click("New game")
  tab.click(opponent)
  tab.type("Cupboard number", cupboard)
  tab.click("Open the cupboard")
}
