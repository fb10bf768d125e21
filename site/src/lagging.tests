// A real tab reads and writes its own copy of the browser's storage. Its writes go out at once, but
// it hears of other tabs' only when it isn't loading or busy. A test's tabs have no such delay, so
// each of these is in a browser of its own, and the test says when it hears.
import test_tabs { BrowserTab, open_blank_tab, wait }
import ./playing { introduce, standing, stored_in }

type Texts = Map<Text, Text>

pub type LaggingTabs {
  tabs: List<BrowserTab> = [],
  copies: List<Texts> = [],
  shared: Texts = Map(),
}

pub fn LaggingTabs.new() -> LaggingTabs { LaggingTabs {} }

// The tab has its copy from now, so it's behind if others save before it visits the page.
pub fn LaggingTabs.add(edit self) -> BrowserTab {
  tab = open_blank_tab(browser: "lagging {@tabs.size}")
  @tabs.push(tab)
  @copies.push(Map())
  @hear(tab)
  tab
}

pub fn LaggingTabs.open(edit self, address: Str) -> BrowserTab {
  tab = @add()
  tab.visit(address)
  @send()
  tab
}

// Call this after each tab's steps, so that the writes go out in the order that they were made.
pub fn LaggingTabs.send(edit self) {
  for at, tab in @tabs {
    now = stored_in(tab)
    for key in changed_keys(@copies[at], now) {
      if now.get(key) is some(text) { @shared[key] = text } else { _ = @shared.swap_remove(key) }
    }

    @copies[at] = now
  }

  wait(5ms)
}

pub fn LaggingTabs.hear(edit self, tab: BrowserTab) {
  @send()
  for key in changed_keys(stored_in(tab), @shared) { tab.store(:local, key, @shared.get(key)) }
  @copies[@tabs.find(tab) else panic("that isn't one of these tabs")] = @shared
  wait(200ms)
}

pub fn LaggingTabs.hear_all(edit self) {
  for tab in copy @tabs { @hear(tab) }
}

// Adds these pieces one by one, and sends out each save.
pub fn LaggingTabs.add_pieces(edit self, tab: BrowserTab, names: Str) {
  for name in names.split(' ') {
    introduce(tab, name)
    tab.click("Skip")
    @send()
  }
}

// How each of these tabs stands once it has heard everything and been reloaded.
pub fn LaggingTabs.after_reloading(edit self, tabs: [BrowserTab]) -> List<Text> {
  @hear_all()
  for tab in tabs { tab.reload() }
  tabs.map(tab => standing(tab))
}

// Those that were written come before those that were removed.
fn changed_keys(before: Texts, after: Texts) -> List<Text> {
  after.keys().filter(key => before.get(key) != after.get(key))
    + before.keys().filter(key => not after.has(key))
}
