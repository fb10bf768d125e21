// A game is saved as its moves, and is played again by the rules when it's loaded. So even a save
// that has been tampered with can't make an unsettled cupboard.
//
// A tab has its own copy of the browser's storage, which is out of date while the tab is loading or
// busy. So a save never overwrites another. It goes under a new key, and removes only those that it
// outranks. If that leaves a cupboard with several, every tab picks the same one.
import json
import page
import widgets/toasts
import ./archive { Archive, Save, SavedGame }
import ./deal { DealNumber, deal_count }
import ./older_saves

pub const key_prefix = "saves/"
const aside_suffix = ".unread"

// The games that the browser wouldn't store, which last as long as the page.
var unstored = Map<DealNumber, Save>()

// A key has none if its text is damaged.
var stored = stored_saves(Map())
pub var archive = gather()

pub fn read_again() {
  @stored.clear()
  read_new_keys()
}

fn read_new_keys() {
  @stored = stored_saves(replace(edit @stored, Map()))
  @archive = gather()
}

// If another tab has changed the game since it was `seen`, this returns that tab's game instead.
pub fn save(game: SavedGame, seen: SavedGame?) -> SavedGame {
  read_new_keys()
  now = Clock.now().ms()
  if @archive.keep(game, seen, now) is some(new) {
    for cupboard, waiting in replace(edit @unstored, Map()) {
      if @archive.save_in(cupboard) == waiting {
        store(Save { ..waiting, history: waiting.history + [now] })
      }
    }

    store(new)
  }

  @archive.find(game.deal_number) else panic("one game or the other is in the archive")
}

fn store(new: Save) {
  cupboard = new.game.deal_number
  if Storage.set(:local, "{key_prefix}{cupboard}/{page.uuid()}", json.encode(new)) {
    for key, outranked in @stored {
      if outranked?.game.deal_number == cupboard { _ = Storage.set(:local, key, none) }
    }
  } else {
    // Without a time of its own, it gives way to any change that another tab manages to store.
    @unstored[cupboard] = Save { ..new, history: new.history[..new.history.size - 1] }
  }
}

task warn_while_unstored {
  run while not @unstored.is_empty()
  restart on @unstored

  warning = "Your changes couldn't be saved on this device."
  _ = await toasts.show_with_button(warning, "OK", kind: :error, duration: 0s)
}

fn gather() -> Archive {
  // If a cupboard's save is damaged, the older game that it replaced mustn't come back.
  damaged = damaged_keys()
  older = older_saves.read().filter(save => not damaged.any(key => is_key_for(key, save)))
  Archive(@unstored.values() + @stored.values().filter_map(save => save) + older)
}

// The page writes each key only once, so it's quicker to reuse those that are `known`.
fn stored_saves(take known: Map<Text, Save?>) -> Map<Text, Save?> {
  var saves = Map<Text, Save?>()
  for key in Storage.keys(:local) {
    if key.starts_with(key_prefix) and not key.ends_with(aside_suffix) {
      saves[key] = known.swap_remove(key) else read(key)
    }
  }

  saves
}

fn read(key: Str) -> Save? {
  save = try json.try_decode<Save>(try Storage.get(:local, key))
  if is_key_for(key, save) { save } else { none }
}

fn is_key_for(key: Str, save: Save) -> Bool {
  key.starts_with("{key_prefix}{save.game.deal_number}/")
}

fn damaged_keys() -> List<Text> { @stored.keys().filter(key => @stored.get(key) is some(none)) }

// Damaged text stays where it is. Its copy shows that the page has already reported it.
task put_damage_aside {
  var is_news = false
  for key in older_saves.damaged_keys() + damaged_keys() {
    text = Storage.get(:local, key)
    if Storage.get(:local, key + aside_suffix) == text { continue }
    _ = Storage.set(:local, key + aside_suffix, text)
    is_news = true
  }

  if is_news {
    toasts.show("A saved game couldn't be read.", kind: :warning, duration: 0s)
  }
}

// The game that a tab opens with. Unless it wants a certain cupboard, that's the latest game.
pub fn load(wanted: DealNumber?) -> SavedGame {
  latest = @archive.latest()
  number = wanted else latest?.deal_number else random_deal()
  rival = if latest is some(game) { game.rival } else { :kevin }
  @archive.find(number) else SavedGame { deal_number: number, rival, moves: [] }
}

pub fn random_deal() -> DealNumber { 1 + Random.below(deal_count) }
