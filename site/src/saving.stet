// A game is saved as its moves, and is played again by the rules when it's loaded. So even a save
// that has been tampered with can't make an unsettled cupboard.
//
// A tab has its own copy of the browser's storage, which is out of date while the tab is loading or
// busy. So a save never overwrites another. It goes under a new key, and removes only those that it
// outranks. If that leaves a cupboard with several, every tab picks the same one.
import json
import page
import widgets/toasts
import ./archive { Archive, Save, SavedGame }
import ./deal { DealNumber, deal_count }
import ./older_saves

pub const key_prefix = "saves/"
const aside_suffix = ".unread"

// What one of the keys holds.
type Entry = readable(Save) | damaged

// Each key, as this tab last read it.
var entries = read_entries(Map())

// The saves that the browser wouldn't store, which are undated, and last as long as the page.
var unstored = Map<DealNumber, Save>()

pub var archive = pick_standing_saves()

// This is for when someone else has written, who may have changed any key's text.
pub fn reread_every_key() {
  @entries.clear()
  read_new_keys()
}

// The page writes each key only once, so before a save it's enough to see which have come and gone.
fn read_new_keys() {
  @entries = read_entries(replace(edit @entries, Map()))
  @archive = pick_standing_saves()
}

// An entry for each key that's in storage now. Those that are `known` aren't read again.
fn read_entries(take known: Map<Text, Entry>) -> Map<Text, Entry> {
  var found = Map<Text, Entry>()
  for key in Storage.keys(:local) {
    if key.starts_with(key_prefix) and not key.ends_with(aside_suffix) {
      found[key] = known.swap_remove(key) else read_entry(key)
    }
  }

  found
}

fn read_entry(key: Str) -> Entry {
  text = Storage.get(:local, key) else return :damaged
  save = json.try_decode<Save>(text) else return :damaged
  if is_key_for(key, save) { :readable(save) } else { :damaged }
}

fn is_key_for(key: Str, save: Save) -> Bool {
  key.starts_with("{key_prefix}{save.game.deal_number}/")
}

fn damaged_keys() -> List<Text> { @entries.keys().filter(key => @entries.get(key) == :damaged) }

fn pick_standing_saves() -> Archive {
  // The unstored ones go first, since each may tie with the save that it came from, and has to win.
  var saves = @unstored.values()
  for _, entry in @entries {
    if entry is :readable(save) { saves.push(save) }
  }

  // If a cupboard's save is damaged, the older game that it replaced mustn't come back.
  damaged = damaged_keys()
  saves.append(older_saves.read().filter(save => not damaged.any(key => is_key_for(key, save))))
  Archive(saves)
}

// If another tab has changed the game since it was `seen`, this returns that tab's game instead.
pub fn save(game: SavedGame, seen: SavedGame?) -> SavedGame {
  read_new_keys()
  now = Clock.now().ms()
  if @archive.keep(game, seen, now) is some(new) {
    retry_unstored(now)
    store(new)
  }

  @archive.find(game.deal_number) else panic("one game or the other is in the archive")
}

fn store(new: Save) {
  cupboard = new.game.deal_number
  if Storage.set(:local, "{key_prefix}{cupboard}/{page.uuid()}", json.encode(new)) {
    for key, entry in @entries {
      if entry is :readable(outranked) and outranked.game.deal_number == cupboard {
        _ = Storage.set(:local, key, none)
      }
    }
  } else {
    // No other tab can hear of this change. If it kept its time, it would outrank the changes that
    // they go on to store, and erase them once there was room.
    @unstored[cupboard] = new.undated()
  }
}

// Each that still stands gets a time again, so that it outranks the stored save that it came from.
// That time is now, when other tabs can first hear of it.
fn retry_unstored(now: Int) {
  for cupboard, waiting in replace(edit @unstored, Map()) {
    if @archive.save_in(cupboard) == waiting { store(waiting.dated(now)) }
  }
}

task warn_while_unstored {
  run while not @unstored.is_empty()
  restart on @unstored

  warning = "Your changes couldn't be saved on this device."
  _ = await toasts.show_with_button(warning, "OK", kind: :error, duration: 0s)
}

// Damaged text stays where it is. Its copy shows that the page has already reported it.
task put_damage_aside {
  var is_news = false
  for key in older_saves.damaged_keys() + damaged_keys() {
    text = Storage.get(:local, key)
    if Storage.get(:local, key + aside_suffix) == text { continue }
    _ = Storage.set(:local, key + aside_suffix, text)
    is_news = true
  }

  if is_news {
    toasts.show("A saved game couldn't be read.", kind: :warning, duration: 0s)
  }
}

// The game that a tab opens with. Unless it wants a certain cupboard, that's the latest game.
pub fn load(wanted: DealNumber?) -> SavedGame {
  latest = @archive.latest()
  number = wanted else latest?.deal_number else random_deal()
  rival = if latest is some(game) { game.rival } else { :kevin }
  @archive.find(number) else SavedGame { deal_number: number, rival, moves: [] }
}

pub fn random_deal() -> DealNumber { 1 + Random.below(deal_count) }
