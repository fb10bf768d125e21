// What happens when two games want one cupboard. If the other is another tab's, this tab catches up
// with it. If it's a link's, the page may have to ask.
import storage
import widgets/dialog
import widgets/toasts
import ./address
import ./archive { SavedGame }
import ./saving
import ./session

// A tab that takes longer than this to hear of another's change has stalled.
const longest_delay = 1s

// The saved game, as this tab last read or wrote it.
pub var last_seen = saving.load(address.cupboard())
var loaded_at: Moment? = none

// The game that has lost its place since this tab last saved, because another tab had got in first.
var overruled: SavedGame? = none

// The game that's showing, if a link opened it without asking and it hasn't changed since.
var unasked_link: SavedGame? = none

// Saves the game that's showing. If another tab has changed the game since it was `seen`, this one
// catches up instead.
pub fn save_or_catch_up(seen: SavedGame?) {
  @overruled = none
  @unasked_link = none
  catch_up_with(saving.save(session.as_saved, seen))
}

fn catch_up_with(standing: SavedGame) {
  if standing != session.as_saved {
    session.open(standing)
    toasts.show("This game went on in another tab. Here's how it stands now.")
  }

  @last_seen = standing
}

live other_tabs = storage.watch(saving.key_prefix, on.outside_change: hear_other_tabs())

// A tab catches up unasked if its game was overruled, or if it was loading or stalled. Otherwise it
// waits for its next change, so that its rival doesn't take the turns in another tab's game.
fn hear_other_tabs() {
  known = saving.archive.save_in(session.deal_number)
  saving.reread_every_key()
  standing = saving.archive.save_in(session.deal_number) else return
  if standing == known { return }
  if known is some(lost) and not standing.follows(lost) {
    if standing.game != lost.game { @overruled = lost.game }
    catch_up_soon()
  } else if standing.first_change_since(known) is some(changed_at) and was_missed(changed_at) {
    catch_up_soon()
  }
}

// Whether a change that this tab has only just heard of was made while it was loading or stalled.
fn was_missed(changed_at: Int) -> Bool {
  listening_since = max(@loaded_at else Clock.now(), Clock.now() - longest_delay)
  changed_at < listening_since.ms()
}

task note_when_loaded {
  await next_draw()
  @loaded_at = Clock.now()
}

// A tab that wakes hears of the changes that it missed one by one, so this waits for the last.
action catch_up_soon() {
  restart if running

  await sleep(100ms)
  standing = saving.archive.find(session.deal_number) else return
  if standing == @last_seen { return }
  catch_up_with(standing)
  if @unasked_link.take() is some(linked) and linked == @overruled { offer_again(linked) }
}

// A link's game opens at once if it has all the moves of the one that's showing. Otherwise it asks.
pub fn offer(linked: SavedGame) {
  // If taking it up makes this tab catch up instead, it's compared with the game that stands.
  while linked.goes_on_from(session.as_saved) {
    session.take_up(linked)
    if session.as_saved == linked {
      @unasked_link = linked
      return
    }
  }

  if await agrees_to_replace(session.as_saved) { session.take_up(linked) }
}

// The link was compared with a game that was out of date, since its tab was loading as you moved in
// another. So it may have to ask after all.
action offer_again(linked: SavedGame) {
  skip if running

  await sleep(0ms)  // This lets the rest of the page notice that the game has changed.
  await offer(linked)
}

fn agrees_to_replace(yours: SavedGame) -> Bool {
  await dialog.confirm(
    "Replace your game in cupboard {yours.deal_number}?",
    detail: "You have a game here with {yours.opponent()}, and the link's isn't the same. This browser keeps one game for each cupboard.",
    accept: "Open the link's game",
    decline: "Keep my game",
    is_destructive: true,
  )
}
