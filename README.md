# The Lids Are Leaving

This is a game for a web page, and a dish soap opera in ten episodes. You and a rival take turns adding a lid or a tub to a cupboard where nothing quite fits. Each newcomer sets off a chain of proposals and breakups, which plays out with speech bubbles and small suitcases.

## Running it

    stet run --watch    # serves it at http://127.0.0.1:8080
    stet test --scripts # some of the tests need Chromium, and the scripts Python too
    stet prove
    stet release        # writes the site to site/dist

It needs Node 22.15 or later. Stet's pages are experimental, and this one has only been tried in Chromium.

While it's being served, open this link:

    http://127.0.0.1:8080/?deal=7&with=marge&moves=Clyde,Ingrid,Stew,Edna

You're at episode 5 against Aunt Marge, with 25 hearts each. Pick Lottie from the drawer, and press **Introduce Lottie**. Aunt Marge answers with Jarvis, and once that has played out, you lead by 35 hearts to 29.

## The rules

- Two households take turns adding a piece from the drawer, five times each.
- Every piece ranks those of the other kind by hearts. It gives 4, 2 and 1 for sharing its size, shape and color, in its own order of priority. A tie goes to the nearer size, and then to the earlier name. Two pieces with nothing in common never pair.
- A single lid proposes down its list, and a tub trades up whenever it can.
- A new tub takes the best of the lids that would rather have it, and so does any tub that's left free. The other lids don't propose afresh.
- A paired piece scores the hearts that it has for its partner, and a single one scores nothing. The household with more hearts at the end wins, and level scores are a draw.

## What always holds

The brief, SPEC.md, sets three rules, and all three are proved.

1. **After every turn, no lid and tub both prefer each other to what they have.**
2. **Each piece has one partner at most.**
3. **A rival judges a newcomer only after its whole chain has settled.**

The page makes these promises too. "What's proved" and "What's only tested", below, say how each is checked.

- Following Hindsight's best pieces gives exactly the margin that's named, or at least that against a friend. No other play is sure of more.
- Every dreamed turn obeys the same rules as a real one.
- Reading Hindsight or watching a dream never changes a saved game.
- A copied link gives exactly the game that was copied, with the same opponent, couples, scores and recap.
- New game never costs you a saved move without a warning, and a link never does unless you agree.
- Playing in one cupboard, or damage to its save alone, never costs you your game in another.
- Every game that an earlier version saved still opens as it stood.

## Playing

Pick any piece to read its ranking. While **Spoilers** is on, arrows show a newcomer's whole chain before you introduce it. The browser remembers Spoilers and **Fast**, but **Sound** always starts off. **Rules** lists the keys. One press of Ctrl+Z or Cmd+Z is one Undo, however long it's held.

**New game** offers a friend on the same screen, or one of three rivals. Kevin only tries to lower your score. Aunt Marge plays for the lead and looks two turns ahead, and the Landlady looks four. A rival goes by the score first, and only in a tie picks the move that breaks up more of the couples that you have now. The dialog also lists your unfinished games, and warns before it replaces any game that has a move, finished or not.

### Hindsight

The closing credits offer **Hindsight**. It has a row for each episode that a person chose, with the piece played, the best piece, and the margin of each. It closes when the game changes or the page reloads.

- A piece's **margin** is the chooser's final hearts minus the other household's, if they add it and then play as well as possible. A rival answers just as it really would, and a friend is taken to play perfectly.
- The **best piece** has the highest margin. If the piece played ties for that, the row just praises it. Any other tie goes to the earlier name.
- Whoever didn't win is told their **last chance**, which is the last episode in which they had a piece with a winning margin. Failing that, a loser is told the last with a drawing one. A winner is told how many of their choices were best.
- **What if?** plays the ending that follows the best piece, as a dream. People add their best pieces, and a rival answers as itself. **Wake up** returns to the real ending.
- **Play from here** asks first, and then takes the real game back to just before that choice, as enough presses of Undo would.

In a dream, Skip goes on to the next episode, and a pause lasts until Resume or Skip. The recap stays the real one. Undo, Rewatch and starting another game all end the dream, and act on the real game.

A worker finds the answer, so the page goes on responding. If no worker can start, as when the page is offline, the page does the work itself and stalls meanwhile. Cupboard 5313 has the most arrangements of couples, and took under a second on a desktop, or four seconds with the processor slowed six times.

### Links

Once a piece has been added, **Copy a link to this game** gives an address like the one above. It's for the real game, even during a dream, and if the browser won't copy it, the page shows it. `deal` is the cupboard's number, `with` is kevin, marge, landlady or friend, and `moves` names every piece that has been added, in order. Those three words must be in small letters, but capitals don't matter in their values.

- A link opens its game with its recap, and replays no episode. The browser then keeps it like any other. The address becomes `?deal=7`, even if storage is full, so a reload doesn't take you back to the link's moves.
- The pieces are taken as listed, even one that a rival wouldn't have chosen, so Hindsight's margins may not match how such a game went.
- If you have a game in that cupboard, finished or not, the page shows yours and asks before it replaces it. It doesn't ask if yours has no moves, or if the link has the same opponent and begins with all of your moves. A move that you make in another tab while the link is loading counts too, though the link's game may show for a moment first.
- A link can't be read if `with` or `moves` comes without the other, the cupboard or opponent is missing or unknown, it has no names or more than ten, or a name isn't in the drawer when its turn comes. The page then says so, and opens as it would without `with` and `moves`.

### Saved games

The browser keeps a game for each cupboard. A new tab opens the one that changed last, and a reload stays in its own cupboard. An address such as `?deal=7` always gives the same pieces, with your game there if you have one, and otherwise with the latest game's opponent. A number that isn't a cupboard's is ignored.

- If a game has gone on in another tab, a move or an Undo in this one isn't made, and the page catches up and says so. A tab that missed a change by loading, or by stalling for over a second, does that without waiting for a move.
- If two tabs change one game before either hears of the other, the earlier change stands. The later tab may show its own for a moment, and then catches up and says so.
- If a save can't be read, the page opens without it, says so once, and copies its text to the same key with `.unread` added. A save that can be read is played as far as its moves are legal.

Saving has these limits:

- "Earlier" goes by the device's clock. If two changes come in the same millisecond, or the clock is put back between them, either may win. Both tabs still end up showing the winner.
- A browser that's killed can lose its last minute of saves.
- If storage is full or blocked, the page says so, and a game lasts only as long as the page, unless there's room by a later move. Damage that can't be put aside is reported again at the next visit. Each change takes 14 bytes for good, and finished games in all 9,999 cupboards take about two thirds of Chromium's room.
- Earlier versions kept all the games in one list, which is still read but never written. So they don't see newer saves, and once a cupboard has one, moves made there in an earlier version's tab are ignored. If damage gives a game in that list another's cupboard number, the page keeps the one whose moves fit that cupboard best, which could be the wrong one.

## What's proved

These hold for any 20 pieces, added in any order. They're about the rules behind the page, and not about what it draws.

- **Rankings and scores.** Hearts, rankings, scores and the winner are as the rules say. A ranking lists each possible partner once.
- **Chains.** Every chain ends. At each step, the newcomer or the piece that was just jilted gets the best of those who would have it. Every couple is a lid and a tub that are both in the cupboard and have something in common.
- **Turns.** A turn's newcomer and chain lead exactly from the cupboard before it to the one after. Each turn starts where the last ended, and the latest ends at the cupboard as it is now. A spoiler foresees the very turn that the move then gives.
- **Moves.** The players alternate. A move is refused just when ten have been made or the piece is already in, and then it changes nothing. Otherwise it adds that piece for that player, and changes no other owner and no earlier turn. A replay makes its moves in order, up to the first that's refused, and the same moves in the same cupboard give the same turns.
- **Rivals.** Unless the game is over or the drawer is empty, a rival picks a piece from the drawer, and a drawer that starts with ten or more lasts the game. No other piece makes it sure of a better result by its own aim, as far as it looks ahead. Each turn that it imagines follows the rules.
- **Episodes.** A script has every breakup and new couple of its chain, in order, and no others. It ends where its turn does, and nobody in it ever has two partners. Whoever refuses, trades up or walks out really does prefer the other piece, and a piece is left single only if nobody will have it.
- **Hindsight.** Its rows, margins, best pieces, last chance and count of best choices are as described above, and it keeps its promise about margins. The rival that it supposes makes the very choice that the real one would, ties included. A dream starts from the real game, goes on by the rules to episode 10 with the pieces described above, and ends at exactly its margin.
- **Links.** The cupboard, opponent and moves that are written for a link are read back as the same game. They give a game just when the cupboard and opponent exist, and there are one to ten moves that can all be made.
- **What saves.** Only six steps ask for a game to be saved: a move, Undo, starting a game, resuming one, taking up a link's game, and Play from here. Play from here needs a yes first. So does taking up a link's game, unless it has the same opponent and all the moves of the game that it's compared with, or that one has none.
- **A new save.** It goes in the tab's list just when its cupboard has no game there, or has the one that the tab says it last saw. It then outranks the save that it replaces, and is the latest, whatever the clock or the other saves say. Otherwise nothing changes, and no other cupboard's game changes in either case.
- **Which save stands.** Of the saves that a tab has read, each cupboard gets one of its own that none of the others there outranks. Any two saves have one ranking, unless all their times tie. Where two tabs went different ways, the one that did so later never outranks the other, however many changes follow.

Hindsight and the reading of a link are proved right whenever they give an answer. The proofs suppose that memory and the stack don't run out. "What saves" also rests on Stet's model of a page, which is experimental.

## What's only tested

- **Deals.** All 9,999 start level, with twelve pieces in the drawer and the cast in alphabetical order, as ties need. Checksums pin every one, since saves and links hold only its number. That runs as native code, and a few deals are checked in the page too.
- **Chains.** The couples that they reach are compared with a textbook version of Gale and Shapley's algorithm, after every turn, with lids and tubs in any order.
- **Rivals.** Tests check the tie-break's count of your couples, and that a rival's choice goes by it.
- **Episodes.** Tests check that no proposal, refusal or admirer is left out, and read the captions, dialogue, recaps and awards, with their gains and counts of breakups.
- **Hindsight.** Tests check that it gives an answer, even with no worker (test/without_worker.py), and only for its own finished game. They cover its words, the playing of a dream, and where Play from here goes back to. They also check that reading or dreaming takes none of the six steps that save.
- **Links.** Tests check that reading one gives an answer, that it goes into an address and comes out again, and that its names are those on the pieces. They cover which game is copied, that it's compared with your game, the question, the notices, the address afterward, and the recap in another browser. A refusal to copy is tested with a stand-in for the clipboard.
- **Saves.** Tests check that a tab says truly what it saw, that it reads, writes and removes the right keys, and that nothing else writes them. They cover tabs that hear of each other late, catching up, New game's warning, full storage, older versions' saves, and damage. slow/two_tabs.py tries two real tabs that are loading or busy. The gate doesn't run it, so run it after a change to saving.
- **The page.** Tests check that it shows the rules' answers, and that each button and key does the right thing. They check that tags and a spoiler's numbers don't overlap, that each tag points at its piece, and that gossip covers no tag. test/entrances.py checks by pictures that entrances and other movements are drawn where their styles say. The music is only tested not to fail.

Times were measured by hand. With games in all 9,999 cupboards, a move takes up to about 0.1 s.

## The code

It's all in site/src, and most files have their tests and styles beside them.

| Part | Files |
|-|-|
| The rules, which have no vars or views | pieces, shelves, **cupboard** (the chain and its proof), game, deal, rival, archive, link |
| Hindsight's rules | **margins** (what one means), atlas, understudy, solver, hindsight |
| The script | story, dialogue, narration, gossip, awards |
| The state | **session** (the game being played), theater, hindsight_state, settings, keys |
| Storage, tabs and links | saving, older_saves, **conflicts** (when a tab catches up, or a link asks), address, sharing |
| The cupboard's drawing and sound | stage, staging, directing, resident, figures, faces, scenery, effects, spoilers, sound |
| The rest of the page | app, toolbar, scoreboard, prompt, drawer, profile, recap, guide, new_game, finale, hindsight_panel, dream_banner |
| Tests that are named for a subject | damage, full_storage, link_conflicts, dreams, play_from_here |
| The tests' helpers | playing (steps on the page), samples (casts and games), lagging (tabs that hear late) |

Hindsight can try every way to play because owners don't affect who pairs with whom. So atlas follows each chain once, for under 7,000 arrangements of couples, and solver searches those and remembers each position's result.

A tab's copy of the browser's storage can be out of date, so no save overwrites another. Each goes under a new key, `saves/CUPBOARD/ID`, with the times of the changes that led to it, and removes only those that it outranks. That's why games aren't kept in a `storage.slot` or `storage.records`, where the later of two writes erases the earlier.

The page uses Stet's look, icons, dialogs, toasts, tooltips and shortcuts, and extra/data_table for Hindsight. A ranking doesn't use that, since it's a short list whose order mustn't be changed. The page leaves out extra/undo, since replaying the saved moves lets Undo work after a reload too.
