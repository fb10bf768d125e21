# The Lids Are Leaving

A dish soap opera in ten episodes. You and a rival take turns adding a lid or a tub to a cupboard where nothing quite fits. Each newcomer sets off a chain of proposals and breakups, which plays out with speech bubbles and small suitcases. After five turns each, the household with more hearts wins.

    stet run --watch    # serves it at http://127.0.0.1:8080
    stet test --scripts # some of the tests need Chromium, and the scripts Python too
    stet prove
    stet release        # writes the site to site/dist

It needs Node 22.15 or later. Stet's pages are experimental, and this one has only been tried in Chromium.

## Playing

Pick a piece from the drawer, and press **Introduce**. Pick any piece to read its ranking. While **Spoilers** is on, arrows show the whole chain before you commit to it. Turn that off to work it out from the rankings.

**New game** offers a friend on the same screen, or one of three rivals. Kevin only tries to lower your score. Aunt Marge plays for the lead and looks two turns ahead, and the Landlady looks four. Between equally good moves, each picks the one that breaks up more of the couples that you have now. **Rules** lists the keys. One press of Ctrl+Z or Cmd+Z is one Undo, however long it's held.

## Saved games

The browser keeps a game for each cupboard, and a new tab opens the one that changed last. A reload stays in its own cupboard. An address such as `?deal=7` always gives the same pieces, with your game there if you have one. **New game** also lists the games that you left unfinished, and warns before it replaces any game that has a move, finished or not.

- If a game has gone on in another tab, a move or an Undo in this one isn't made, and the page catches up and says so. A tab that missed a change by loading, or by stalling for over a second, does that without waiting for a move.
- If two tabs change one game before either hears of the other, the earlier change stands. The later tab may show its own for a moment, and then catches up and says so.
- A save that can't be read costs only its own game. The page says so once, as it opens, and copies the text to the same key with `.unread` added. If no game can be made out in it, the page opens without them.

Three things always hold. Playing in one cupboard, or damage to its save alone, never costs you your game in another. New game and links never cost you a saved move without warning. Every game that an earlier version saved still opens as it stood.

These are the limits:

- "Earlier" goes by the device's clock. If two changes come in the same millisecond, or the clock is put back between them, either may win. Both tabs still end up showing the winner.
- A browser that's killed can lose its last minute of saves.
- If storage is full or blocked, the page says so, and a game lasts only as long as the page, unless there's room by a later move. Damage that can't be put aside is reported again at the next visit. Each change takes 14 bytes for good, and finished games in all 9,999 cupboards take about two thirds of Chromium's room.
- Earlier versions kept all the games in one list, which is still read but never written. So they don't see newer saves, and once a cupboard has one, moves made there in an earlier version's tab are ignored. If damage gives a game in that list another's cupboard number, the page keeps the one whose moves fit that cupboard best, which could be the wrong one.

## The rules

- Every piece ranks those of the other kind by hearts. It gives 4, 2 and 1 for sharing its size, shape and color, in its own order of priority. A tie goes to the nearer size, and then to the earlier name. Two pieces with nothing in common never pair.
- A single lid proposes down its list, and a tub trades up whenever it can.
- A new tub takes the best of the lids that would rather have it, and so does any tub that's left free. The other lids don't propose afresh.
- After every turn, no lid and tub both prefer each other to what they have, and each has one partner at most.
- A paired piece scores the hearts that it has for its partner, and a single one scores nothing.
- A rival judges a newcomer only after its whole chain has settled. It goes by the score first, and counts breakups only in a tie, so it may pass up a chance to split a couple of yours.

## Hindsight

The closing credits of every finished game offer **Hindsight**. It has a row for each episode that a person chose, with the piece played, the best piece, and the margin of each.

- A piece's **margin** is the chooser's final hearts minus the other household's, if they add it and then play as well as possible to the end. It's exact. A rival answers just as it really would, and a friend is taken to play perfectly.
- The **best piece** has the highest margin. If the piece played ties for that, the row just praises it. Any other tie goes to the earlier name.
- Whoever didn't win is told their **last chance**, which is the last episode in which they had a piece with a winning margin. Failing that, a loser is told the last with a drawing one. A winner is told how many of their choices were best.
- **What if?** plays the ending that follows a better piece, as a dream sequence. People add their best pieces, and a rival answers as itself. **Wake up** returns to the real ending.
- **Play from here** asks first, and then takes the real game back to just before that choice, as enough presses of Undo would.

In a dream, Skip goes on to the next episode, and a pause lasts until Resume or Skip. The recap stays the real one. Undo, Rewatch and starting another game all end the dream, and act on the real game. Hindsight closes whenever the game changes, and a reload closes it too.

The answer is worked out in a worker, so the page goes on responding. In cupboard 5313, which has the most arrangements of couples, it took under a second on a desktop, and four seconds with the processor slowed six times. If the worker can't be loaded, as when the page has gone offline, the page does that work itself, and stalls meanwhile.

Three things always hold. Following the best pieces gives exactly the margin that's named (at least that, against a friend), and no other play is sure of more. Reading Hindsight or watching a dream never changes a saved game. Every dreamed turn obeys the same rules as a real one.

## Links to a game

Once a piece has been added, **Copy a link to this game** gives an address that ends like this. It's the real game, even during a dream, and if the browser won't copy it, the page shows it.

    ?deal=7&with=marge&moves=Clyde,Ingrid,Stew,Edna

`with` is kevin, marge, landlady or friend, and `moves` names every piece that either household has added, in order. Capitals don't matter in the opponent or the names, but `deal`, `with` and `moves` must be in small letters.

- The link opens that game as it stood, with its recap, and replays no episode. From there it's a game like any other, which the browser keeps. The address becomes `?deal=7`, even if storage is full, so a reload doesn't take you back to the link's moves.
- The pieces are taken as listed, even one that a rival wouldn't have chosen. Hindsight's margins still suppose that a rival answers as itself, so they may not match how such a game went.
- If you have a game in that cupboard, finished or not, the page shows yours and asks before it replaces it. It doesn't ask if yours has no moves, or if the link has the same opponent and begins with all of your moves. That goes for a move that you make in another tab while it's loading too, though the link's game may show for a moment first.
- A link can't be read if `with` or `moves` comes without the other, the cupboard or opponent is missing or unknown, it has no names or more than ten, or a name isn't in the drawer when its turn comes. Then none of its moves is made. The page opens as it would without `with` and `moves`, and says so.

Two things always hold. A copied link gives exactly the game that was copied: the same opponent, couples, scores and recap. Opening a link never costs you a move that you've saved, unless you agree.

## What's proved

These hold for any 20 pieces, added in any order. They're about the rules behind the page. That the page shows their answers, and that each button and key does the right thing, is only tested.

- **Rankings.** A piece gives the hearts that the rules say. Its ranking lists each possible partner once, by hearts, then the nearer size, then the earlier name.
- **The cupboard.** Between turns, no lid and tub in it both prefer each other to what they have. Nobody has two partners, and every couple is a lid and a tub that are both in the cupboard and have something in common.
- **Chains.** Every chain ends. At each step, the newcomer or the piece that was just jilted gets the best of those who would have it.
- **Turns.** The cupboards before and after a turn are both settled, and its newcomer and chain lead from one to exactly the other. Each turn starts where the last ended, and the latest ends at the cupboard as it is now. A turn that's foreseen for a spoiler is the one that the move then gives.
- **Moves.** The players alternate, for five turns each. A move is refused just when the game is over or the piece is already in, and then it changes nothing. Otherwise it adds that piece for that player, and changes no other owner and no earlier turn.
- **Replays.** A replay makes its moves in order, up to the first that's refused. From the same cupboard, the same moves give the same turns.
- **Scores.** A score is the sum of the hearts that a player's paired pieces have for their partners. The winner has the higher score, and level scores are a draw.
- **Rivals.** Unless the game is over or the drawer is empty, a rival always picks a piece from the drawer, and a drawer that starts with ten or more lasts the game. No other piece makes it sure of a better result by its own aim, as far as it looks ahead. Each turn that it imagines follows the rules, and is scored only once its chain has settled.
- **Episodes.** An episode's script has every breakup and new couple of its chain, in order, and no others. It ends where its turn does, and nobody in it ever has two partners. Whoever refuses, trades up or walks out really does prefer the other piece, and a piece is left single only if nobody will have it.
- **Margins.** Each of Hindsight's margins is exact: the chooser has a way to make sure of it, and no way to make sure of more. Always adding a best piece gives at least that, whatever a friend does. The rival that it supposes makes the very choice that the real one would, ties included.
- **Hindsight's rows.** There's one for each episode that a person chose, in order. Its best piece has the highest margin, and is the piece played if that ties, or else the earliest name. The last chance and the count of best choices follow from the rows and from who won, as the rules say.
- **Dreams.** A dream starts from the real game just before a choice, adds the best piece, and goes on to episode 10. It ends at exactly that piece's margin. People add their best pieces, and a rival its own choice. Its turns obey the same rules as real ones.
- **Links.** The cupboard, opponent and moves that are written for a link are read back as the same game, with the same turns, couples and scores. They give a game just when the cupboard and opponent exist, and there are one to ten moves that can all be made. Putting them in an address and taking them out is only tested, and so is that a link's names are those on the pieces.
- **What saves.** Only six steps ask for a game to be saved: a move, Undo, starting a game, resuming one, taking up a link's game, and Play from here. Play from here needs a yes first. So does taking up a link's game, unless it has the same opponent and all the moves of the game that it's compared with. It's only tested that this is your game, that reading Hindsight or dreaming takes none of those steps, and that nothing else writes to the saves.
- **Saves.** Saving a game changes no other cupboard's game in the tab's list. The game goes in just when its cupboard has no game there, or has the one that the tab says it last saw, and it then outranks the save that it replaces. Otherwise nothing changes. Of the saves that a tab has read, each cupboard gets one of its own that none of the others there outranks. Any two saves have one ranking, unless all their times tie. Where two tabs went different ways, the one that did so later never outranks the other, however many changes follow. It's only tested that the tab says truly what it saw, and that it reads, writes and removes the right keys.

The proofs have these limits:

- Dealing isn't proved. So it's only tested that a cupboard's number gives the same pieces everywhere, as saves and links need, and that the pieces are in alphabetical order, as ties need.
- If Hindsight or the reading of a link gives an answer, it's right. That it always gives one is only tested.
- "What saves" rests on Stet's model of a page, which is experimental.
- They all suppose that memory and the stack don't run out.

## What's only tested

- **Deals.** All 9,999 start level, with twelve pieces in the drawer and the cast in alphabetical order. Checksums pin every one, since saves and links hold only its number. That runs as native code, and a few deals are checked in the page too.
- **Which stable couples a chain reaches,** against a textbook version of Gale and Shapley's algorithm, after every turn, with lids and tubs in any order.
- **A rival's tie-break:** both the count of your couples, and that its choice goes by that count.
- **That an episode leaves out no proposal, refusal or admirer,** and the words of its captions, dialogue, recaps and awards, with their gains and counts of breakups.
- **Hindsight on the page:** its words, that it's only shown for its own finished game, the playing of a dream, and where Play from here goes back to. Its time was measured by hand.
- **Links on the page:** that the real game is the one copied, the question and the notices, the address afterward, and that the recap reads the same in another browser. A refusal to copy is tested with a stand-in for the clipboard.
- **Saves in the browser:** tabs that hear of each other late, catching up, New game's warning, full storage, older versions' saves, and damage to any of them. slow/two_tabs.py tries two real tabs that are loading or busy. The gate doesn't run it, so run it after a change to saving. With games in all 9,999 cupboards, a move took about 0.1 s, measured by hand.
- **Entrances,** and that moving pieces are drawn where their styles say, by pictures from headless Chromium (test/entrances.py).
- **What the page shows and does:** rankings, tags, spoilers, the rival's turn, recaps, reruns, Undo, reloading, and keys. Also that tags and a spoiler's numbers don't overlap, that each tag points at its piece, and that gossip covers no tag. The music is only tested not to fail.

A save and a link are checked as they're read. A number that isn't a deal's is ignored, and makes a link's game unreadable.

## The code

It's all in site/src, with each file's tests and styles beside it.

| Part | Files |
|-|-|
| The rules, which have no vars or views | pieces, shelves, **cupboard** (the chain and its proof), game, deal, rival, archive, link |
| Hindsight's rules | **margins** (what one means), atlas, understudy, solver, hindsight |
| The script | story, dialogue, narration, gossip, awards |
| The state | session, theater, hindsight_state, saving, older_saves, sharing, settings, keys |
| The cupboard's drawing and sound | stage, staging, directing, resident, figures, faces, scenery, effects, spoilers, sound |
| The rest of the page | app, toolbar, scoreboard, prompt, drawer, profile, recap, guide, new_game, finale, hindsight_panel, dream_banner |

Hindsight can try every way to play because owners don't affect who pairs with whom. So atlas follows each chain once, for under 7,000 arrangements of couples, and solver searches those and remembers each position's result.

A tab's copy of the browser's storage can be out of date, so no save overwrites another. Each goes under a new key, `saves/CUPBOARD/ID`, with the times of the changes that led to it, and removes only those that it outranks. That's why games aren't kept in a `storage.slot` or `storage.records`, where the later of two writes erases the earlier.

The page uses Stet's look, icons, dialogs, toasts, tooltips and shortcuts, and extra/data_table for Hindsight. A ranking doesn't use that, since it's a short list whose order mustn't be changed. The page leaves out extra/undo, since replaying the saved moves lets Undo work after a reload too.
