# Reviews

## 2027-01-08, at 6f22df1

I found one bug that loses saves, and one blemish. I found none in the rules, the rivals or Hindsight.

### Bugs

**1. Opening a game's link can erase what another tab has just saved, in any cupboard, with no warning.**

It needs two real tabs of the built site, and the other tab has to save while the link is loading.

| Input | What the program did |
|-|-|
| Open `?deal=12&with=friend&moves=Ada,Midge,Rita` and `?deal=7&with=marge&moves=Clyde,Ingrid,Stew,Edna` in two tabs, at once or up to 100 ms apart, as opening a folder of bookmarks would. Reload both. | Both games show at first, but only one is kept, in 21 tries of 21. The other reloads at episode 1, and its moves are gone from the address too. At 200 ms apart, both are kept. |
| Open `?deal=12&with=friend&moves=Ada` in one tab, and pick Midge. Start loading the cupboard 7 link in another, and introduce Midge 75 to 175 ms later. | Midge's episode plays, but a reload is back at episode 2 without her. Without a reload, the next move is refused, Midge is taken back, and the page says "This game went on in another tab", which it didn't. |
| The same, but the second tab loads `?deal=12&with=friend&moves=Ada,Rita`. | Ada, Rita replaces Ada, Midge, and nothing is asked. |
| Open `?deal=2&with=landlady&moves=Boris`, and load the cupboard 7 link in another tab just as the Landlady adds Dot. | Her move is lost as Midge was. So this takes no quick fingers. |

The right answer is that both games and every move are kept, and that the third case asks first. The ticket says that the browser keeps a link's game, and README.md that "Opening a link never costs you a move that you've saved, unless you agree." It excuses only two saves "within a few milliseconds". I saw a move lost that was saved 85 ms before the link's game, and 358 ms before with the link's tab slowed four times. Loading a plain `?deal=7` at the same moments lost nothing.

**2. A blemish: pieces make their entrance in the wrong place.**

Open or reload `?deal=7&with=marge&moves=Clyde,Ingrid,Stew,Edna,Lottie,Jarvis,Norma,Rita,Hugo,Midge`, with motion on, and take a picture within 0.7 s. The pieces should be climbing to their shelves. The shelves are empty, and all the pieces and tags are in one heap in the top left corner. A moment later all is well. Likewise, 0.4 s after picking Hugo at episode 5 of that game, the spoiler's arrow points at an empty place. I saw this only in screenshots from headless Chromium 156, so look at a real screen first.

### For the owner to decide

- **Should New game warn before it replaces a finished game?** Finish cupboard 7, press Play again, and enter 7, as the dialog suggests. The ending and its Hindsight are gone, with no warning and no Undo. A link and Play from here both ask first. The dialog doesn't list finished games either, so entering the number is a natural way to look for one.
- **Should the page say when a link's rival didn't choose its own pieces?** Change Midge to Fern in bug 2's link. You win 41 to 35, and Hindsight's last row says "Hugo, lose by 3", and offers "Khalid, win by 1" as better. README.md explains that, but the page doesn't. Anyone can also edit a link into a win over the Landlady.
- **Should one unreadable save hide them all?** With games in cupboards 7 and 12, change a move of 12's to 20 in storage. Cupboard 7 opens at episode 1 with no notice, and a link to it doesn't ask. The old text is kept as `games.unread`, but the page can't bring it back. I found no way to get there by playing.
- **Is it acceptable that a crash loses the latest moves?** I killed the browser 3 s after two moves, and both were gone. README.md says so.
- **Should capitals matter in the words `deal`, `with` and `moves`?** The ticket says "capitals don't matter". `?DEAL=7&WITH=MARGE&MOVES=CLYDE` opens a random cupboard in a fresh browser, and `?deal=7&With=marge&Moves=Clyde` opens episode 1. Neither says that the link couldn't be read.
- **README.md's open question still stands.** To look at a friend's game in a cupboard, you have to give up your own there.

### What I tried

All of this was on the built site in Chromium, apart from the last. I had no other browser, and no real phone.

- 79 whole games, against each rival and a friend, from 320 to 1280 px wide, some adding all the lids or all the tubs first. A separate model agreed with every ranking, couple, score, spoiler's gain, rival's choice and Hindsight row, and with the end of one dream in each. Each copied link gave the same game and recap in a fresh browser. No tags overlapped, and Hindsight took under a second, even in cupboard 5313.
- Odd links: repeated, escaped and huge values, a stray comma or space, and a tracking parameter.
- Storage that's full, blocked, damaged or from the first version, a refused copy, and Hindsight offline.
- Back to a stale page, one link in two tabs, a double click, keys behind dialogs, and Undo and Rewatch in a dream.
- The checksums of all 9,999 deals, as JavaScript (`stet test --js site/src/deal.tests`). They match.
