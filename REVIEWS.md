# Reviews

## 2027-01-08, at 6f22df1

I found one bug that loses saves, and one blemish. I found none in the rules, the rivals or Hindsight.

### Bugs

**1. Opening a game's link can erase what another tab has just saved, in any cupboard, with no warning.**

It needs two real tabs of the built site, and the other tab has to save while the link is loading.

| Input | What the program did |
|-|-|
| Open `?deal=12&with=friend&moves=Ada,Midge,Rita` and `?deal=7&with=marge&moves=Clyde,Ingrid,Stew,Edna` in two tabs, at once or up to 100 ms apart, as opening a folder of bookmarks would. Reload both. | Both games show at first, but only one is kept, in 21 tries of 21. The other reloads at episode 1, and its moves are gone from the address too. At 200 ms apart, both are kept. |
| Open `?deal=12&with=friend&moves=Ada` in one tab, and pick Midge. Start loading the cupboard 7 link in another, and introduce Midge 75 to 175 ms later. | Midge's episode plays, but a reload is back at episode 2 without her. Without a reload, the next move is refused, Midge is taken back, and the page says "This game went on in another tab", which it didn't. |
| The same, but the second tab loads `?deal=12&with=friend&moves=Ada,Rita`. | Ada, Rita replaces Ada, Midge, and nothing is asked. |
| Open `?deal=2&with=landlady&moves=Boris`, and load the cupboard 7 link in another tab just as the Landlady adds Dot. | Her move is lost as Midge was. So this takes no quick fingers. |

The right answer is that both games and every move are kept, and that the third case asks first. The ticket says that the browser keeps a link's game, and README.md that "Opening a link never costs you a move that you've saved, unless you agree." It excuses only two saves "within a few milliseconds". I saw a move lost that was saved 85 ms before the link's game, and 358 ms before with the link's tab slowed four times. Loading a plain `?deal=7` at the same moments lost nothing.

**2. A blemish: pieces make their entrance in the wrong place.**

Open or reload `?deal=7&with=marge&moves=Clyde,Ingrid,Stew,Edna,Lottie,Jarvis,Norma,Rita,Hugo,Midge`, with motion on, and take a picture within 0.7 s. The pieces should be climbing to their shelves. The shelves are empty, and all the pieces and tags are in one heap in the top left corner. A moment later all is well. Likewise, 0.4 s after picking Hugo at episode 5 of that game, the spoiler's arrow points at an empty place. I saw this only in screenshots from headless Chromium 156, so look at a real screen first.

### For the owner to decide

- **Should New game warn before it replaces a finished game?** Finish cupboard 7, press Play again, and enter 7, as the dialog suggests. The ending and its Hindsight are gone, with no warning and no Undo. A link and Play from here both ask first. The dialog doesn't list finished games either, so entering the number is a natural way to look for one.
- **Should the page say when a link's rival didn't choose its own pieces?** Change Midge to Fern in bug 2's link. You win 41 to 35, and Hindsight's last row says "Hugo, lose by 3", and offers "Khalid, win by 1" as better. README.md explains that, but the page doesn't. Anyone can also edit a link into a win over the Landlady.
- **Should one unreadable save hide them all?** With games in cupboards 7 and 12, change a move of 12's to 20 in storage. Cupboard 7 opens at episode 1 with no notice, and a link to it doesn't ask. The old text is kept as `games.unread`, but the page can't bring it back. I found no way to get there by playing.
- **Is it acceptable that a crash loses the latest moves?** I killed the browser 3 s after two moves, and both were gone. README.md says so.
- **Should capitals matter in the words `deal`, `with` and `moves`?** The ticket says "capitals don't matter". `?DEAL=7&WITH=MARGE&MOVES=CLYDE` opens a random cupboard in a fresh browser, and `?deal=7&With=marge&Moves=Clyde` opens episode 1. Neither says that the link couldn't be read.
- **README.md's open question still stands.** To look at a friend's game in a cupboard, you have to give up your own there.

### What I tried

All of this was on the built site in Chromium, apart from the last. I had no other browser, and no real phone.

- 79 whole games, against each rival and a friend, from 320 to 1280 px wide, some adding all the lids or all the tubs first. A separate model agreed with every ranking, couple, score, spoiler's gain, rival's choice and Hindsight row, and with the end of one dream in each. Each copied link gave the same game and recap in a fresh browser. No tags overlapped, and Hindsight took under a second, even in cupboard 5313.
- Odd links: repeated, escaped and huge values, a stray comma or space, and a tracking parameter.
- Storage that's full, blocked, damaged or from the first version, a refused copy, and Hindsight offline.
- Back to a stale page, one link in two tabs, a double click, keys behind dialogs, and Undo and Rewatch in a dream.
- The checksums of all 9,999 deals, as JavaScript (`stet test --js site/src/deal.tests`). They match.

## 2027-01-08, at 9c9becf

The code is as it was for the review above, so I looked elsewhere. Its bug 1 reaches further than links, and I found no other bug.

### Bugs

**3. A tab that stalls just before it saves can erase other tabs' moves, with no warning, and with no link loading.**

It needs two real tabs of the built site. The first two rows are the worse, but I had to suspend the tab by hand, with SIGSTOP and SIGCONT on its renderer process. I don't know how often a real device does that. Chromium's own freezing of a tab lost nothing, and nor did Back.

| Input | What the program did |
|-|-|
| Open `?deal=12&with=friend&moves=Ada` in tab A, and `?deal=2&with=landlady&moves=Boris` in tab B. Suspend B in the 0.66 s for which the Landlady's hand rests on Dot. In A, add Midge, Rita and Edna. Wake B, at once or 5 s later, and reload A. | A goes from episode 5 back to episode 2 or 3, in 9 tries of 9. With B suspended earlier in her rummaging, nothing was lost. |
| The same, but in A go back to cupboard 2 from New game, and play on to episode 7. | The game is back at episode 3, in 2 tries of 3. Neither tab says that it went on in another. |
| Open `?deal=7&with=marge&moves=Clyde,Ingrid,Stew,Edna` in A, and the Landlady's link in B. Once both have loaded, press Undo in A just before she adds Dot. | Her move is gone from the save. It was saved 9 ms before the Undo was, or up to 61 ms before with A slowed four times. Starting a game from New game likewise lost a move that was 15 ms old, or 76 ms slowed. |

The right answer is that every move is kept, and that in the second row B catches up and says so. README.md says that "If a game has gone on in another tab, a move or an Undo in this one isn't made". It excuses two saves "within a few milliseconds", and a longer gap only "while a game's link is loading". In the first row, the lost moves were over 5 s old. Whoever fixes bug 1 should try these too.

### For the owner to decide

- **Should holding Ctrl+Z take back a whole game?** Open bug 2's link, and hold the keys until they have repeated four times. The finished game is at episode 1, and is saved so. There's no question and no Redo, though Play from here asks before it does the same.
- **Should Introduce take the place of Skip and Next line?** Open `?deal=7&with=marge&moves=Clyde`, and pick Stew during Aunt Marge's episode, to read the ranking. Press Skip 0.1 s after the episode ends, or press Next line once too often. The click adds Stew. Undo takes it back.
- **Should a link stay in the address if its game couldn't be saved?** With storage full, the page opens the game and says that it couldn't save, but still shortens the address. A reload then opens episode 1 against Kevin.

### What I tried

All of this was on the built site in headless Chromium. I had no other browser, and no real phone or screen.

- 60 whole games with a friend, a line at a time, from 320 to 1280 px wide. A separate model agreed with all 3,810 captions, so no proposal, refusal or admirer was left out. It also agreed with the awards, each spoiler's count of breakups, the notes in every ranking, and whom each piece gossips about. No bubble ran off the screen, and no piece was too hidden to click.
- About 3,800 random clicks, keys, resizes and links in two tabs, with no error in the console.
- The keys after each kind of button and dialog, and with Caps Lock. Seventeen odd cupboard numbers in New game, such as `012` and `１２`, each of which was refused or got its warning.
- Touch, a phone on its side, dark mode and forced colors. Quick double taps on Play from here and Play again did no harm. At 320 px, a second tap 0.45 s after Play from here can land on Rewrite the ending.
- Copying over plain HTTP and pasting the result, a link with a fragment or a trailing full stop, 9,999 saved games, a missing worker, and reopening Hindsight 15 times. Sound gives a signal that doesn't clip, though I couldn't listen to it.
- Bug 2 shows in my screenshots too, while the browser reports the pieces as spread across the cupboard. It still needs a look on a real screen.
