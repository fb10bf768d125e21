# The Lids Are Leaving

A dish soap opera in ten episodes. You and a rival take turns adding a lid or a tub to a cupboard where nothing quite fits. Each newcomer sets off a chain of proposals and breakups, which plays out with speech bubbles and small suitcases. After five turns each, the household with more hearts wins.

    stet run --watch    # serves it at http://127.0.0.1:8080
    stet test           # some of the tests need Chromium
    stet prove
    stet release        # writes the site to site/dist

It needs Node 22.15 or later. Stet's pages are experimental, and this one has only been tried in Chromium.

## Playing

Pick a piece from the drawer, and press **Introduce**. Pick any piece to read its ranking. While **Spoilers** is on, arrows show the whole chain before you commit to it. Turn that off to work it out from the rankings.

**New game** offers a friend on the same screen, or one of three rivals. Kevin only tries to lower your score. Aunt Marge plays for the lead and looks two turns ahead, and the Landlady looks four. Between equally good moves, each picks the one that breaks up more of your couples.

The browser keeps one game, which is the one that changed last. An address such as `?deal=7` always gives the same pieces. **Rules** lists the keys.

## The rules

- Every piece ranks those of the other kind by hearts. It gives 4, 2 and 1 for sharing its size, shape and color, in its own order of priority. A tie goes to the nearer size, and then to the earlier name. Two pieces with nothing in common never pair.
- A single lid proposes down its list, and a tub trades up whenever it can.
- After every turn, no lid and tub both prefer each other to what they have, and each has one partner at most.
- A rival judges a newcomer only after its whole chain has settled.

The brief left two things open.

- **What does a new tub do?** If only single lids proposed, a paired lid could be left wanting the new tub, which the third rule forbids. So a free tub gets the best of the lids that would rather have it. That lid walks out and then proposes, which frees its old tub in turn.
- **What is a paired piece worth?** It scores its hearts for its partner. In trial games with one point for each, most of those between good players were draws.

## What's proved

These hold for any 20 pieces, added in any order.

- Between turns, no lid and tub in the cupboard both prefer each other to what they have.
- Nobody has two partners, and every couple is a lid and a tub that are both in the cupboard.
- Every chain ends. It adds just the newcomer, and changes nobody else's owner.
- A ranking has no ties, lists just the possible partners, and never puts fewer hearts above more.
- The players alternate, for ten turns at most. A move is refused only if the game is over or the piece is already in, and then it changes nothing.
- The function with which a rival scores a cupboard is only ever given a settled one. Of its appraisals, the rival picks the best.

## What's only tested

- The hearts that a piece gives, the scores and the winner, against answers worked out by hand.
- That the chain reaches the right stable couples, against a textbook version of Gale and Shapley's algorithm.
- The rivals' look ahead, against playing the moves out.
- That a deal starts level, on a sample of deals.
- That an episode is true to the rankings, and ends where its turn does.
- What the page shows and does: rankings, tags, captions, spoilers, recaps, Undo, saving, keys, and tags that don't overlap on a phone. The music is only tested not to fail.

## The code

It's all in site/src, with each file's tests and styles beside it.

| Part | Files |
|-|-|
| The rules, which have no vars or views | pieces, shelves, **cupboard** (the chain and its proof), game, deal, rival |
| The script | story, dialogue, narration, gossip, awards |
| The state | session, theater, saving, settings, keys |
| The cupboard's drawing and sound | stage, staging, directing, resident, figures, faces, scenery, effects, spoilers, sound |
| The rest of the page | app, toolbar, scoreboard, prompt, drawer, profile, recap, guide, new_game, finale |

The page uses Stet's look, icons, dialogs, toasts, tooltips and shortcuts. It leaves out extra/data_table, since a ranking is a short list whose order mustn't be changed, and extra/undo, since replaying the saved moves lets Undo work after a reload too.
