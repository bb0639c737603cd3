# Ants Pull the Leaves Together

This is a puzzle for the browser. Weaver ants haul springy leaves together and stitch them with silk.
On each branch, you close off a chamber that's large enough for their queen, in as few hauls as you
can. There are 15 branches made by hand, and wild ones without end, which you can send to a friend as
links. Your best scores and half-built nests are kept in the browser.

## Run it and play

The game is written in Stet. Run this from the project's top:

    stet run --watch

Open http://127.0.0.1:8080. With nothing saved, you begin on First Seam.

1. Press the right arrow key. The page says "The chain runs from A east to B. A gives way next, with
   stiffness 1 against 2."
2. Press A, for Haul all. It says "The edges meet. Stitch them, or they'll spring back."
3. Press S, for Stitch. It says "The queen moves in! You closed 2 cells in 3 hauls."

That's par, so the nest earns three stars.

You can also drag from one leaf to another, or tap each, to stretch a chain. Dashed outlines show where
it would take the leaves. Tap the chain to haul one notch, and tap a white mark between two leaves to
stitch them. How to play lists all the keys.

## The rules

SPEC.md gives the outline, and these rules fill it in.

### What must always hold

- Choosing a branch never makes a move in it, and playing one never changes another's score or game.
- You get a game back exactly as you left it, and leaving never gives you back a haul or any silk.
- Whatever is saved, the page opens, and shows only a position that the rules could have reached.
- Damage to one saved score or game never costs you another.
- Haul all leaves the leaves, the ants and the count of hauls just as pressing Haul until it's refused
  would. One Undo takes back one Haul all, no more and no less.
- Every wild branch can be finished in exactly its par, and never in fewer hauls.
- A wild branch's name always gives the same branch, on any device and any day, whatever is saved or was
  opened before.
- A link that's said to be copied opens the branch that you're on.

### Moves

- Leaves lie on a grid of hexagons, and never overlap. A notch is one cell.
- Leaves that are stitched together are one *side*, whose stiffness is the sum over its stems. A young,
  grown or old stem has a stiffness of 1, 2 or 4, plus one for each notch that it's bent. It can bend 3, 2
  or 1 notches.
- There's one chain at a time, though a new one can replace one that hasn't been hauled. It runs straight
  from one side to another across at most 12 open cells, and takes two ants for each.
- A haul moves one side one notch. In a tie, that's the side that the chain starts from. If a leaf is in
  the way or a stem would overbend, the haul is refused, and the stiffer side doesn't move instead.
- Haul all is enabled just when Haul is. It's refused, in Haul's words, only if it can't haul even one
  notch.
- A seam takes one silk, and joins two touching leaves of different sides. It holds that whole side where
  it is, and the ants let go. After a haul, the page offers only seams that hold a hauled leaf.
- When the ants let go, a stitched leaf goes back to where its side's last seam held it.
- Leaves that touch make a wall, stitched or not, but stems and wood don't. A chamber counts once the ants
  have let go.
- Par earns three stars, up to two hauls more earn two, and any other nest earns one.
- Undo gives a haul back, and a refused move is no step to undo. A Restart can be undone until you reload
  or open another branch.
- Hints are free, and count hauls in notches. Where no nest can be made, a hint gives the fewest presses
  of Undo that reach a position where one can.

### Wild branches

A wild branch is named by a size and a number from 1 to 999999, as in "Medium 4821".

| Size | Leaves | Par | The queen needs at least |
|-|-|-|-|
| Small | 4 | 3 to 5 | 4 cells |
| Medium | 5 | 5 to 7 | 6 cells |
| Large | 6 | 6 to 9 | 9 cells |

- It starts with no chamber. Every way to par hauls a side that's already stitched, and there's another
  nest, with the leaves placed differently, that can't be made at par.
- Among numbers 1 to 100 of a size, no two have the same leaves, even shifted, turned or mirrored.
- Its stars don't count in "of 45 stars".
- Today opens the Medium whose number is the local date when it's pressed, as YYMMDD. A size's button, and
  Next after a wild nest, open a random number other than the open one. A typed number may have leading
  zeros and surrounding spaces, and nothing else but its digits.
- While a branch is growing, the page says so and takes no moves. The last choice is the one that opens.
- Branches lists the ten that were opened last, latest first, but not one that was left before it had
  grown. Dropping off the list, or damage to the list, costs no score or game.
- While a wild branch is open, the address ends as in `#medium-4821`, and choosing one of the 15 clears
  that. A choice adds no step to the browser's Back. Copy link copies the address, and says whether it
  could. Both turn several slashes at the start into one, and a backslash into `%5C`.
- A link opens its branch, whatever its capitals and leading zeros, and counts as a choice. Any other
  ending leaves you where you were, and the page says "That link isn't a branch." until the next choice
  or change to the game.

### What's kept

- Each branch keeps its unfinished game after every change, with its steps to undo. A hint, a refusal or a
  drag isn't kept. Opening a game makes no sound, and earns no score.
- Of a finished nest, only the best score is kept, and the branch next opens at its start. Undoing the
  last seam makes the game unfinished again.
- Branches marks a branch "In progress" just when its kept game differs from its start.
- A kept game that's damaged, or that the rules couldn't have reached on that branch, is dropped whole. A
  saved score that's below par or isn't a whole number counts as none, and the next nest replaces it.
- If two tabs play one branch, neither changes the other's game, and the latest change is the one kept.
  With no link, a reload opens the branch that was chosen last in any tab.
- If the browser refuses to save, play goes on, and the tab keeps its games until it's reloaded.

### The page

- Each move and each refusal sounds, unless the sound is off. Haul all sounds once, as its last notch would.
- After a tap or click that closes a dialog or presses Next, another tap, click or drag that starts within
  24 pixels and half a second does nothing.
- The grid is plain wherever a leaf can go, and quieter than the leaves. No stems cross at a branch's start.
- If the browser's graphics are reset, the whole picture comes back by itself, and the game is unchanged.
- On a phone as small as 375 by 553 or 320 by 568, all but the game's title and the kinds of leaf is in view
  without a scroll, and no button's word is cut off. The picture is at least 200 pixels tall, and stays put
  when the notice changes.

## Limits

- Stet's pages are experimental. The game has been tried only in Chromium, and on no real phone.
- A wild branch is grown again whenever it's needed. On a desktop, a Large took 50 ms, and the slowest of
  1,500 took 270 ms.
- On a rare wild branch, such as Large 23210, one long stem passes behind other leaves.
- Leaves may bump briefly after a long Haul all.
- If the browser is killed or refuses a save, a game comes back as it was last saved, with no warning.
- If the saved scores' text can't be read at all, they're all passed over.
- Renaming a branch or raising its par may drop its score, and renaming it or changing its leaves may drop
  its game. An older version of the page drops a kept game that has a Haul all in it.
- The space bar hauls only while the picture has the focus. The letter keys go by the letter, and not by
  their place on the keyboard.
- A tap where the chain meets a leaf hauls.
- The words on the moves' buttons are small, so that they fit a phone. Enlarged text may need a scroll.

## What's proved

`stet prove --thorough` proves these, for any leaves and any moves. It doesn't rule out a panic, or a
search for a chamber, a hint or a wild branch that never ends.

- Stitched edges never separate, no stem is bent past its reach, and no two leaves overlap. The colony
  never uses more ants or silk than it has.
- A stretch is accepted just when there's no chain yet, a straight row of 1 to 12 open cells leads to
  another side, and there are ants enough. It moves nothing, and the chain never passes through a leaf.
- A side's stiffness is as the rules say. A haul moves the less stiff side by exactly one notch, and
  nothing else. It's refused just when there's no chain or no gap, when it would overbend a stem, or when
  that side would run into another leaf or the place that one has to spring back to.
- Haul all leaves the whole game just as hauling until it's refused would. It's refused just when a haul
  is, and for the same reason. One Undo after it gives back the game and its steps as they were.
- A stitch is accepted just when there's silk, and the two edges touch and are on different sides. It
  joins those two sides alone and holds them where they are, and every other leaf springs back.
- Letting go springs every leaf back. Whenever there's no chain, every unstitched leaf is where it grew.
- A refused move changes nothing, only hauling adds to the count, and every move comes to an end.
- A refusal's reason is true, apart from the few that are listed as only tested.
- A nest is one connected space of open cells, with as many as the queen needs, and no open path leads out
  of it. If there's such a space and the ants have let go, the largest one is found.
- Each chain that the arrow keys offer crosses a straight, open gap and has ants enough. Of all such chains
  from one side to another in one direction, they offer just one, a shortest.
- Every seam on offer would be accepted. Every pair of leaves that can be stitched is offered, except that
  after a haul, one of the two has to be a leaf that the chain has moved.
- Stars go by hauls over par, and a saved score below par counts as none. Recording a score keeps the
  better of the old and the new.
- An unfinished game's saved text reads back as exactly that game, with the same steps to undo. Any other
  text is dropped, or gives an unfinished game that the rules reach from that branch's start. A finished
  nest has no saved text.
- A wild branch's leaves, par and queen are within the limits that the code sets for its size. It can be
  finished in exactly its par, because that's checked each time that one is grown, and leaves that fail are
  thrown away. Growing reads no clock, storage or state, but only the name.
- No two wild branches are saved under the same name. The list of those opened last has at most ten, and
  none twice. A random one has the size that was asked for, and is never the one that it was asked to avoid.

These are proved of the page's own code, if it runs as Stet's model of a page says:

- Only a finished nest is scored, and its score is its own count of hauls.
- The page shows only such true refusals. It says that no edges touch only if none do, and the arrow keys
  never say that there's no gap when there are just too few ants.
- A badge's words are its leaf's letter and its side's stiffness. A chamber's tag gives its cells and the
  number that the queen needs, and a drag's tag gives its chain's ants.
- Each move and each refusal calls for a sound, and no note is played while the sound is off.
- Going to a branch makes no sound, records no score, and replaces no kept game.
- No game changes while a branch is growing, and a change is written only under the name of the branch
  that's open.
- Copy link reports success only if the browser said that it copied, and what it copies ends in `#` and the
  open wild branch's name.

## What's only tested

`stet test --thorough --scripts` tests these, and needs Chromium and Python. Many tests compare the game
with a slow, plain model that shares no code with the rules, and tries every move.

- The solver finds the fewest hauls, and says that there's no nest only if there's none. The model checks
  the pars of the 15, and all of their 13,000 or so positions. Positions that differ only in which edge a
  seam is on count as one.
- From each of those positions, and those of three wild branches, the hints lead to a nest in the fewest
  hauls or give the fewest presses of Undo. Their arrows match their words.
- No wild branch can be finished below par, and each keeps the other rules for wild branches, with the
  numbers in the table. The model checks 30 chosen names and some generated ones. Numbers 1 to 100 of each
  size all differ, and are what they always were.
- A refusal is right about how many ants a gap takes, that there's no straight gap, that two leaves are
  stitched together, or that a seam's edges don't touch. Each refusal has the right sentence, and gives the
  right one of several true reasons.
- Each leaf has its letter, and the seams on offer come in the right order and on the right edges.
- The page opens the branch that was chosen, makes the move or the Undo that the player meant, and shows
  the result. The tests use keys, buttons, drags, interrupted drags and double taps, and finish each of the
  15 at par with the pointer.
- Each score and game is stored and fetched under its own branch, through reloads, two tabs, damage and
  refused saves.
- Links, typed numbers, Today and the list of wild branches follow their rules, and a copied link opens its
  branch.
- Each sound has the right number of notes.
- The layout works at 49 sizes of window. A short phone has everything in view on the 15 and on three wild
  branches, with the longest notice that each can give.
- Leaves, ants, seams, outlines, chambers, marks, tags, arrows and badges are drawn in the right places.
  The picture is the same to the pixel after a reset of the graphics.
- Leaves stay in view wherever they're hauled, on the 15 and on numbers 1 to 100 of each size. The grid is
  at full strength there on those wild branches, and its pixels are read on the 15 and on six wild ones.
- No two stems cross or touch at the start of those same branches, of generated ones, or of Large 2866,
  11438 and 23210. None cross in 10,000 crowded heaps of leaves. Numbers 1 to 575000 of each size were
  checked once, outside the tests.

No test checks what the notes sound like, that the browser plays them, or how the rest of the scenery
looks. The sentence for a link that couldn't be copied was only checked by hand.

## The code

The code's "level" is the player's "branch". Its own `Branch` is a level's leaves and seams as they lie in
one position.

| In site/src | What it has |
|-|-|
| hex, leaf, branch, chain, chamber, game, proofs/ | The rules, their claims and their proofs |
| level, levels, scores, recent | The puzzles, their marking, and the wild ones opened last |
| attempt, kept | A game with its moves, for Undo, and the text that it's kept as |
| wild_name, wild, scatter, survey | A wild branch's name, and how it grows |
| choices, solver, advice, aim, words | The moves on offer, hints, what a drag means, and the sentences |
| session, pick, grove, links, pointer, double_tap, keys, hints, saved, sound | The page's state |
| app, panel, stage, level_list, wild_list, help | The views |
| point, camera, picture/ | The drawing |
| helpers.tests, player.tests, samples.tests | The steps, the player and the levels that tests share |
| model.tests, model_search.tests | The plain model, and its searches |

Each file's tests are beside it, and those of site/style.css are in layout.tests. The scripts in test/ do
what a page's test can't: they reset the graphics, and drag with the right mouse button.

**Any change to what scatter.stet draws or wild.stet accepts changes every player's wild branches.** If a
new level's leaves can be hauled out of view, give it `outskirts`.

The page uses Stet's look, icons, dialog, shortcuts, storage, router, worker and extra/undo, and toasts for
Copy link. Other notices aren't toasts, since they have to stay until the position changes. It leaves out
tabs, since Branches shows the wild ones and the 15 together, and extra/zoomable, since a level always fits
the canvas and a drag is already how a chain is stretched. Games are kept with `Storage` itself, since a
slot has one fixed key, and `storage.records` loads only after the page has opened.
