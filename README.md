# Ants Pull the Leaves Together

A puzzle on a 2D canvas. Weaver ants haul springy leaves together and stitch them with silk. On each
of 15 branches, close off a chamber that's large enough for the queen, in as few hauls as you can. Then there
are wild branches without end: one for each day, and any of them can be sent to a friend as a link.

- **Stretch** a chain by dragging from one leaf to another, or by tapping each. Dashed outlines show
  where it would take the leaves.
- **Haul** one notch by tapping the chain, and **stitch** by tapping the white mark between two leaves.
- **Haul all**, or the key A, hauls as far as the outlines in one press.
- There are buttons for Haul, Haul all, Stitch, Let go, Undo, Restart and Hint. The whole game can be played
  from the keyboard, and How to play lists the keys.

Your best scores, the branch that you're on and each branch's half-built nest are kept in the browser.

It's written in Stet, whose pages are experimental. It has been tried only in Chromium.

    stet run --watch                    # serves it at http://127.0.0.1:8080
    stet prove --thorough
    stet test --thorough --scripts      # the page's tests need Chromium, and its script Python

## The rules

SPEC.md is loose, and these are the choices that fill it in.

- Leaves lie on a grid of hexagons, and never overlap. A notch is one cell.
- There's one chain at a time. It runs straight from one side to another across open cells, and takes
  two ants for each. It can cross at most 12, which is more than any level has the ants for.
- Leaves that are stitched together are one *side*. A side's stiffness is the sum over its stems. A
  stem's is 1, 2 or 4, by its age, plus one for each notch that it's bent.
- A haul moves the less stiff side one notch. In a tie, that's the side that the chain starts from.
  It's refused if a stem would go past its reach (3, 2 or 1 notches), or if a leaf is in the way. The
  stiffer side doesn't move instead.
- A seam takes one silk, and joins two touching leaves of different sides. It holds that whole side
  where it is, and the ants let go. After a haul, the page offers only seams that hold a hauled leaf.
- When the ants let go, an unstitched leaf goes back to where it grew, and a stitched one to where its
  side's last seam held it.
- Leaves that touch make a wall, stitched or not. Stems and wood don't. A chamber counts once the ants
  have let go.
- Par earns three stars, up to two hauls more earn two, and any other nest earns one. Undo gives a haul
  back, and hints are free.
- No game can beat par, so a saved score below par counts as none, and the next nest replaces it.
- Each move and each refusal sounds, unless the sound is off.
- The grid is plain wherever a leaf can go, and quieter than the leaves. No stems cross at a branch's
  start.
- If the browser's graphics are reset, the whole picture comes back by itself, and the game is unchanged.
- On a phone as short as 375 by 553 or 320 by 568, the name, the lesson, the figures, the picture, the notice
  and every button are in view without a scroll. The game's title makes way. The picture is at least 200
  pixels tall, and stays put when the notice changes.
- Where no nest can be made, a hint gives the fewest presses of Undo that reach a position where one can.

### Taps

This must always hold: choosing a branch never makes a move in it.

- After a tap or click that closes a dialog or presses Next, another in the same place within half a second
  does nothing. The same place is within 24 pixels, and a drag that starts there and then is dropped too.
- Keys, and taps that come later or elsewhere, aren't affected. Two quick taps on a chain haul twice.

### Haul all

These must always hold:

- Haul all leaves the leaves, the ants and the count of hauls just as pressing Haul until it's refused would.
- One Undo takes back one Haul all, no more and no less.

In detail:

- It's enabled just when Haul is. Each notch counts as one haul, and it doesn't stitch or let go.
- Stopping short after one notch or more isn't a refusal. If it can't haul even one, it's refused in Haul's
  words, and leaves no step to undo.
- A press that hauls sounds once, as its last notch would.
- It's still one step to undo after a reload. A hint counts hauls in notches, and Undo in presses.
- On a phone that's 320 pixels wide, Haul, Haul all, Stitch and Let go fit with no word cut off.

### Wild branches

A wild branch is named by a size and a number from 1 to 999999, as in "Medium 4821". These must always hold:

- Every wild branch can be finished in exactly its par, and never in fewer hauls.
- A name always gives the same branch, on any device and any day, whatever is saved or was opened before.
- Playing one branch never changes another's score or game.
- A link that's said to be copied opens the branch that you're on.

| Size | Leaves | Par | The queen needs at least |
|-|-|-|-|
| Small | 4 | 3 to 5 | 4 cells |
| Medium | 5 | 5 to 7 | 6 cells |
| Large | 6 | 6 to 9 | 9 cells |

- It starts with no chamber. Every way to par hauls a side that's already stitched, and there's another
  nest, with the leaves placed differently, that can't be made at par.
- Among numbers 1 to 100 of a size, no two have the same leaves, even shifted, turned or mirrored.
- Every rule of play, of the picture and of what's kept applies to it. "Of 45 stars" counts only the 15.
- Today opens the Medium whose number is the local date when it's pressed, as YYMMDD. A size's button, and
  Next after a wild nest, open a random number other than the open one.
- A typed number may have leading zeros and surrounding spaces, and nothing else but its digits.
- Branches lists the ten that were opened last, latest first. One that's left before it has grown wasn't
  opened. Dropping off the list, or damage to the list, costs no score or game.
- While a branch is growing, the page says so and takes no moves. The last choice is the one that opens.
- While a wild branch is open, the address ends as in `#medium-4821`, and choosing one of the 15 clears
  that. A choice adds no step to the browser's Back. Copy link copies the address, and says whether it could.
  Both tidy the rest of it: several slashes at the start become one, and a backslash becomes `%5C`.
- A link opens its branch, whatever its capitals and leading zeros, and counts as a choice. Any other
  ending leaves the player on their usual branch, which in an open tab is the one that it's on. The page
  says "That link isn't a branch." until the next choice or change to the game.

Only names are saved, and a branch is grown again when it's needed. In Chromium on a desktop, a Large took
50 ms, and the slowest of 1,500 took 270. No phone has been timed. **Any change to what scatter.stet draws
or wild.stet accepts changes every player's branches,** so a test pins the first hundred of each size.

### What's kept

These must always hold:

- You get a game back exactly as you left it, and leaving never gives you back a haul or any silk.
- Whatever is saved, the page opens, and shows only a position that the rules could have reached.
- Damage to one saved score or game never costs you another.

In detail:

- Each branch keeps its own unfinished game, through a reload or a look at another branch. Opening it
  makes no sound, and never earns a score. A hint, a refusal or a drag under way isn't kept.
- Undo then goes back through the same steps, as far as the branch's start, but not past a Restart.
- Undo and Restart are kept like any other change. A finished nest isn't kept: its score is, and the
  branch next opens at its start. Undoing the last seam makes the game unfinished again.
- Branches marks a branch "In progress" just when its kept game differs from its start.
- A kept game that's damaged, or that the rules couldn't have reached on that branch, is dropped whole.
- Two tabs on different branches keep each other's games. On the same branch, the latest change is the
  one kept, and neither tab's game changes while it's being played.
- A saved score that isn't a whole number of hauls counts as none, and the others stand. Scores that
  can't be read at all are passed over.
- If the browser refuses to save, play goes on, and the tab keeps its games until it's reloaded.
- The tabs share one record of the branch that you're on, so with no link, a reload opens the one chosen
  last in any, wild or not.

There are limits. A browser that's killed may lose its last saves, and one that refuses a save doesn't
have it after a reload. Either way, the game comes back as it was last saved. Renaming a level or raising
its par may drop its score, and renaming it or changing its leaves may drop its game.

### Other limits

- Scores whose text can't be read at all are all passed over, and a game that can't be saved gives no warning.
- The space bar hauls only while the picture has the focus, and the letter keys go by the letter.
- A tap where the chain meets a leaf hauls.
- Enlarged text may need a scroll.
- The words on the four moves' buttons are small, so that they fit a phone.
- Leaves may bump briefly after a long Haul all.
- An older version of the page drops a kept game that has a Haul all in it.

## What's proved

For any leaves and any moves:

- Stitched edges never separate, and no move undoes a seam.
- No stem is ever bent past its reach of 3, 2 or 1 notches, and no two leaves overlap.
- A stretch is accepted just when there's no chain yet, a straight row of 1 to 12 open cells leads to
  another side, and there are two ants for each. It moves nothing, and however far the chain is hauled,
  it never passes through a leaf. On the page, a new chain can also replace one that hasn't been hauled.
- A side's stiffness is the sum of 1, 2 or 4 for each stem, plus the notches that each is bent.
- A haul moves the less stiff side by exactly one notch, and nothing else. It's refused just when
  there's no chain or no gap, when it would overbend a stem, or when that side would run into another
  leaf or the place that one has to spring back to.
- Haul all leaves the whole game just as hauling until it's refused would. It keeps the same chain, stitches
  nothing, and counts one haul for each notch. It's refused just when a haul is, and for the same reason.
- One Undo after a Haul all gives back the game as it was before, with the same steps to undo.
- A stitch is accepted just when there's silk and the two edges touch and are on different sides. It
  joins those two sides alone and holds them where they are, and every other leaf springs back.
- Letting go springs every leaf back. Whenever there's no chain, every unstitched leaf is where it grew.
- The colony never uses more ants or more silk than it has.
- A refused move changes nothing, and only hauling adds to the count. Every move comes to an end.
- What a refusal says about the position is so. For instance, a leaf that's said to be in the way or
  overbent really would be. That leaves out the exact number of ants that a gap is said to take, and three
  reasons: that there's no straight gap, that two leaves are stitched together, and that a seam's edges
  don't touch.
- A nest is one connected space of open cells, with at least as many as the queen needs, and no open
  path leads out of it. If there's such a space and the ants have let go, the largest one is found.
- The arrow keys pick from a list of chains that each cross a straight, open gap and have ants enough. Where
  such chains run from one side to another in one direction, the list has just one of them, a shortest.
- Every seam on offer would be accepted. Every pair of leaves that can be stitched is offered, except
  that after a haul, one of the two has to be a leaf that the chain has moved.
- Stars go by hauls over par, as above, and a saved score below par counts as none. Recording a
  score keeps the better of the old and the new.
- An unfinished game's saved text reads back as exactly that game, with the same steps to undo. Any other
  text is dropped, or gives an unfinished game that the rules reach from that branch's start. A finished
  nest has no saved text.
- A wild branch's leaves, par and queen are within the limits that the code sets for its size. That those
  limits are the ones in the table above is only tested.
- A wild branch can be finished in exactly its par. That's checked each time that one is grown, by playing
  the solver's moves through the rules, and leaves that fail are thrown away. That it can't be finished in
  fewer hauls is only tested, and so are the pars of the 15.
- No two wild branches are saved under the same name. The list of those opened last has at most ten, and
  none twice.
- A random wild branch has the size that was asked for, and is never the one that it was asked to avoid.

And about the page's own code, if it runs as Stet's experimental model of a page says:

- Only a game with a finished nest is scored, and its score is its own count of hauls.
- The refusals that the page shows are true, with the same exceptions. It says that no edges touch only if
  none do, and the arrow keys never say that there's no gap when there are just too few ants.
- A badge's words are its leaf's letter and its side's stiffness, which is the number that a haul goes by.
  A chamber's tag gives its cells and the number that the queen needs, and a drag's tag gives its chain's
  ants. That badges and tags appear at all is only tested.
- Each move and each refusal calls for a sound, and no note is played while the sound is off. That each
  sound has any notes is only tested.
- Going to a branch makes no sound, records no score, and replaces no kept game.
- No game changes while a branch is growing, and a change is written only under its own level's name.
- Copy link reports success only if the browser said that it copied, and what it copies ends in `#` and the
  open wild branch's name. That the link then opens that branch is only tested.

The compiler also checks that growing reads no clock, storage or state, but only the name.

The proofs don't rule out a panic, or a search for a chamber, a hint or a wild branch that never ends.

How the page uses the proved rules is mostly only tested: that it opens the branch that was chosen, makes the
move or the Undo that the player meant, and shows the result. So is saving: that each nest is scored under its
own branch, and that the right game is stored and fetched.

## What's only tested

- The sentence for each refusal, which of several true reasons is given, each leaf's letter, the order
  of the seams on offer, and the edge that each goes on.
- That the solver finds the fewest hauls, and says that there's no nest only if there's none. It's
  compared with a search of every legal move, on a plain model that shares no code with the rules. That
  checks each level's par, and all of the 13,000 or so positions that a player can reach. Positions
  that differ only in which edge a seam is on count as one.
- Hints. A player who has only their words follows them from each of those positions, and has to reach
  a nest in the fewest hauls. Each hint's arrow is checked on the way. From each dead end, the presses
  of Undo that it gives are compared with the model's.
- That no wild branch can be finished below par. The survey and the solver have to agree on that each time
  that one is grown, but neither is proved. The plain model checks it on 30 chosen names and on generated
  ones, along with the empty start, the stitched haul and the other nest. It also checks the survey, and
  the hints on one branch of each size.
- For numbers 1 to 100 of each size: that no two have the same leaves, that each is what it always was, and
  that its stems are clear, its leaves in view and its grid at full strength.
- Links, typed numbers, Today, growing, the list's order and tiles, and wild games and scores in the page.
  The sentence for a link that couldn't be copied was only checked by hand.
- That every leaf is on the canvas in each position of the 15. If a new level fails this, give it
  `outskirts`.
- The page: gestures and their interruptions, keys, figures, notices, Undo, saving and loading scores,
  and the layout at 49 sizes of window. Each level can be finished at par with the pointer.
- That a short phone has everything in view, on the 15 and on three wild branches, with the longest notice
  that any of their positions gives.
- That the picture is the same to the pixel after a reset of the graphics. test/graphics_reset.py forces one.
- That a second tap does nothing after Next, or after a tile, a button or the backdrop closes a dialog.
- Haul all in the page: its button and key, when it's enabled, its notices, its one note, Undo through a
  reload, and that the four buttons fit in 320 pixels.
- Kept games in the page: reloads, Branches, Next, the "In progress" mark, two tabs, refused saves, and
  that a damaged game or score costs no other.
- How many notes each kind of move and a refusal have, and that a reload plays none.
- That no two stems cross or touch at a branch's start. The way that they're laid out rules out a crossing
  for any leaves, but that's argued in stem.stet and not proved, and it doesn't rule out a touch. The tests
  check both on the 15, on numbers 1 to 100 of each size, on Large 2866, 11438 and 23210, and on generated
  names. They also look for a crossing in 10,000 crowded heaps of leaves. Numbers 1 to 575000 of each size
  were checked once, outside the tests, and no stems cross or touch on any. Higher ones weren't all checked.
- That on a phone the grid is plain between any two cells that a leaf can reach, and dimmer than the lit
  side of any leaf.
- That things are drawn in the right places. Pixels are read back for leaves, ants, seams, outlines, the
  chamber, stitch marks, tags, a drag's lanes, a hint's arrow, and a badge's digits, color and dots.

Random games are also played against the plain model, as a second opinion on the proved rules. No test
checks that the browser plays the notes that it's asked for, what they sound like, or how the rest of the
scenery looks.

## The code

| In site/src | |
|-|-|
| hex, leaf, branch, chain, chamber, game | The rules and their claims |
| proofs/chamber | Why the search for chambers misses none |
| level, levels, scores, recent | The puzzles, their marking, and the wild ones opened last |
| attempt, kept | A game with its moves, for Undo, and the text that it's kept as |
| wild_name, wild, scatter, survey | A wild branch's name, and how it grows: leaves are scattered, and all that can be done with them is mapped |
| choices, solver, advice, aim, words | The moves on offer, hints, what a drag means, and the sentences |
| session, pick, grove, links, pointer, double_tap, keys, hints, saved, sound | The page's state |
| app, panel, stage, level_list, wild_list, help | The views |
| point, camera, picture/ | The drawing |

The page uses Stet's look, icons, dialog, shortcuts, storage, router, worker and extra/undo, and toasts for
Copy link. Other notices aren't toasts, since they have to stay until the position changes. It leaves out
tabs, since Branches shows the wild ones and the 15 together, and extra/zoomable, since a level always fits
the canvas and a drag is already how a chain is stretched. Games are kept with `Storage` itself, since a
slot has one fixed key, and `storage.records` loads only after the page has opened.
