# Reviews

## 2027-01-09, at 696b0f8

### Bugs

**1. Stems cross at the start of some Large wild branches.** It's only in the picture, and it's rare.

- **Input:** with nothing saved, open `#large-2866` or `#large-11438`.
- **Right answer:** no stems cross. README.md says "No stems cross at a branch's start", and that every rule
  of the picture applies to a wild branch. It also says that a name always gives the same branch.
- **What it did:** in both, B's stem runs from the upper left of the bough across half of the picture, and
  makes an X with F's stem. Seen in Chromium at 1400 by 950.
- **How often:** these are the only two in Large 101 to 11999. There are none in Small 101 to 49999, or in
  Medium 270000 to 289999, which has every Today of 2027 and 2028.

### For the owner to decide

Each of these was seen, and none is counted as a bug. README.md allows the first three.

- **One bad character in the saved scores hides them all.** With
  `{"best":{"Soft and Stiff":4,"Three Walls":3x,"All Together":5}}`, or with the text cut short, Branches says
  "0 of 45 stars" and gives no warning. The next nest starts a new table, and the old text is set aside where
  the page never reads it. That fits "Scores that can't be read at all are passed over", but hardly "Damage to
  one saved score never costs you another".
- **A game that can't be saved gives no warning, though a score does.** On First Seam, press →, H, fill the
  browser's storage, press H and reload. Hauls goes from 2 back to 1.
- **R and then a reload lose a half-built nest for good.** Restart is one key and doesn't ask, and Undo
  can't go back past it after a reload.
- **The space bar hauls only while the picture has the focus.** On a new page, → and then Space does nothing.
  The last ticket names it beside H, which needs no focus. How to play and README.md don't mention it.
- **On a short phone, the move buttons are below the edge of the window.** At 320 by 568 or 375 by 553, Haul
  and its row need a scroll on Medium 270109, and are partly hidden on First Seam.

### What was tried

- **The built page in Chromium:** Haul all by key, held key and double click, with Undo, Restart and reloads.
  Keys with Ctrl or Caps Lock, and under each dialog. A drag that ends off the canvas, and a change of branch
  under a finger. Odd links and typed numbers, 14 links in quick succession, Back and Forward, and Today on each
  side of the date line. Two tabs on one branch, storage that's full, blocked or damaged, no worker, no
  network, and a kept game of 3,000 moves.
- **Wild branches:** random play, a reload, and then the hints to a nest on nine of them. The slowest hint took
  half a second. For 24 names, the browser gives the same par and supplies as `stet eval`. The plain model agrees
  with the par and the other rules of a good puzzle on 900 names across the range, and on every Today of 2027.
- **Not tried:** another browser, a real phone, or listening to the sound.

## 2027-01-09, a second look, at d1adf3f

### Bugs

All three were seen in the built page in Chromium, with nothing saved. None loses a score or a game.

**1. A double tap or double click on a tile in Branches can make a move in the game that it opens.** It happens
when that game's chain or stitch mark comes to lie under the pointer. One Undo takes the move back.

- **Input, by touch at 390 by 800:** open Three Walls, and press →, A. Open First Seam. Open Branches, and tap the
  Three Walls tile twice at (236, 361), about 0.15 s apart.
- **Input, by mouse at 1280 by 720:** open Odd One Out, and press → ten times. Open First Seam. Open Branches, and
  double-click the Odd One Out tile at (965, 455).
- **Right answer:** Three Walls has its chain and Silk 1, and Odd One Out has Hauls 0. README.md says "You get a
  game back exactly as you left it", and that opening one makes no sound. A single tap does so, and so does a
  double one that lands over Restart, Stitch or Let go.
- **What it did:** Three Walls was stitched, with a seam's five notes, and said "The silk is gone, and the nest is
  still open. Undo, or restart." It was the same after a reload. Odd One Out opened with Hauls 1.

**2. With a doubled slash in the address, Copy link copies the wrong branch, and says "Link copied."** It takes
an odd address, and a host that serves the page there, as the review's own server did.

- **Input:** open the site at `//#small-5`. In Branches, open Medium 4821 by its number. Press Copy link, and paste.
- **Right answer:** the address and the link end in `#medium-4821`. README.md says "While a wild branch is open, the
  address ends as in `#medium-4821`".
- **What it did:** both still ended in `#small-5`, and after such a choice a reload goes back to Small 5. From `//`
  alone, the link named no branch. A backslash in the query, as in `/?a=b\c`, does the same on any host.
  `/index.html` and `/?fbclid=…` are fine.

**3. After the browser's graphics are reset, the grid, the bough and the backdrop are gone.** It's only in the
picture, but a gap's cells can't be counted.

- **Input:** open First Seam with the canvas accelerated, and send the DevTools command `Browser.crashGpuProcess`,
  which stands in for a reset of the graphics driver. Chromium ran with `--enable-gpu --use-gl=angle
  --use-angle=swiftshader --ignore-gpu-blocklist --enable-unsafe-swiftshader --enable-gpu-rasterization`.
- **Right answer:** the whole picture comes back once the browser has restored the canvases, as the leaves and ants
  do. README.md says "The grid is plain wherever a leaf can go".
- **What it did:** the leaves hung on a blank ground, through 15 seconds, a haul, an Undo and a Restart. Resizing the
  window brought the rest back.

### For the owner to decide

Each of these was seen, and none is counted as a bug.

- **Tapping each leaf to turn a chain round can haul it instead.** On First Seam, press →, and tap B's tip, just
  short of the middle of the cell that the chain holds. Hauls is 1. A drag turns it round for nothing.
- **The letter keys go by the letter, and not by the key.** The L key as a Russian layout sends it doesn't let go.
- **Large text pushes the moves off a phone.** At 360 by 740 on Large 123456, a 20-pixel default font leaves only
  the top of their row in view. At 24 pixels, the page is also wider than the window.

### What was tried

- **Touch and the mouse, against a new model of the rules:** random, slightly inexact drags and taps, with Undo and
  reloads, and then the hints to a nest by pointer. That was on the 15 and on 60 wild branches, in four windows at
  three pixel ratios. The figures and each leaf's stiffness and notches agreed at all 1,613 steps, and so did each
  saved score.
- **Saves from older builds:** scores and the sound setting from 419def5, and half-built nests too from fe2083a
  and bf95966, all open in this one. A tab that comes back from the browser's Back cache keeps another tab's score.
- **Sound, measured at the output:** each kind of move and a refusal gives a signal that doesn't clip, and there's
  none while it's off.
- **Also without a fault:** Today in Thai, Persian, Saudi, Japanese and Nepali locales. Copy link over plain HTTP.
  A double click on Next, a right click during a drag, arrow keys in the dialogs, and forced colors. Memory grows
  by only about 25 KB for each Large that's opened.
- **Stems:** none touch in 6,000 more Large and 18,000 more Medium names, between 300001 and 901500. That doesn't
  clear the first review's two, since the code hasn't changed.
- **Not tried:** another browser, a real phone or a screen reader. README.md's "What's proved" wasn't gone through
  again.
