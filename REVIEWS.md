# Reviews

## 2027-01-09, at 696b0f8

### Bugs

**1. Stems cross at the start of some Large wild branches.** It's only in the picture, and it's rare.

- **Input:** with nothing saved, open `#large-2866` or `#large-11438`.
- **Right answer:** no stems cross. README.md says "No stems cross at a branch's start", and that every rule
  of the picture applies to a wild branch. It also says that a name always gives the same branch.
- **What it did:** in both, B's stem runs from the upper left of the bough across half of the picture, and
  makes an X with F's stem. Seen in Chromium at 1400 by 950.
- **How often:** these are the only two in Large 101 to 11999. There are none in Small 101 to 49999, or in
  Medium 270000 to 289999, which has every Today of 2027 and 2028.

### For the owner to decide

Each of these was seen, and none is counted as a bug. README.md allows the first three.

- **One bad character in the saved scores hides them all.** With
  `{"best":{"Soft and Stiff":4,"Three Walls":3x,"All Together":5}}`, or with the text cut short, Branches says
  "0 of 45 stars" and gives no warning. The next nest starts a new table, and the old text is set aside where
  the page never reads it. That fits "Scores that can't be read at all are passed over", but hardly "Damage to
  one saved score never costs you another".
- **A game that can't be saved gives no warning, though a score does.** On First Seam, press →, H, fill the
  browser's storage, press H and reload. Hauls goes from 2 back to 1.
- **R and then a reload lose a half-built nest for good.** Restart is one key and doesn't ask, and Undo
  can't go back past it after a reload.
- **The space bar hauls only while the picture has the focus.** On a new page, → and then Space does nothing.
  The last ticket names it beside H, which needs no focus. How to play and README.md don't mention it.
- **On a short phone, the move buttons are below the edge of the window.** At 320 by 568 or 375 by 553, Haul
  and its row need a scroll on Medium 270109, and are partly hidden on First Seam.

### What was tried

- **The built page in Chromium:** Haul all by key, held key and double click, with Undo, Restart and reloads.
  Keys with Ctrl or Caps Lock, and under each dialog. A drag that ends off the canvas, and a change of branch
  under a finger. Odd links and typed numbers, 14 links in quick succession, Back and Forward, and Today on each
  side of the date line. Two tabs on one branch, storage that's full, blocked or damaged, no worker, no
  network, and a kept game of 3,000 moves.
- **Wild branches:** random play, a reload, and then the hints to a nest on nine of them. The slowest hint took
  half a second. For 24 names, the browser gives the same par and supplies as `stet eval`. The plain model agrees
  with the par and the other rules of a good puzzle on 900 names across the range, and on every Today of 2027.
- **Not tried:** another browser, a real phone, or listening to the sound.
