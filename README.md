# Ants Pull the Leaves Together

A puzzle on a 2D canvas. Weaver ants haul springy leaves together and stitch them with silk. On each
of 15 branches, close off a chamber that's large enough for the queen, in as few hauls as you can.

- **Stretch** a chain by dragging from one leaf to another, or by tapping each. Dashed outlines show
  where it would take the leaves.
- **Haul** one notch by tapping the chain, and **stitch** by tapping the white mark between two leaves.
- There are buttons for those too, and for Let go, Undo, Restart and Hint. The whole game can be played
  from the keyboard, and How to play lists the keys.

Your best scores and the level that you're on are kept in the browser. A half-built nest isn't.

It's written in Stet, whose pages are experimental. It has been tried only in Chromium.

    stet run --watch                    # serves it at http://127.0.0.1:8080
    stet prove --thorough
    stet test --thorough --scripts      # the page's tests need Chromium

## The rules

SPEC.md is loose, and these are the choices that fill it in.

- Leaves lie on a grid of hexagons, and never overlap. A notch is one cell.
- There's one chain at a time. It runs straight across open cells, and takes two ants for each.
- Leaves that are stitched together are one *side*. A side's stiffness is the sum over its stems. A
  stem's is 1, 2 or 4, by its age, plus one for each notch that it's bent.
- A haul moves the less stiff side one notch. In a tie, that's the side that the chain starts from.
  It's refused if a stem would go past its reach (3, 2 or 1 notches), or if a leaf is in the way.
- A seam takes one silk, and joins two touching leaves of different sides. It holds that whole side
  where it is, and the ants let go.
- When the ants let go, an unstitched leaf goes back to where it grew, and a stitched one to where its
  side's last seam held it.
- Leaves that touch make a wall, stitched or not. Stems and wood don't. A chamber counts once the ants
  have let go.
- Par earns three stars, up to two hauls more earn two, and any other nest earns one. Undo gives a haul
  back, and hints are free.

## What's proved

For any leaves and any moves:

- Stitched edges never separate, and no move undoes a seam.
- No stem is ever bent past its reach, and no two leaves overlap.
- A haul moves the less stiff side by exactly one notch, and nothing else. It's refused only if there's
  no chain or no gap, if it would overbend a stem, or if that side would run into another leaf or the
  place that one has to spring back to. The number that each stem adds to a side is only tested.
- Whenever there's no chain, every unstitched leaf is back where it grew.
- The colony never uses more ants or more silk than it has.
- A refused move changes nothing, and only a haul adds to the count.
- A nest is one connected space of open cells, with at least as many as the queen needs, and no open
  path leads out of it. That every such space is found is only tested.
- Recording a score keeps the better of the old and the new. Saving it is only tested.

The proofs are about calls that return. They don't rule out a panic.

## What's only tested

- Which chains can be stretched, and the rules as a whole, against a plain model on random games.
- Finding chambers, against a flood from the outside on random walls.
- Each level's par is the fewest hauls that the solver finds, and each can be finished at par on the
  page with the pointer. The same solver gives the hints.
- The page: gestures and their interruptions, keys, figures, notices, Undo, saved scores and the phone's
  layout. Pixels are read back for leaves, ants, seams, outlines, the chamber, and a badge's color and
  dots. The digits on a badge and the sounds aren't checked.

## The code

| In site/src | |
|-|-|
| hex, leaf, branch, chain, chamber, game | The rules and their claims |
| level, levels, scores | The puzzles and their marking |
| choices, solver, advice, aim, words | The moves on offer, hints, what a drag means, and the sentences |
| session, pointer, keys, hints, saved, sound | The page's state |
| app, panel, stage, level_list, help | The views |
| point, camera, picture/ | The drawing |

The page uses Stet's look, icons, dialog, shortcuts, storage and extra/undo. It leaves out toasts, since
a notice here describes the position and has to stay until that changes, and extra/zoomable, since a
level always fits the canvas and a drag is already how a chain is stretched.
