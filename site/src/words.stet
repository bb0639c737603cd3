// What the page says about a game.
import ./branch { Branch, Seam, Snag }
import ./chain { Chain }
import ./chamber
import ./choices
import ./game { Game, Refusal, next_pull }

pub fn letter(leaf: Size) -> Text { "{Char(u8('A') + u8(leaf))}" }

// A leaf with all that's stitched to it, such as "A+C".
pub fn side_name(branch: Branch, leaf: Size) -> Text {
  var letters = List<Text>()
  for i in 0..branch.leaves.size {
    if branch.are_one_side(i, leaf) { letters.push(letter(i)) }
  }

  letters.join("+")
}

pub fn seam_name(seam: Seam) -> Text { "{letter(seam.a.leaf)} to {letter(seam.b.leaf)}" }

pub fn chain_name(held: Chain) -> Text {
  "from {letter(held.from.leaf)} {held.direction.name} to {letter(held.to.leaf)}"
}

pub fn cells(count: Int) -> Text { count.with_noun("cell", "cells") }
pub fn hauls(count: Int) -> Text { count.with_noun("haul", "hauls") }

// How things stand, and what to do next.
pub fn situation(game: Game) -> Text {
  if game.nest() is some(nest) {
    return "The queen moves in! You closed {cells(nest.cells.size)} in {hauls(game.hauls)}."
  }

  if game.silk_left() == 0 {
    return "The silk is gone, and {shortfall(game)}. Undo, or restart."
  }

  held = game.chain else return next_step(game)
  if held.gap == 0 {
    return "The edges meet. Stitch them, or they'll spring back."
  }

  "The chain runs {chain_name(held)}. {who_gives_way(game.branch, held)}"
}

fn next_step(game: Game) -> Text {
  if not choices.chains(game).is_empty() {
    "Drag from one leaf to another to stretch a chain of ants."
  } else if not choices.seams(game).is_empty() {
    "The ants can't reach across any gap, but there are edges to stitch."
  } else {
    "The ants can't reach across any gap. Undo, or restart."
  }
}

fn shortfall(game: Game) -> Text {
  if game.chain is not none { return "ants can't hold a wall forever" }
  found = chamber.largest(game.branch) else return "the nest is still open"
  "the chamber has only {found.cells.size} of the {cells(game.colony.room)} that the queen needs"
}

fn who_gives_way(branch: Branch, held: Chain) -> Text {
  (a, b) = (branch.stiffness(held.from.leaf), branch.stiffness(held.to.leaf))
  pull = next_pull(branch, held)
  softer = side_name(branch, pull.leaf)
  if branch.snag(pull.leaf, pull.direction) is some(snag) {
    "{softer} would give way next, but {obstacle(snag)}."
  } else if a == b {
    "Both sides have stiffness {a}, so {softer} gives way, since the chain starts there."
  } else {
    "{softer} gives way next, with stiffness {min(a, b)} against {max(a, b)}."
  }
}

fn obstacle(snag: Snag) -> Text {
  match snag {
    :overbent(leaf) => "that would overbend the stem of {letter(leaf)}"
    :blocked(leaf) => "leaf {letter(leaf)} is in the way"
  }
}

// What the badges show, for someone who can't see them.
pub fn leaves(branch: Branch) -> Text {
  var parts = List<Text>()
  for i, leaf in branch.leaves {
    left = (leaf.age.reach - leaf.bend.notches()).with_noun("notch", "notches")
    parts.push("{letter(i)}: stiffness {branch.stiffness(i)}, {left} left.")
  }

  parts.join(" ")
}

pub fn refusal(game: Game, reason: Refusal) -> Text {
  match reason {
    :chain_in_use => "The ants are holding a chain. Stitch it or let go first."
    :nothing_to_grip => "A chain needs a straight, open gap to cross."
    :one_side => "Those two are stitched together, so they move as one."
    :too_few_ants(needed) => "That gap takes {needed} ants, and you have {game.colony.ants}."
    :no_chain => "Stretch a chain between two leaves first."
    :gap_closed => "The edges already meet."
    :snagged(snag) => "The ants won't haul, since {obstacle(snag)}."
    :no_silk => "There's no silk left."
    :not_touching => "A seam needs two edges that touch, on different sides."
    :out_of_reach => "The ants can't reach across any gap."
    :nothing_touches => "There are no touching edges to stitch."
    :nothing_hauled_touches =>
      "The ants can stitch only what they've hauled, and it touches no other side."
  }
}
