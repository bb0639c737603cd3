// Works out what the player means by a place in the picture.
import ./branch { Branch, Seam, Spot }
import ./chain { Chain }
import ./game { Game }
import ./point { Point, center_of, pitch }

// A chain that's being drawn out from a leaf. It has a `target` once the pointer is on another one,
// and a `chain` if the two are in line.
pub data Aim { leaf: Size, start: Point, end: Point, target: Size?, chain: Chain? }

fn place_of(branch: Branch, spot: Spot) -> Point { center_of(branch.cell_of(spot)) }

// The nearest leaf, if the place is on it or very close.
pub fn leaf_at(branch: Branch, place: Point) -> Size? {
  var nearest: Size? = none, least = pitch * 0.75
  for i, leaf in branch.leaves {
    for cell in leaf.cells() {
      distance = center_of(cell).distance(place)
      if distance < least { (nearest, least) = (i, distance) }
    }
  }

  nearest
}

pub fn seam_at(branch: Branch, seams: [Seam], place: Point) -> Seam? {
  seams
    .filter(seam => distance_to_seam(branch, seam, place) < pitch * 0.4)
    .min_by(seam => distance_to_seam(branch, seam, place))
}

fn distance_to_seam(branch: Branch, seam: Seam, place: Point) -> F64 {
  place_of(branch, seam.a).toward(place_of(branch, seam.b), 0.5).distance(place)
}

pub fn is_on_chain(game: Game, place: Point) -> Bool {
  held = game.chain else return false
  (from, to) = (place_of(game.branch, held.from), place_of(game.branch, held.to))
  inset = (to - from).unit() * (pitch * 0.5)
  place.distance_to_line(from + inset, to - inset) < pitch * 0.5
}

// Nobody drags exactly along the grid, so this finds the chain whose ends are nearest to the
// drag's.
pub fn between(game: Game, start: Point, end: Point) -> Aim? {
  branch = game.branch
  leaf = try leaf_at(branch, start)
  under = leaf_at(branch, end)
  target = if under == leaf { none } else { under }
  chains = chain.all_from(branch, leaf).filter(candidate => target == candidate.to.leaf)
  nearest = chains.min_by(candidate => {
    place_of(branch, candidate.from).distance(start)
      + place_of(branch, candidate.to).distance(end)
      + if candidate.ants > game.colony.ants { pitch * 2.0 } else { 0.0 }
  })

  Aim { leaf, start, end, target, chain: nearest }
}
