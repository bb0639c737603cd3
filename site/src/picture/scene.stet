// Draws everything that moves, from the back to the front.
import browser
import ../aim { Aim }
import ../branch { Branch, Seam }
import ../chain { Chain }
import ../chamber { Chamber }
import ../game { Game, next_pull }
import ../point { Point, center_of, pitch }
import ./crew { Crew }
import ./foliage { colors_of, draw_blade, draw_fold }
import ./marks
import ./motion { Motion }
import ./nest
import ./pen { Pen, placed }
import ./scenery { Scenery }
import ./silk

// What to point out to the player. `forecast` is where the chain would haul the leaves to.
pub data Guides {
  seams: List<Seam>,
  next_seam: Seam?,
  forecast: Branch,
  aim: Aim?,
  hint: Chain?,
  chamber: Chamber?,
  is_won: Bool,
}

pub data Scene {
  scenery: read Scenery,
  game: read Game,
  guides: read Guides,
  motion: read Motion,
  crew: read Crew,
  // Pixels to a unit of the picture.
  zoom: F64,
}

pub fn Scene.draw(self, pen: Pen) {
  @draw_stems(pen)
  @draw_floor(pen)
  @draw_forecast(pen)
  @draw_folds(pen)
  @draw_leaves(pen)
  @draw_occupants(pen)
  @draw_seams(pen)
  @crew.draw(pen)
  @draw_hint(pen)
  @draw_aim(pen)
  if not @guides.is_won { @draw_badges(pen) }
  @draw_stitch_spots(pen)
}

fn Scene.draw_stems(self, pen: Pen) {
  for i, leaf in @game.branch.leaves {
    strain = F64(leaf.bend.notches()) / F64(leaf.age.reach)
    @scenery.stems[i].draw(pen, @motion.shift(i), strain)
  }
}

fn Scene.nest_age(self) -> F64 { @motion.seam_ages.last() else 0.0 }

fn Scene.draw_floor(self, pen: Pen) {
  chamber = @guides.chamber else return
  nest.draw_floor(pen, chamber, "rgb(255 236 190 / 0.22)")
  if @guides.is_won { nest.draw_lining(pen, chamber, @nest_age()) }
}

// A chamber has the queen in it, or else a note of its size.
fn Scene.draw_occupants(self, pen: Pen) {
  claim if @guides.chamber is not none and not @guides.is_won { marks.draw_tag called }
  claim before marks.draw_tag(_, _, text, ink) {
    @guides.chamber is some(shown)
      and text == "{shown.cells.size} of {@game.colony.room}"
      and (ink == marks.coral) == (shown.cells.size < @game.colony.room)
  }

  chamber = @guides.chamber else return
  if @guides.is_won {
    return nest.draw_household(pen, chamber, @nest_age(), @motion.seconds)
  }

  (size, room) = (chamber.cells.size, @game.colony.room)
  color = if size >= room { marks.amber } else { marks.coral }
  marks.draw_tag(pen, nest.heart_of(chamber), "{size} of {room}", color)
}

fn Scene.draw_forecast(self, pen: Pen) {
  for i, leaf in @guides.forecast.leaves {
    if leaf.bend == @game.branch.leaves[i].bend { continue }
    marks.draw_ghost(pen, @scenery.blades[i], center_of(leaf.bend))
  }
}

fn Scene.draw_folds(self, pen: Pen) {
  leaves = @game.branch.leaves
  places = List.filled_by(
    leaves.size,
    i => leaves[i].spine.map(cell => center_of(cell) + @motion.shift(i)),
  )
  for i, leaf in leaves {
    others = (places[..i] + places[i + 1..]).flat_map(centers => centers)
    for from in [places[i][0], places[i][leaf.spine.size - 1]] {
      for to in others {
        if from.distance(to) < pitch * 1.2 { draw_fold(pen, from, to, colors_of(leaf.age)) }
      }
    }
  }
}

fn Scene.draw_leaves(self, pen: Pen) {
  for i, leaf in @game.branch.leaves {
    placed(
      pen,
      @motion.shift(i),
      0.0,
      () => draw_blade(pen, @scenery.blades[i], colors_of(leaf.age)),
    )
  }
}

fn Scene.ends(self, seam: Seam) -> (Point, Point) {
  (@motion.place(@game.branch, seam.a), @motion.place(@game.branch, seam.b))
}

fn Scene.draw_seams(self, pen: Pen) {
  for i, seam in @game.branch.seams {
    (a, b) = @ends(seam)
    silk.draw_seam(pen, a, b, @motion.seam_ages[i])
  }
}

fn Scene.chain_ends(self, lane: Chain) -> (Point, Point) {
  (@motion.place(@game.branch, lane.from), @motion.place(@game.branch, lane.to))
}

fn Scene.draw_hint(self, pen: Pen) {
  lane = @guides.hint else return
  (from, to) = @chain_ends(lane)
  marks.draw_gesture(pen, from, to, @motion.seconds)
}

// Shows each way that a chain could go from the leaf, and the one that the pointer has picked.
fn Scene.draw_aim(self, pen: Pen) {
  claim if @guides.aim?.chain is not none { marks.draw_tag called }
  claim before marks.draw_tag(_, _, text, _) {
    @guides.aim?.chain is some(shown) and text == "{shown.ants} ants"
  }

  aim = @guides.aim else return
  for lane in chain.all_from(@game.branch, aim.leaf) {
    if lane.ants > @game.colony.ants { continue }
    (from, to) = @chain_ends(lane)
    marks.draw_lane(pen, from, to, "rgb(255 240 200 / 0.5)", 3.0)
  }

  picked = aim.chain else {
    color = if aim.target is none { marks.amber } else { marks.coral }
    marks.draw_ring(pen, aim.start, 9.0, color)
    return marks.draw_dotted(pen, aim.start, aim.end, color, 4.0)
  }

  (from, to) = @chain_ends(picked)
  color = if picked.ants <= @game.colony.ants { marks.amber } else { marks.coral }
  marks.draw_lane(pen, from, to, color, 7.0)
  marks.draw_tag(pen, from.toward(to, 0.5), "{picked.ants} ants", color)
}

fn Scene.draw_badges(self, pen: Pen) {
  branch = @game.branch
  softer = if @game.chain is some(held) and held.gap > 0 {
    some(next_pull(branch, held).leaf)
  } else {
    none
  }

  // A badge has to stay legible on a small screen.
  size = (0.9 / @zoom).clamp(1.0, 1.5)
  for i, blade in @scenery.blades {
    gives_way = softer is some(leaf) and branch.are_one_side(i, leaf)
    placed(pen, blade.middle() + @motion.shift(i), 0.0, () => {
      pen.scale(size, size)
      marks.draw_badge(pen, branch, i, gives_way)
    })
  }
}

fn Scene.draw_stitch_spots(self, pen: Pen) {
  for seam in @guides.seams {
    (a, b) = @ends(seam)
    marks.draw_stitch_spot(pen, a.toward(b, 0.5), @guides.next_seam == seam, @motion.seconds)
  }
}
