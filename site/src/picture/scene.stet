// Draws everything that moves, from the back to the front.
import browser
import ../game { Game }
import ../point { center_of }
import ./foliage { colors_of, draw_blade, draw_stem }
import ./pen { Pen, placed }
import ./scenery { Scenery }

pub fn draw(pen: Pen, scenery: Scenery, game: Game) {
  for i, leaf in game.branch.leaves {
    strain = F64(leaf.bend.notches()) / F64(leaf.age.reach)
    draw_stem(pen, scenery.roots[i], scenery.blades[i], center_of(leaf.bend), strain)
  }

  for i, leaf in game.branch.leaves {
    placed(
      pen,
      center_of(leaf.bend),
      0.0,
      () => draw_blade(pen, scenery.blades[i], colors_of(leaf.age)),
    )
  }
}
