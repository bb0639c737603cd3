// The colony's ants. Each has a post, in the chain or on a leaf, and hurries there when it changes.
import math { pi, tau }
import ../chain { Chain, ants_per_notch }
import ../game { Game }
import ../point { Point, at_angle, pitch }
import ./ant
import ./blade { Blade }
import ./motion { Motion }
import ./pen { Pen }

data Post { place: Point, angle: F64 }
data Walker { post: Post, stride: F64 = 0.0 }

pub type Crew { walkers: List<Walker> }

pub fn Crew.new(game: Game, blades: [Blade], motion: Motion) -> Crew {
  Crew {
    walkers: List.filled_by(game.colony.ants, i => Walker {
      post: post_of(i, game, blades, motion),
    }),
  }
}

pub fn Crew.advance(edit self, game: Game, blades: [Blade], motion: Motion, seconds: F64) {
  for i in 0..@walkers.size {
    @walkers[i].approach(post_of(i, game, blades, motion), seconds)
  }
}

pub fn Crew.draw(self, pen: Pen) {
  for walker in @walkers {
    ant.draw(pen, ant.worker, walker.post.place, walker.post.angle, walker.stride)
  }
}

fn Walker.approach(edit self, goal: Post, seconds: F64) {
  way = goal.place - @post.place
  facing = if way.length() > pitch / 2.0 { way.angle() } else { goal.angle }
  turn = (facing - @post.angle + pi).floor_mod(tau) - pi
  share = 1.0 - (-13.0 * seconds).exp()
  @post = Post { place: @post.place + way * share, angle: @post.angle + turn * share }
  @stride += min(way.length() * share * 0.7, 1.2) + seconds * 2.0
}

fn post_of(number: Size, game: Game, blades: [Blade], motion: Motion) -> Post {
  if game.chain is some(held) and number < held.ants {
    (from, to) = (motion.place(game.branch, held.from), motion.place(game.branch, held.to))
    return chain_post(number, held, from, to, motion.seconds)
  }

  // Ants that share a leaf go at one pace, a third of a lap apart, so that they never collide.
  (leaf, rank) = (number % blades.size, number / blades.size)
  lap = motion.seconds * (0.04 + 0.004 * F64(leaf)) + F64(leaf) * 0.2 + F64(rank) / 3.0
  (here, ahead) = (patrol(blades[leaf], lap), patrol(blades[leaf], lap + 0.02))
  Post { place: here + motion.shift(leaf), angle: (ahead - here).angle() }
}

// As the gap narrows, ants climb out of the line and pull from the two edges, side by side.
fn chain_post(number: Size, held: Chain, from: Point, to: Point, seconds: F64) -> Post {
  way = (to - from).unit()
  (start, end) = (from + way * (pitch * 0.42), to - way * (pitch * 0.42))
  in_line = held.gap * ants_per_notch
  if number < in_line {
    sway = (seconds * 3.0 + F64(number) * 1.3).sin()
    place = start.toward(end, (F64(number) + 0.5) / F64(in_line)) + way.across() * (sway * 1.2)
    return Post { place, angle: way.angle() + sway * 0.06 }
  }

  (spare, pairs) = (number - in_line, (held.ants - in_line) / 2)
  rank = F64(spare / 2) - F64(pairs - 1) / 2.0
  (edge, facing) = if spare % 2 == 0 { (start, way) } else { (end, -way) }
  angle = facing.angle() - rank * 0.5
  Post { place: edge + facing.across() * (rank * 7.0) - at_angle(angle) * 17.0, angle }
}

// A place on a loop that goes up one half of the leaf and back down the other.
fn patrol(blade: Blade, lap: F64) -> Point {
  along = F64(blade.midrib.size) * (0.44 - 0.33 * (lap * tau).cos())
  out = (lap * tau).sin()
  edge = if out > 0.0 { blade.left } else { blade.right }
  at = along.to_int_clamped(0, blade.midrib.size - 2)
  near = blade.midrib[at].toward(edge[at], out.abs() * 0.72)
  far = blade.midrib[at + 1].toward(edge[at + 1], out.abs() * 0.72)
  near.toward(far, along - F64(at))
}
