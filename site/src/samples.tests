// Levels for the tests to play.
import ./level { Level }
import ./levels
import ./wild
import ./wild_name { Scale, WildName }

pub const first_seam = named("First Seam")
pub const three_walls = named("Three Walls")
pub const soft_and_stiff = named("Soft and Stiff")
pub const all_together = named("All Together")
pub const the_anchor = named("The Anchor")
pub const odd_one_out = named("Odd One Out")
pub const tug_of_war = named("Tug of War")
pub const royal_chamber = named("The Royal Chamber")

fn named(name: Str) -> Level {
  levels.all.first_where(level => level.name == name) else panic("there's no such level")
}

// Numbers 1 to 100 of a size.
pub fn first_hundred(scale: Scale) -> List<Level> {
  List.filled_by(100, i => wild.grow(WildName { scale, number: i + 1 }))
}

// The 15, and a wild branch of each size.
pub fn some_levels() -> List<Level> {
  levels.all + Scale.all.map(scale => wild.grow(WildName { scale, number: 1 }))
}
