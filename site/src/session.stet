// The level that's being played, and all that a player can do in it.
import ./levels

pub var level_number: Size = 0
pub var game = levels.all[0].start()

pub live level = levels.all[@level_number]

pub fn open_level(number: Size) {
  @level_number = number
  @game = @level.start()
}
