// Once a hint has been asked for, it keeps up with the player until the next seam.
import ./advice { Advice }
import ./chain { Chain }
import ./choices
import ./game { Game }
import ./session
import ./solver { Search }

const steps_per_frame = 12

var is_wanted = false
var answer: (Game, Advice)? = none

// An answer only holds for the position that it was worked out for.
pub live current: Advice? = match @answer {
  _ if not @is_wanted => none
  some((game, found)) if game == session.game => found
  else => Advice { text: "The scouts are looking…" }
}

// A newcomer is shown the very first drag without asking.
pub live pointed_chain: Chain? = if session.level_number == 0 and not session.has_begun {
  choices.chains(session.game).first()
} else {
  @current?.chain
}

pub fn ask() {
  if session.is_won { return }
  session.forget_refusal()
  @is_wanted = true
}

task forget_question {
  restart on session.level_number, session.game.branch.seams

  @is_wanted = false
}

task find_answer {
  run while @is_wanted
  restart on session.game

  game = session.game
  var search = Search(game)
  loop {
    for _ in 0..steps_per_frame {
      outcome = search.step() else continue
      @answer = (game, advice.of(game, outcome))
      return
    }

    _ = await Window.next_frame()
  }
}
