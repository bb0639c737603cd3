// Once a hint has been asked for, it keeps up with the player until the next seam.
import ./advice { Advice, Scouts }
import ./attempt { Attempt }
import ./chain { Chain }
import ./choices
import ./session

const steps_per_frame = 12

var is_wanted = false
var answer: (Attempt, Advice)? = none

// An answer only holds for the position, and the steps to undo, that it was worked out for.
pub live current: Advice? = match @answer {
  _ if not @is_wanted => none
  some((attempt, found)) if attempt == session.attempt => found
  else => Advice { text: "The scouts are looking…" }
}

// A newcomer is shown the very first drag without asking.
pub live pointed_chain: Chain? = if session.picked == :listed(0) and not session.has_begun {
  choices.chains(try session.game).first()
} else {
  @current?.chain
}

pub fn ask() {
  if session.unfinished_game is none { return }
  session.forget_refusal()
  @is_wanted = true
}

task forget_question {
  restart on session.picked, session.game?.branch.seams

  @is_wanted = false
}

task find_answer {
  run while @is_wanted and session.attempt is some(attempt)

  var scouts = Scouts(attempt)
  loop {
    for _ in 0..steps_per_frame {
      found = scouts.step() else continue
      @answer = (attempt, found)
      return
    }

    _ = await Window.next_frame()
  }
}
