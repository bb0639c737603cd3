// Turns the solver's answer into a hint, which goes only as far as the next seam.
import ./chain { Chain }
import ./choices
import ./game { Game, Move }
import ./solver { Outcome }
import ./words

// `chain` is the one to point out in the picture.
pub data Advice { text: Text, chain: Chain? = none }

pub fn of(game: Game, outcome: Outcome) -> Advice {
  :solved(moves) = outcome
    else return Advice { text: "Hint: no nest can be made from here. Undo, or restart." }

  var ahead = game, steps = List<Text>(), lane: Chain? = none
  for move in moves {
    ahead.play(move) catch _ { panic("the solver's move was refused") }
    match move {
      :release => steps.push("let go")
      :stretch(_, _) => lane = ahead.chain
      :haul => continue
      :stitch(seam) => {
        if lane is some(held) { steps.push("stretch a chain {words.chain_name(held)}") }
        if ahead.hauls > game.hauls { steps.push("haul {times(ahead.hauls - game.hauls)}") }
        steps.push("stitch {words.seam_name(seam)}")
        break
      }
    }
  }

  // Until the ants let go, the leaves aren't where the new chain would find them.
  Advice {
    text: "Hint: {steps.join(", then ")}.",
    chain: if choices.has_hauled(game) { none } else { lane },
  }
}

fn times(count: Int) -> Text {
  match count {
    1 => "once"
    2 => "twice"
    else => "{count} times"
  }
}
