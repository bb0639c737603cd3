// Turns the solver's answer into a hint, which goes only as far as the next seam.
import ./attempt { Attempt }
import ./chain { Chain }
import ./choices
import ./game { Game, Move }
import ./solver { Search }
import ./words

// `chain` is the one to point out in the picture.
pub data Advice { text: Text, chain: Chain? = none }

// Looks for a nest from the game as it stands, and then from before each of its seams in turn. No
// other move can spoil a game, since letting go takes back a chain and all that it has hauled.
pub type Scouts { attempt: Attempt, undos: Size, search: Search }

pub fn Scouts.new(attempt: Attempt) -> Scouts {
  Scouts { attempt, undos: 0, search: Search(attempt.game()) }
}

// Looks at one more position. Returns none if the search has to go on.
pub fn Scouts.step(edit self) -> Advice? {
  match try @search.step() {
    :solved(moves) if @undos == 0 => way_on(@attempt.game(), moves)
    :solved(_) => Advice {
      text: "Hint: no nest can be made from here. Undo {times(@undos)}, or restart.",
    }
    :hopeless => {
      @undos = @attempt.undos_to_seams().first_where(undos => undos > @undos)
        else panic("no nest can be made from the branch's start")
      @search = Search(@attempt.earlier(@undos))
      none
    }
  }
}

fn way_on(game: Game, moves: [Move]) -> Advice {
  var ahead = game, steps = List<Text>(), lane: Chain? = none
  for move in moves {
    ahead.play(move) catch _ { panic("the solver's move was refused") }
    match move {
      :release => steps.push("let go")
      :stretch(_, _) => lane = ahead.chain
      :haul | :haul_all => continue
      :stitch(seam) => {
        if lane is some(held) { steps.push("stretch a chain {words.chain_name(held)}") }
        if ahead.hauls > game.hauls { steps.push("haul {times(ahead.hauls - game.hauls)}") }
        steps.push("stitch {words.seam_name(seam)}")
        break
      }
    }
  }

  // Until the ants let go, the leaves aren't where the new chain would find them.
  Advice {
    text: "Hint: {steps.join(", then ")}.",
    chain: if choices.has_hauled(game) { none } else { lane },
  }
}

fn times(count: Int) -> Text {
  match count {
    1 => "once"
    2 => "twice"
    else => "{count} times"
  }
}
