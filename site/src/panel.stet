// The figures and buttons beside the stage.
import icons { Icon }
import ./double_tap
import ./hints
import ./level_list { Stars }
import ./levels
import ./links
import ./session { Playing }
import ./wild
import ./words

pub view Heading() {
  <header class="heading">
    <h1>"Ants Pull the Leaves Together"</h1>
    match session.picked {
      :listed(number) => {
        <h2><small>"Branch {number + 1} of {levels.all.size}"</small>{levels.all[number].name}</h2>
        <p>{levels.all[number].lesson}</p>
      }
      :wild(name) => {
        <div class="wild-title">
          <h2>{name.title()}</h2>
          <button class="small" on.click={links.copy_link()}>"Copy link"</button>
        </div>
        <p>{wild.lesson}</p>
      }
    }
  </header>
}

pub view Supplies() {
  <dl class="supplies">
    match session.open {
      :growing(_) => for name in ["Ants", "Silk", "Chamber", "Hauls"] {
        <Figure name={name} amount="–" note="…"/>
      }
      :playing(playing) => {
        game = playing.game()
        room = session.largest_chamber?.cells.size else 0
        <Figure name="Ants" amount="{game.idle_ants()}" note="of {game.colony.ants} free"/>
        <Figure name="Silk" amount="{game.silk_left()}" note="of {game.colony.silk} left"/>
        <Figure name="Chamber" amount="{room}" note="needs {game.colony.room}"/>
        <Figure name="Hauls" amount="{game.hauls}" note="par {playing.level.par}"/>
      }
    }
  </dl>
}

view Figure(name: Str, amount: Str, note: Str) {
  <div>
    <dt>{name}</dt>
    <dd><b>{amount}</b>" "<small>{note}</small></dd>
  </div>
}

pub view Notice() {
  live text = match (session.game, session.refusal, hints.current) {
    (none, _, _) => "{session.picked.title()} is growing…"
    (some(game), some(reason), _) => words.refusal(game, reason)
    (some(_), none, some(hint)) => hint.text
    (some(game), none, none) => words.situation(game)
  }

  <div class="notice" class.refused={session.refusal is not none}>
    <p role="status">{@text}</p>
  </div>
}

pub view Controls(on.list_levels) {
  <div class="controls">
    <div class="moves">
      if session.is_won and session.playing is some(playing) {
        <Result playing={playing} on.list_levels={on.list_levels()}/>
      } else {
        <Moves/>
      }
    </div>
    <div class="tools">
      <button class="ghost" disabled={not session.can_undo} on.click={session.undo_move()}>
        <Icon name={icons.undo_2}/>"Undo"
      </button>
      <button class="ghost" disabled={not session.has_begun} on.click={session.restart()}>
        <Icon name={icons.rotate_ccw}/>"Restart"
      </button>
      <button class="ghost" disabled={session.unfinished_game is none} on.click={hints.ask()}>
        <Icon name={icons.lightbulb}/>"Hint"
      </button>
    </div>
  </div>
}

view Moves() {
  live gap = session.game?.chain?.gap
  live has_gap = (@gap else 0) > 0

  <button class.primary={@has_gap} disabled={not @has_gap} on.click={session.play(:haul)}>
    "Haul"
  </button>
  <button disabled={not @has_gap} on.click={session.play(:haul_all)}>"Haul all"</button>
  <button
    class.primary={@gap == 0}
    disabled={session.next_seam is none}
    on.click={session.stitch()}
  >
    if session.next_seam is some(seam) { "Stitch {words.seam_name(seam)}" } else { "Stitch" }
  </button>
  <button disabled={@gap is none} on.click={session.play(:release)}>"Let go"</button>
}

// The stars replace the hauls and Stitch, so that a double click can't skip past the nest.
view Result(playing: Playing, on.list_levels) {
  fn open_next() {
    double_tap.drop_second_half()
    session.choose(session.picked.next())
  }

  <div class="result"><Stars count={playing.level.stars(playing.game().hauls)}/></div>
  if session.picked == :listed(levels.all.size - 1) {
    <button class="primary" autofocus on.click={on.list_levels()}>"Scores"</button>
  } else {
    <button class="primary" autofocus on.click={open_next()}>
      "Next"<Icon name={icons.arrow_right}/>
    </button>
  }
}
