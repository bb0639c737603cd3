// The figures and buttons beside the stage.
import icons { Icon }
import ./double_tap
import ./hints
import ./level_list { Stars }
import ./levels
import ./links
import ./session
import ./wild
import ./words

pub view Heading() {
  <header class="heading">
    <h1>"Ants Pull the Leaves Together"</h1>
    match session.picked {
      :listed(number) => {
        <h2><small>"Branch {number + 1} of {levels.all.size}"</small>{session.level.name}</h2>
        <p>{session.level.lesson}</p>
      }
      :wild(name) => {
        <div class="wild-title">
          <h2>{name.title()}</h2>
          <button class="small" on.click={links.copy_link()}>"Copy link"</button>
        </div>
        <p>{wild.lesson}</p>
      }
    }
  </header>
}

pub view Supplies() {
  live colony = session.game.colony
  live room = session.largest_chamber?.cells.size else 0

  <dl class="supplies">
    <Figure name="Ants" amount={session.game.idle_ants()} note="of {@colony.ants} free"/>
    <Figure name="Silk" amount={session.game.silk_left()} note="of {@colony.silk} left"/>
    <Figure name="Chamber" amount={@room} note="needs {@colony.room}"/>
    <Figure name="Hauls" amount={session.game.hauls} note="par {session.level.par}"/>
  </dl>
}

view Figure(name: Str, amount: Int, note: Str) {
  <div>
    <dt>{name}</dt>
    if session.is_growing {
      <dd><b>"–"</b>" "<small>"…"</small></dd>
    } else {
      <dd><b>"{amount}"</b>" "<small>{note}</small></dd>
    }
  </div>
}

pub view Notice() {
  live text = match (session.refusal, hints.current) {
    _ if session.is_growing => "{session.picked.title()} is growing…"
    (some(reason), _) => words.refusal(session.game, reason)
    (none, some(hint)) => hint.text
    (none, none) => words.situation(session.game)
  }

  <div class="notice" class.refused={session.refusal is not none}>
    <p role="status">{@text}</p>
  </div>
}

pub view Controls(on.list_levels) {
  <div class="controls">
    <div class="moves">
      if session.is_won and not session.is_growing {
        <Result on.list_levels={on.list_levels()}/>
      } else {
        <Moves/>
      }
    </div>
    <div class="tools">
      <button class="ghost" disabled={not session.can_undo} on.click={session.undo_move()}>
        <Icon name={icons.undo_2}/>"Undo"
      </button>
      <button class="ghost" disabled={not session.has_begun} on.click={session.restart()}>
        <Icon name={icons.rotate_ccw}/>"Restart"
      </button>
      <button class="ghost" disabled={not session.takes_moves} on.click={hints.ask()}>
        <Icon name={icons.lightbulb}/>"Hint"
      </button>
    </div>
  </div>
}

view Moves() {
  live gap = if session.is_growing { none } else { session.game.chain?.gap }
  live has_gap = (@gap else 0) > 0

  <button class.primary={@has_gap} disabled={not @has_gap} on.click={session.play(:haul)}>
    "Haul"
  </button>
  <button disabled={not @has_gap} on.click={session.play(:haul_all)}>"Haul all"</button>
  <button
    class.primary={@gap == 0}
    disabled={session.next_seam is none}
    on.click={session.stitch()}
  >
    if session.next_seam is some(seam) { "Stitch {words.seam_name(seam)}" } else { "Stitch" }
  </button>
  <button disabled={@gap is none} on.click={session.play(:release)}>"Let go"</button>
}

// The stars replace the hauls and Stitch, so that a double click can't skip past the nest.
view Result(on.list_levels) {
  fn open_next() {
    double_tap.drop_second_half()
    session.choose(session.picked.next())
  }

  <div class="result"><Stars count={session.level.stars(session.game.hauls)}/></div>
  if session.picked == :listed(levels.all.size - 1) {
    <button class="primary" autofocus on.click={on.list_levels()}>"Scores"</button>
  } else {
    <button class="primary" autofocus on.click={open_next()}>
      "Next"<Icon name={icons.arrow_right}/>
    </button>
  }
}
