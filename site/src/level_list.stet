// The dialog for choosing a level.
import icons { Icon }
import storage
import widgets/dialog
import ./camera { Frame }
import ./level { Level }
import ./levels
import ./pick { Pick }
import ./picture/blade { Blade }
import ./saved
import ./session
import ./wild_list { WildList }
import ./words

pub view LevelList(on.close) {
  live total = levels.all.sum(level => saved.progress.stars(level))

  fn choose(picked: Pick) {
    session.choose(picked)
    on.close()
  }

  <dialog.Dialog class="levels" aria-label="Branches" on.close={on.close()}>
    <header>
      <h2>"Branches"</h2>
      <p>"{@total} of {levels.all.size * 3} stars"</p>
      <button class="small" on.click={Window.scroll_to("wild")}>"Wild"</button>
      <button class="ghost icon" aria-label="Close" on.click={on.close()}>
        <Icon name={icons.x}/>
      </button>
    </header>
    <WildList on.choose={choose(value)}/>
    <h3>"The {levels.all.size}"</h3>
    <ol class="listed">
      for number, level in levels.all key number {
        <li><Tile picked={:listed(number)} level={level} on.choose={choose(value)}/></li>
      }
    </ol>
  </dialog.Dialog>
}

// A wild branch has no `level` until it has grown.
pub view Tile(picked: Pick, level: Level?, on.choose: Pick) {
  live is_open = session.picked == picked

  <button
    class="plain tile"
    aria-pressed={@is_open}
    autofocus={@is_open}
    on.click={on.choose(picked)}
  >
    if level is some(grown) { <Thumbnail level={grown}/> } else { <svg aria-hidden="true"></svg> }
    <b>
      if picked is :listed(number) { "{number + 1}. " }
      {picked.title()}
    </b>
    if level is some(grown) { <Standing level={grown}/> } else { <small>"Growing…"</small> }
  </button>
}

view Standing(level: Level) {
  var is_in_progress = saved.attempt_at(level).has_begun()

  live other_tabs = storage.watch(saved.key_of(level), on.outside_change: read_game())

  fn read_game() { @is_in_progress = saved.attempt_at(level).has_begun() }

  <Stars count={saved.progress.stars(level)}/>
  <small>
    if saved.progress.best_at(level) is some(hauls) {
      "Best: {words.hauls(hauls)}"
    } else {
      "Par {level.par}"
    }
  </small>
  if @is_in_progress { <span class="in-progress">"In progress"</span> }
}

view Thumbnail(level: Level) {
  Frame { middle, half } = Frame(level.leaves.flat_map(leaf => leaf.cells()))

  // Some wild branches are a row taller than any of the 15.
  height = if half.y > 200.0 { 520.0 } else { 440.0 }

  <svg viewBox="{middle.x - 330.0} {middle.y - height / 2.0} 660 {height}" aria-hidden="true">
    for i, leaf in level.leaves key i {
      <polygon class="leaf-{leaf.age.name}" points={Blade(leaf.spine).svg_points()}/>
    }
  </svg>
}

pub view Stars(count: Int) {
  <span class="stars" role="img" aria-label="{count} of 3 stars">
    for star in 1..=3 {
      <span class.earned={star <= count}><Icon name={icons.star}/></span>
    }
  </span>
}
