// The dialog for choosing a level.
import icons { Icon }
import storage
import widgets/dialog
import ./camera { Frame }
import ./level { Level }
import ./levels
import ./pick { Pick }
import ./picture/blade { Blade }
import ./saved
import ./session
import ./wild_list { WildList }
import ./words

pub view LevelList(on.close) {
  var in_progress = saved.in_progress()

  live other_tabs = storage.watch(saved.game_prefix, on.outside_change: read_games())
  live total = levels.all.sum(level => saved.progress.stars(level))

  fn read_games() { @in_progress = saved.in_progress() }

  fn choose(picked: Pick) {
    session.choose(picked)
    on.close()
  }

  <dialog.Dialog class="levels" aria-label="Branches" on.close={on.close()}>
    <header>
      <h2>"Branches"</h2>
      <p>"{@total} of {levels.all.size * 3} stars"</p>
      <button class="small" on.click={Window.scroll_to("wild")}>"Wild"</button>
      <button class="ghost icon" aria-label="Close" on.click={on.close()}>
        <Icon name={icons.x}/>
      </button>
    </header>
    <WildList on.choose={choose(value)}/>
    <h3>"The {levels.all.size}"</h3>
    <ol>
      for number, level in levels.all key number {
        <li>
          <Tile
            level={level}
            number={number}
            is_in_progress={@in_progress[number]}
            on.choose={choose(:listed(number))}
          />
        </li>
      }
    </ol>
  </dialog.Dialog>
}

view Tile(level: Level, number: Size, is_in_progress: Bool, on.choose) {
  live is_open = session.picked == :listed(number)

  <button class="plain tile" aria-pressed={@is_open} autofocus={@is_open} on.click={on.choose()}>
    <Thumbnail level={level}/>
    <b>"{number + 1}. {level.name}"</b>
    <Stars count={saved.progress.stars(level)}/>
    <small>
      if saved.progress.best_at(level) is some(hauls) {
        "Best: {words.hauls(hauls)}"
      } else {
        "Par {level.par}"
      }
    </small>
    if is_in_progress { <span class="in-progress">"In progress"</span> }
  </button>
}

view Thumbnail(level: Level) {
  middle = Frame(level.leaves.flat_map(leaf => leaf.cells())).middle

  <svg viewBox="{middle.x - 330.0} {middle.y - 220.0} 660 440" aria-hidden="true">
    for i, leaf in level.leaves key i {
      <polygon class="leaf-{leaf.age.name}" points={Blade(leaf.spine).svg_points()}/>
    }
  </svg>
}

pub view Stars(count: Int) {
  <span class="stars" role="img" aria-label="{count} of 3 stars">
    for star in 1..=3 {
      <span class.earned={star <= count}><Icon name={icons.star}/></span>
    }
  </span>
}
