// The rules, for the player.
import icons { Icon }
import widgets/dialog
import widgets/shortcuts
import ./hex { Cell }
import ./keys
import ./leaf { Age }
import ./picture/blade { Blade }

pub view Help(on.close) {
  <dialog.Dialog class="help" aria-label="How to play" on.close={on.close()}>
    <header>
      <h2>"How to play"</h2>
      <button class="ghost icon" aria-label="Close" on.click={on.close()}>
        <Icon name={icons.x}/>
      </button>
    </header>
    <p>
      "Weaver ants link into living chains, draw leaves together, and bind them with silk from their larvae. "
      "Close off a chamber that's large enough for your queen, in as few hauls as you can."
    </p>
    <ol>
      <li>
        <b>"Stretch. "</b>
        "Drag from one leaf to another, or tap each. A chain runs straight along the grid, and takes two ants for each cell."
      </li>
      <li>
        <b>"Haul. "</b>
        "Tap the chain. The side with the lower number moves one notch, and in a tie, the side that you started from. "
        "A stem's number goes up by one for each notch that it's bent, and its dots are the notches that it has left. "
        "The Haul all button, or the key A, hauls as far as the chain will go. Each notch counts as a haul, and one Undo takes them all back."
      </li>
      <li>
        <b>"Stitch. "</b>
        "Tap the white mark between two leaves. They now move as one, and their numbers add up. "
        "The ants let go, and whatever isn't stitched springs back."
      </li>
    </ol>
    <p>
      "Leaves that touch make a wall, stitched or not. Stems and wood lie behind, and close nothing."
    </p>
    <Legend/>
    <shortcuts.Sheet commands={keys.commands}/>
  </dialog.Dialog>
}

pub view Legend() {
  <ul class="legend" aria-label="Kinds of leaf">
    for age in Age.all {
      <li>
        <svg viewBox="-40 -40 210 80" aria-hidden="true">
          <polygon
            class="leaf-{age.name}"
            points={Blade([Cell {}, Cell { q: 1 }, Cell { q: 2 }]).svg_points()}
          />
        </svg>
        <b>{age.name}</b>
        <small>"stiffness {age.stiffness}"</small>
        <small>"bends {age.reach}"</small>
      </li>
    }
  </ul>
}
