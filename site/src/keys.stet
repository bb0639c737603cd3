// The keyboard, with which the whole game can be played.
import widgets/shortcuts { Command }
import ./hints
import ./pointer
import ./session

pub table Shortcut | keys: Str | label: Str {
  next_chain       | "right"   | "Stretch the next chain"
  previous_chain   | "left"    | "Stretch the chain before"
  haul             | "h"       | "Haul"
  haul_all         | "a"       | "Haul all"
  stitch           | "s"       | "Stitch"
  next_seam        | "down"    | "Choose another seam"
  release          | "l"       | "Let go"
  cancel           | "escape"  | "Stop aiming"
  undo             | "z"       | "Undo"
  restart          | "r"       | "Restart"
  hint             | "t"       | "Ask for a hint"
}

pub const commands: List<Command<Shortcut>> =
  Shortcut.all.map(id => Command { id, label: id.label, keys: id.keys })

var listener = shortcuts.Listener()

pub fn press(event: KeyEvent) {
  shortcut = @listener.press(event, commands) else return
  match shortcut {
    :next_chain => session.cycle_chain(1)
    :previous_chain => session.cycle_chain(-1)
    :haul => session.play(:haul)
    :haul_all => session.play(:haul_all)
    :stitch => session.stitch()
    :next_seam => session.cycle_seam()
    :release => session.play(:release)
    :cancel => pointer.cancel()
    :undo => session.undo_move()
    :restart => session.restart()
    :hint => hints.ask()
  }
}
