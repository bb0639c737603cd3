// A puzzle in which weaver ants haul leaves together to make a nest for their queen.
import icons { Icon }
import widgets/toasts
import ./double_tap
import ./help { Help, Legend }
import ./keys
import ./level_list { LevelList }
import ./panel
import ./saved
import ./session
import ./sound { Speaker, WebAudio }
import ./stage { Stage }

with Speaker = WebAudio {}

// No change to the game goes round the function that keeps it.
claim never uses session.show except [session.change, session.open_branch]

// Nothing but playing keeps a game or records a score, so a branch that finishes growing can't.
claim never uses saved.keep_attempt except [session.change]
claim never uses saved.record except [session.play]

// No note goes round the check that the sound is on.
claim never uses sound.start_note except [sound.run]

view Page() {
  var shows_levels = false
  var shows_help = false

  fn close_dialog() {
    double_tap.drop_second_half()
    @shows_levels = false
    @shows_help = false
  }

  <main
    class="game dark"
    on.mount={double_tap.listen()}
    on.pointerdown={double_tap.go_down(event)}
    on.pointerup={double_tap.go_up(event)}
    on.keydown={keys.press(event)}
  >
    <panel.Heading/>
    <panel.Supplies/>
    <Stage/>
    <panel.Controls on.list_levels={@shows_levels = true}/>
    <panel.Notice/>
    <Legend/>
    <nav class="menu">
      <button class="ghost" on.click={@shows_levels = true}>
        <Icon name={icons.layout_grid}/><span>"Branches"</span>
      </button>
      <button class="ghost" on.click={@shows_help = true}>
        <Icon name={icons.book_open}/><span>"How to play"</span>
      </button>
      <button
        class="ghost icon"
        aria-label="Sound"
        aria-pressed={not saved.is_muted}
        on.click={saved.toggle_sound()}
      >
        <Icon name={if saved.is_muted { icons.volume_x } else { icons.volume_2 }}/>
      </button>
    </nav>
    if @shows_levels { <LevelList on.close={close_dialog()}/> }
    if @shows_help { <Help on.close={close_dialog()}/> }
    <toasts.ToastList/>
  </main>
}
