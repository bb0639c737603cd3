// A puzzle in which weaver ants haul leaves together to make a nest for their queen.
import ./keys
import ./panel
import ./stage { Stage }

view Page() {
  <main class="game dark" on.keydown={keys.press(event)}>
    <panel.Heading/>
    <panel.Supplies/>
    <Stage/>
    <panel.Notice/>
    <panel.Controls/>
  </main>
}
