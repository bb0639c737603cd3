// A puzzle in which weaver ants haul leaves together to make a nest for their queen.
import ./levels
import ./session
import ./stage { Stage }

view Page() {
  <main class="game dark">
    <header class="heading">
      <h1>"Ants Pull the Leaves Together"</h1>
      <h2>
        <small>"Branch {session.level_number + 1} of {levels.all.size}"</small>{session.level.name}
      </h2>
      <p>{session.level.lesson}</p>
    </header>
    <Stage/>
  </main>
}
