// The part of Branches for choosing a wild one.
import locale
import ./grove
import ./level_list { Tile }
import ./pick { Pick }
import ./saved
import ./session
import ./wild_name { Scale, WildName }

pub view WildList(on.choose: Pick) {
  task grow_recent {
    restart on saved.recent_names

    for name in copy saved.recent_names { _ = await grove.level_of(name) }
  }

  fn choose_today() {
    today = locale.local_date(Clock.now()) else panic("the browser doesn't know its own time zone")
    on.choose(:wild(wild_name.of_day(today)))
  }

  <section id="wild" class="wild" aria-label="Wild">
    <h3>"Wild"</h3>
    <p>"New branches without end. Play today's, one at random, or one by its number."</p>
    <div class="ways">
      <div class="draws">
        <button class="primary" on.click={choose_today()}>"Today"</button>
        for scale in Scale.all {
          <button
            on.click={on.choose(:wild(wild_name.at_random(scale, session.picked.wild_name())))}
          >
            {scale.label}
          </button>
        }
      </div>
      <NameForm on.choose={on.choose(:wild(value))}/>
    </div>
    if not saved.recent_names.is_empty() {
      <ol aria-label="Opened last">
        for name in saved.recent_names key name.title() {
          <li>
            <Tile picked={:wild(name)} level={grove.grown.get(name)} on.choose={on.choose(value)}/>
          </li>
        }
      </ol>
    }
  </section>
}

view NameForm(on.choose: WildName) {
  var scale = Scale.medium
  var typed = ""
  var is_refused = false

  fn submit() {
    match wild_name.typed_number(@typed) {
      some(number) => on.choose(WildName { scale: @scale, number })
      none => @is_refused = true
    }
  }

  <form on.submit={submit()}>
    <select aria-label="Size" value={edit @scale}>
      for choice in Scale.all { <option value={choice.name}>{choice.label}</option> }
    </select>
    <input
      aria-label="Number"
      placeholder="Number"
      inputmode="numeric"
      autocomplete="off"
      aria-invalid={@is_refused}
      value={edit @typed}
      on.input={@is_refused = false}
    />
    <button>"Open"</button>
    if @is_refused {
      <p role="alert">"Enter a number from 1 to {wild_name.last_number}."</p>
    }
  </form>
}
