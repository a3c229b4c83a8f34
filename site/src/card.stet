// The card for the bird that's being followed, with its tallies.
import browser
import icons { Icon }
import extra/data_table
import ./controls
import ./portrait { Companion, Portrait }

pub view Card(bird: Portrait, has_room: Bool) {
  <section class="portrait panel" aria-label="The bird that you're following">
    <header>
      <h2>{bird.name}</h2>
      if bird.is_shirker { <span class="badge shirks">"shirker"</span> }
      if bird.rest_left is some(left) { <span class="resting">"Resting, {left} s left"</span> }
      <button class="ghost icon" aria-label="Stop following" on.click={controls.ask(:let_go)}>
        <Icon name={icons.x}/>
      </button>
    </header>
    <p class="doing">{bird.doing}</p>
    if bird.hearers is some(hearers) { <BadName hearers={hearers} counted={bird.counted}/> }
    <p class="muted vitals">
      "{bird.percent_strength}% strength. Refuses anyone who owes it over {bird.limit_seconds} s."
    </p>
    <Tallies owner={bird.name} companions={bird.companions}/>
    <footer>
      <button
        class="small"
        disabled={not (has_room or bird.is_shirker)}
        on.click={controls.ask(:change_ways)}
      >
        if bird.is_shirker { "Make it play fair" } else { "Make it shirk" }
      </button>
      <button class="small" disabled={not bird.can_rest} on.click={controls.ask(:give_rest)}>
        "Let it rest"
      </button>
    </footer>
  </section>
}

view BadName(hearers: Int, counted: portrait.Seconds?) {
  <p class="bad-name">
    verb = if hearers == 1 { "has" } else { "have" }
    <span class="heard">"{hearers.with_commas()} {verb} heard"</span>
    if counted is some(seconds) {
      <span class="counted">"{seconds} of {portrait.amends_seconds} s"</span>
    }
  </p>
}

// Here the arrow keys scroll the table, and don't pan.
view Tallies(owner: Text, companions: List<Companion>) {
  var box: HTMLDivElement? = none

  // A key on the table would do this too, but would take the focus out of it.
  task start_at_top {
    run while @box is some(scroller)
    restart on owner

    scroller.scroll_to(top: 0)
  }

  live columns = [
    data_table.column("name", "Companion", sortable: false),
    data_table.column("given", "Gave", sortable: false, numeric: true),
    data_table.column("received", "Got", sortable: false, numeric: true),
  ]
  live rows = data_table.table(companions, companion => "{companion.id}", @columns, is_paged: false)

  <data_table.Table
    table={@rows}
    label="Tallies"
    empty="No companions yet."
    cards={false}
    class="tallies"
    on.mount={@box = element}
    on.keydown={if event.key.starts_with("Arrow") { event.stop_propagation() }}
  >
    view cell(companion, field) {
      match field {
        "given" => "{companion.given} s"
        "received" => "{companion.received} s"
        else => <Name companion={companion}/>
      }
    }
  </data_table.Table>
}

view Name(companion: Companion) {
  <button class="link" on.click={controls.ask(:follow(Size(companion.id)))}>
    {companion.name}
  </button>
  if companion.is_refused { <span class="grudge">"refused"</span> }
  if companion.refuses { <span class="grudge">"won’t lead it"</span> }
}
