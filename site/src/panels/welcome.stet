// The panels that show before a game: how to play, and what to choose.
import widgets/shortcuts
import ../art/tokens { ActionChip }
import ../captions { help_taken }
import ../keys
import ../rules/game { Pace }
import ../rules/machine { steps_to_breakfast }
import ../rules/outlook { home_stretch }
import ../rules/rooms { Room, homes }
import ../session

pub view Instructions() {
  <aside class="aside instructions" aria-label="How to play">
    <h2>"Crack the egg on exactly the fortieth step"</h2>
    <ol>
      <li>
        "Each device takes one action and makes another. The cat takes a "
        <ActionChip action={:ring}/> " and makes a " <ActionChip action={:roll}/> "."
      </li>
      <li>
        "While one runs, the devices that could follow it flick past. "
        <b>"Press to bolt one on"</b>
        " before it stops."
      </li>
      <li>"Stock and space run out, so wander, but leave a way back to the egg."</li>
      <li>
        "Be near it by step {steps_to_breakfast - home_stretch - 1}. From there, the cards show which ones can arrive on time."
      </li>
      <li>"Stuck? Unbolt a device, or ask the hen for a route. Do neither to earn a ★."</li>
    </ol>
    <shortcuts.Sheet commands={keys.commands}/>
  </aside>
}

pub view Setup() {
  <form class="dock setup" aria-label="New game" on.submit={session.start()}>
    <fieldset>
      <legend>"Room"</legend>
      for room in homes key room.name() {
        <Choice
          group="room"
          label={room.venue().label}
          blurb={room_blurb(room)}
          is_chosen={room == session.room}
          on.choose={session.choose_room(room)}
        />
      }
    </fieldset>
    <fieldset>
      <legend>"Pace"</legend>
      for pace in Pace.all {
        <Choice
          group="pace"
          label={pace.label}
          blurb={pace.blurb}
          is_chosen={pace == session.pace}
          on.choose={session.choose_pace(pace)}
        />
      }
    </fieldset>
    <button class="primary start" autofocus>"Set off the alarm"</button>
  </form>
}

fn room_blurb(room: Room) -> Text {
  helps = session.records.best(room, session.pace) else return room.venue().blurb
  "{if helps == 0 { "★" } else { "✓" }} Served {help_taken(helps)}"
}

view Choice(group: Literal, label: Str, blurb: Str, is_chosen: Bool, on.choose) {
  <label class="choice">
    <input
      type="radio"
      name={group}
      aria-label={label}
      checked={is_chosen}
      on.change={on.choose()}
    />
    <strong>{label}</strong>
    <small>{blurb}</small>
  </label>
}
