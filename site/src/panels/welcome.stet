// The panels that show before a game: how to play, and what to choose.
import widgets/shortcuts
import ../art/tokens { ActionChip }
import ../captions { help_taken, no_such_room }
import ../keys
import ../rules/calendar
import ../rules/machine { steps_to_breakfast }
import ../rules/outlook { home_stretch }
import ../rules/rooms { Room, Venue, homes }
import ../state/saves
import ../state/screens
import ../state/title
import ../state/today
import ./choices { Choice, Paces }

pub view Instructions() {
  <aside class="aside instructions" aria-label="How to play">
    <h2>"Crack the egg on exactly the fortieth step"</h2>
    <ol>
      <li>
        "Each device takes one action and makes another. The cat takes a "
        <ActionChip action={:ring}/> " and makes a " <ActionChip action={:roll}/> "."
      </li>
      <li>
        "While one runs, the devices that could follow it flick past. "
        <b>"Press to bolt one on"</b>
        " before it stops."
      </li>
      <li>"Stock and space run out, so wander, but leave a way back to the egg."</li>
      <li>
        "Be near it by step {steps_to_breakfast - home_stretch - 1}. From there, the cards show which ones can arrive on time."
      </li>
      <li>"Stuck? Unbolt a device, or ask the hen for a route. Do neither to earn a ★."</li>
    </ol>
    <shortcuts.Sheet commands={keys.commands}/>
  </aside>
}

pub view Setup() {
  <form class="dock setup" aria-label="New game" on.submit={screens.start()}>
    <fieldset class="venues">
      <legend>"Room"</legend>
      for room in homes key room.name() {
        <Choice
          group="room"
          label={room.venue().label}
          blurb={room_blurb(room)}
          is_chosen={room == title.room}
          on.choose={title.choose_room(room)}
        />
      }
      <Choice
        group="room"
        label={Venue.hotel.label}
        blurb={hotel_blurb()}
        is_chosen={title.room is :hotel(_)}
        on.choose={title.choose_todays_room()}
      />
    </fieldset>
    if title.room is :hotel(_) { <Reception/> }
    <Paces/>
    <button class="primary start" autofocus>"Set off the alarm"</button>
  </form>
}

view Reception() {
  live broken = title.room.out_of_order().map(device => device.label).join(", ")

  <div class="reception">
    <label>
      "Room number"
      <input
        id="room-number"
        inputmode="numeric"
        autocomplete="off"
        aria-invalid={title.is_entry_wrong}
        aria-describedby="room-notice"
        value={title.room_entry}
        on.input={title.enter_room_number(value)}
      />
    </label>
    <button type="button" on.click={title.choose_todays_room()}>"Today's room"</button>
    <p id="room-notice" role="status" class.danger={title.is_entry_wrong}>
      if title.is_entry_wrong { {no_such_room} } else { <b>"Out of order:"</b> " {@broken}" }
    </p>
  </div>
}

// Until the hotel is chosen, its card is for the room that choosing it would pick.
fn hotel_blurb() -> Text {
  if title.is_entry_wrong { return Venue.hotel.blurb }
  room_blurb(
    if title.room is :hotel(_) { title.room } else { :hotel(calendar.number_for(today.day)) }
  )
}

fn room_blurb(room: Room) -> Text {
  helps = saves.records.best(room, title.pace) else return room.venue().blurb
  "{if helps == 0 { "★" } else { "✓" }} Served {help_taken(helps)}"
}
