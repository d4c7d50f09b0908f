// The radio buttons that the title screen and the pause card share.
import ../rules/game { Pace }
import ../state/moves
import ../state/title

pub view Paces() {
  <fieldset>
    <legend>"Pace"</legend>
    for pace in Pace.all {
      <Choice
        group="pace"
        label={pace.label}
        blurb={pace.blurb}
        is_chosen={pace == title.pace}
        on.choose={moves.choose_pace(pace)}
      />
    }
  </fieldset>
}

pub view Choice(group: Literal, label: Str, blurb: Str, is_chosen: Bool, on.choose) {
  <label class="choice">
    <input
      type="radio"
      name={group}
      aria-label={label}
      checked={is_chosen}
      on.change={on.choose()}
    />
    <strong>{label}</strong>
    <small>{blurb}</small>
  </label>
}
