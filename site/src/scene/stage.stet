// The room and the machine in it.
import ../art/egg { EggStand }
import ../rules/machine { steps_to_breakfast }
import ../rules/parts { Part }
import ../rules/run { Run }
import ./backdrop { Backdrop }
import ./camera { Shot }
import ./ghost { Ghost, HenTracks }
import ./layout { shift_to }
import ./mounted { Mounted, Plate }

pub view Stage(
  run: Run,
  shot: Shot,
  ghost: Part? = none,
  advised: List<Part> = [],
  is_hidden: Bool = false,
) {
  live machine = run.machine
  live room = @machine.room
  live place = if @room is :hotel(number) { "Hotel room {number}" } else { "The {@room.name()}" }
  live contents = if is_hidden {
    "its machine hidden"
  } else {
    "a machine of {@machine.parts.size.with_noun("device", "devices")}"
  }

  <svg
    class="stage drawing room-{@room.venue().name}"
    viewBox={shot.view_box()}
    role="img"
    aria-label="{@place}, with {@contents}"
  >
    <Backdrop room={@room} steps={run.steps()} is_awake={run.outcome() == :breakfast}/>
    if is_hidden or not @machine.last().device.cracks_egg() {
      <g class="goal">
        <Plate area={@room.egg_stand()}/>
        <g transform={shift_to(@room.egg_corner())}>
          <EggStand t={0.0}/>
          <text x="100" y="48">"Step {steps_to_breakfast}"</text>
        </g>
      </g>
    }
    if not is_hidden {
      <g class="machine">
        for i, part in @machine.parts key i {
          <Mounted part={part} before={@machine.parts.get(i - 1)} progress={run.progress(i)}/>
        }
      </g>
      for i, part in run.fired() key i { <StepNumber part={part} number={i + 1}/> }
      for i, part in advised key i {
        <HenTracks part={part} step={@machine.parts.size + 1 + i}/>
      }
      if ghost is some(part) { <Ghost part={part} before={@machine.last()}/> }
    }
  </svg>
}

view StepNumber(part: Part, number: Int) {
  <g class="step-number" transform={shift_to(part.corner)}>
    <circle cx="12" cy="12" r="11"/>
    <text x="12" y="16.5">"{number}"</text>
  </g>
}
