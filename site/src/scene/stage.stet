// The room and the machine in it.
import ../art/egg { EggStand }
import ../rules/run { Run }
import ./backdrop { Backdrop }
import ./layout { room_height, room_width, shift_to }

pub view Stage(run: Run) {
  live room = run.machine.room

  <svg
    class="stage drawing room-{@room.name}"
    viewBox="0 0 {room_width} {room_height}"
    role="img"
    aria-label="The {@room.name}, with a machine of {run.machine.parts.size.with_noun("device", "devices")}"
  >
    <Backdrop room={@room} steps={run.steps()} is_awake={run.outcome() == :breakfast}/>
    <g transform={shift_to(@room.egg_corner())}><EggStand t={0.0}/></g>
  </svg>
}
