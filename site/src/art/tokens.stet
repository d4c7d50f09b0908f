// The emblem of each action, which travels between devices and labels them. Each is drawn round
// the origin, about 20 units across.
import ../rules/devices { Action }

pub view Token(action: Action, x: F64 = 0.0, y: F64 = 0.0, size: F64 = 1.0) {
  if size <= 0.0 { return }
  <g class="token" transform="translate({x} {y}) scale({size})">
    match action {
      :roll => {
        <circle class="red" r="7.5"/>
        <path class="shine fine" d="M-4-1a4 4 0 0 1 3-3"/>
      }
      :pull => {
        <path class="green fine" d="M0 0C-14-14-14 8 0 0C14-14 14 8 0 0L7 9H3L0 3L-3 9H-7z"/>
        <circle class="green fine" r="2.6"/>
      }
      :puff => <path
        class="aqua fine"
        d="M-6 7a5 5 0 0 1-1-10a6.5 6.5 0 0 1 12.5-1a5.5 5.5 0 0 1 0 11z"
      />
      :drip => <path class="blue fine" d="M0-10Q7-1 7 3a7 7 0 0 1-14 0Q-7-1 0-10z"/>
      :spark | :sunrise => {
        <path class="orange fine" d="M0-11l3 6l7-2l-4 6l5 5l-7 1l-1 6l-4-5l-7 3l2-7l-5-4l7-1z"/>
        <circle class="yellow bare" r="3"/>
      }
      :ring => <path class="purple fine" d="M0-10q9 1 9 9q-3-4-6-4V5a5.5 5 0 1 1-3-4z"/>
      :crack => {
        <path class="shell fine" d="M0-10C5-10 8-2 8 2a8 8 0 0 1-16 0C-8-2-5-10 0-10z"/>
        <path class="fine" d="M-8 1l4-3l4 4l4-4l4 3"/>
      }
    }
  </g>
}

// An action's emblem and name, for use in a line of text.
pub view ActionChip(action: Action) {
  <span class="action action-{action.name}">
    <svg class="drawing" viewBox="-12 -12 24 24" aria-hidden="true"><Token action={action}/></svg>
    {action.name}
  </span>
}
