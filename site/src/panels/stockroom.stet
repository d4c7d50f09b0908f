// The panel that lists what's in stock, to plan ahead by.
import widgets/tooltips
import ../art/contraption { Contraption }
import ../art/tokens { ActionChip, Token }
import ../captions { caption }
import ../rules/devices { Device, handed_on, successors }
import ../rules/grid { Area }
import ../scene/layout { framing }
import ../state/moves
import ../state/screens

pub view Stockroom() {
  live wanted = screens.machine.last().device.makes
  live wanted_next = moves.game.lit().map(part => part.device.makes)

  <aside class="aside stockroom" aria-label="Stockroom">
    <header><h2>"Stockroom"</h2> <small>"what each takes, makes and has left"</small></header>
    for action in handed_on {
      <div
        class="rack action-{action.name}"
        class.wanted={action == @wanted and not moves.is_hidden}
        class.next={action == @wanted_next and not moves.is_hidden}
      >
        <ActionChip action={action}/>
        <ul aria-label="Takes a {action.name}">
          for device in successors(action) { <Bin device={device}/> }
        </ul>
      </div>
    }
    <tooltips.Tooltips/>
  </aside>
}

view Bin(device: Device) {
  live left = screens.machine.stock_left(device)
  live is_out_of_order = screens.machine.room.out_of_order().has(device)
  live area = Area { x: 0, y: 0, width: device.shape.width, height: device.shape.height }
  live habits = "Makes a {device.makes.name}, and sends it ahead or {device.turn.name}."

  <li
    class="bin"
    class.sold-out={@left == 0 and not @is_out_of_order}
    class.out-of-order={@is_out_of_order}
    tabindex="0"
    data-device={device.name}
    data-tip="{device.label}. {caption(device)} {@habits}"
  >
    <span class="sr-only">
      "{device.label}. {@habits}" if not @is_out_of_order { " Left in stock:" }
    </span>
    <svg class="drawing" viewBox={framing(@area)} aria-hidden="true">
      <Contraption device={device} t={0.0}/>
    </svg>
    <span class="habits" aria-hidden="true">
      <svg class="drawing" viewBox="-12 -12 24 24"><Token action={device.makes}/></svg>
      if device.turn == :up { "↑" } else { "↓" }
    </span>
    if @is_out_of_order { <strong>"Out of order"</strong> } else { <b>"{@left}"</b> }
  </li>
}
