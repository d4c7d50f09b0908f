// A part is a device in a particular place.
import ./devices { Device }
import ./grid { Area, Direction, Square }

pub table Facing | ahead: Direction {
  left           | :left
  right          | :right
}

// `corner` is the top left square that the part covers.
pub data Part { device: Device, corner: Square, facing: Facing = :right, is_turned: Bool = false }

// The part that has its inlet on the given square.
pub fn Part.with_inlet(inlet: Square, device: Device, facing: Facing, is_turned: Bool) -> Part {
  x = if facing == :right { inlet.x } else { inlet.x - device.shape.width + 1 }
  Part { device, corner: Square { x, y: inlet.y - device.shape.inlet_row }, facing, is_turned }
}

pub fn Part.area(self) -> Area {
  Area { x: @corner.x, y: @corner.y, width: @device.shape.width, height: @device.shape.height }
}

pub fn Part.exit(self) -> Direction {
  if @is_turned { @device.turn } else { @facing.ahead }
}

// The part's own square that its action leaves from.
pub fn Part.outlet(self) -> Square {
  x = if @facing == :right { @corner.x + @device.shape.width - 1 } else { @corner.x }
  Square { x, y: @corner.y + @device.shape.outlet_row }
}

// The square that its action arrives in, which the next part has to cover.
pub fn Part.target(self) -> Square { @outlet().next(@exit()) }
