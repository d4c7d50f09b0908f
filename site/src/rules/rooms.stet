// The rooms that a machine can be built in.
import ./devices { Device }
import ./grid { Area, Position, Square, columns, rows, whole_room }
import ./hotel { RoomNumber, layout_of }
import ./parts { Part }

pub table Furniture | width: Int | height: Int {
  bed               | 2          | 2
  window            | 2          | 2
  clock             | 1          | 1
  painting          | 2          | 1
  bookcase          | 2          | 3
  porthole          | 1          | 1
  mast              | 1          | 5
  wardrobe          | 2          | 3
  armchair          | 2          | 2
  dresser           | 2          | 1
  lamp              | 1          | 2
  palm              | 1          | 2
  luggage           | 1          | 1
  mirror            | 1          | 2
  chandelier        | 2          | 1
  shelf             | 2          | 1
}

pub data Furnishing { kind: Furniture, x: Position, y: Position }

pub fn Furnishing.area(self) -> Area {
  Area { x: @x, y: @y, width: @kind.width, height: @kind.height }
}

// The choices on the title screen.
pub table Venue | label: Str  | blurb: Str {
  cottage       | "Cottage"   | "Room to wander"
  bookshop      | "Bookshop"  | "Narrow aisles"
  houseboat     | "Houseboat" | "Mind the mast"
  hotel         | "Hotel"     | "A room a day"
}

pub type Room = cottage | bookshop | houseboat | hotel(RoomNumber)

pub const homes: List<Room> = [:cottage, :bookshop, :houseboat]

pub fn Room.venue(self) -> Venue {
  match self {
    :cottage => :cottage
    :bookshop => :bookshop
    :houseboat => :houseboat
    :hotel(_) => :hotel
  }
}

// What links and saved records call it, such as "cottage" or "hotel9".
pub fn Room.name(self) -> Text {
  if self is :hotel(number) { "hotel{number}" } else { @venue().name }
}

pub fn Room.from_name(name: Str) -> Room? {
  if name.strip_prefix("hotel") is some(digits) { return :hotel(try hotel.read_number(digits)) }
  homes.first_where(room => room.name() == name)
}

const cottage_furniture: List<Furnishing> = [
  Furnishing { kind: :bed, x: 0, y: 6 },
  Furnishing { kind: :window, x: 6, y: 0 },
  Furnishing { kind: :clock, x: 13, y: 0 },
  Furnishing { kind: :painting, x: 0, y: 0 },
]

const bookshop_furniture: List<Furnishing> = [
  Furnishing { kind: :bed, x: 0, y: 6 },
  Furnishing { kind: :bookcase, x: 6, y: 5 },
  Furnishing { kind: :bookcase, x: 9, y: 0 },
  Furnishing { kind: :window, x: 2, y: 1 },
  Furnishing { kind: :clock, x: 13, y: 0 },
]

const houseboat_furniture: List<Furnishing> = [
  Furnishing { kind: :bed, x: 0, y: 6 },
  Furnishing { kind: :mast, x: 7, y: 3 },
  Furnishing { kind: :porthole, x: 2, y: 2 },
  Furnishing { kind: :porthole, x: 5, y: 2 },
  Furnishing { kind: :porthole, x: 10, y: 2 },
  Furnishing { kind: :window, x: 12, y: 0 },
  Furnishing { kind: :clock, x: 0, y: 0 },
]

pub fn Room.furniture(self) -> [Furnishing] {
  claim every item in result {
    not item.area().overlaps(alarm.area()) and not item.area().overlaps(@egg_stand())
  }

  match self {
    :cottage => cottage_furniture
    :bookshop => bookshop_furniture
    :houseboat => houseboat_furniture
    :hotel(number) => layout_of(number).furniture
  }
}

// The top left square of the stand that holds the egg, where the mallet goes.
pub fn Room.egg_corner(self) -> Square {
  claim alarm.corner.x + 4 <= result.x <= columns - 2 and 0 <= result.y <= rows - 2

  match self {
    :cottage => Square { x: 10, y: 6 }
    :bookshop => Square { x: 11, y: 6 }
    :houseboat => Square { x: 12, y: 6 }
    :hotel(number) => layout_of(number).egg_corner
  }
}

pub fn Room.egg_stand(self) -> Area {
  Area { x: @egg_corner().x, y: @egg_corner().y, width: 2, height: 2 }
}

pub fn Room.out_of_order(self) -> [Device] {
  claim every device in result { device != alarm.device and not device.cracks_egg() }

  if self is :hotel(number) { layout_of(number).out_of_order } else { [] }
}

// How many of a device there are to begin with.
pub fn Room.stock_of(self, device: Device) -> Int {
  if @out_of_order().has(device) { 0 } else { device.stock }
}

// Every machine begins with this, beside the bed.
pub const alarm = Part { device: :alarm_clock, corner: Square { x: 2, y: 6 } }

// Whether an area is inside the room and clear of its furniture.
pub fn Room.has_space_for(self, area: Area) -> Bool {
  whole_room.encloses(area) and not @furniture().any(item => item.area().overlaps(area))
}
