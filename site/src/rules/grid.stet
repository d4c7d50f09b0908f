// The squares that a room is divided into. Square (0, 0) is at the top left.

pub const columns = 14
pub const rows = 8

// A part that's being tried may stick out of the room, but never by as much as a room's width.
pub type Position = Int where -columns <= it <= 2 * columns
pub type Length = Int where 1 <= it <= columns

pub table Direction | dx: Int | dy: Int {
  left              | -1      | 0
  right             | 1       | 0
  up                | 0       | -1
  down              | 0       | 1
}

pub data Square { x: Position, y: Position }

pub fn Square.next(self, direction: Direction) -> Square {
  Square { x: @x + direction.dx, y: @y + direction.dy }
}

// A rectangle of squares, whose top left one is (x, y).
pub data Area { x: Position, y: Position, width: Length = 1, height: Length = 1 }

pub const whole_room = Area { x: 0, y: 0, width: columns, height: rows }

pub fn Area.size(self) -> Int { @width * @height }

pub fn Area.has(self, square: Square) -> Bool {
  @x <= square.x < @x + @width and @y <= square.y < @y + @height
}

pub fn Area.overlaps(self, other: Area) -> Bool {
  claim every square: Square {
    if @has(square) and other.has(square) { result }
  }

  claim if result { @has(@meeting(other)) and other.has(@meeting(other)) }

  is_level = @y < other.y + other.height and other.y < @y + @height
  is_level and @x < other.x + other.width and other.x < @x + @width
}

// The top left square that two areas share, if they share any.
pub spec fn Area.meeting(self, other: Area) -> Square {
  Square { x: max(@x, other.x), y: max(@y, other.y) }
}

pub fn Area.encloses(self, other: Area) -> Bool {
  claim every square: Square {
    if result and other.has(square) { @has(square) }
  }

  is_level = @y <= other.y and other.y + other.height <= @y + @height
  is_level and @x <= other.x and other.x + other.width <= @x + @width
}

pub fn Area.squares(self) -> List<Square> {
  var squares = List<Square>()
  for y in @y..@y + @height {
    for x in @x..@x + @width { squares.push(Square { x, y }) }
  }

  squares
}
