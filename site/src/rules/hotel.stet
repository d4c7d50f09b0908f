// The hotel's rooms, which are drawn up once, as the page is built.
//
// A number has to be the same room for ever, and almost any edit here would change them all.
import ./devices { Device, handed_on, successors }
import ./grid { Area, Square, columns, rows }
import ./rooms { Furnishing, Furniture, alarm }

pub const last_room = 999

pub type RoomNumber = Int where 1 <= it <= last_room

pub data Layout { furniture: List<Furnishing>, egg_corner: Square, out_of_order: List<Device> }

pub fn layout_of(number: RoomNumber) -> read Layout { layouts[number - 1] }

const layouts: List<Layout> = draw_up_hotel()

// The drafts that aren't rooms, because the hen found no way to win them.
const passed_over: List<Int> = []

fn draw_up_hotel() -> List<Layout> {
  var dice = Dice {}, kept = List<Layout>()
  for draft in 1..=last_room + passed_over.size {
    layout = draw_up_room(edit dice)
    if not passed_over.has(draft) { kept.push(layout) }
  }

  kept
}

const standing: List<Furniture> = [
  :wardrobe, :bookcase, :armchair, :dresser, :lamp, :palm, :luggage,
]

const hanging: List<Furniture> = [:clock, :painting, :mirror, :chandelier]

// These leave out the bed and the egg's shelf, which makes up to two squares more.
const fewest_squares = 8
const most_squares = 14

// The alarm, and some space for a machine to set out from it.
const bedside = Area { x: alarm.corner.x, y: alarm.corner.y - 1, width: 3, height: 3 }

fn draw_up_room(edit dice: Dice) -> Layout {
  var furniture: List<Furnishing> = [Furnishing { kind: :bed, x: 0, y: 6 }]
  is_shelved = dice.between(0, 1) == 1
  egg = Area {
    x: dice.between(alarm.corner.x + 4, columns - 2),
    y: if is_shelved { dice.between(1, 3) } else { rows - 2 },
    width: 2,
    height: 2,
  }

  if is_shelved {
    furniture.push(Furnishing { kind: :shelf, x: egg.x, y: egg.y + 2 })
  }

  // Every room has a window, something on its floor and a third piece, and no piece twice.
  wanted = dice.between(fewest_squares, most_squares)
  var covered = 0, pieces = 0
  for kind in [Furniture.window, dice.pick(standing)] + dice.shuffled(standing + hanging) {
    size = kind.width * kind.height
    if covered >= wanted and pieces >= 3 { break }
    if covered + size > most_squares or furniture.any(item => item.kind == kind) { continue }
    taken = [bedside, egg] + furniture.map(item => item.area())
    places = places_for(kind).filter(item => not taken.any(area => area.overlaps(item.area())))
    if places.is_empty() { continue }
    furniture.push(dice.pick(places))
    covered += size
    pieces += 1
  }

  var out_of_order = List<Device>()
  for action in dice.shuffled(handed_on)[..3] { out_of_order.push(dice.pick(successors(action))) }

  Layout { furniture, egg_corner: Square { x: egg.x, y: egg.y }, out_of_order }
}

// A piece stands on the floor, hangs from the ceiling, or is on the upper half of the wall.
fn places_for(kind: Furniture) -> List<Furnishing> {
  (highest, lowest) = if standing.has(kind) {
    (rows - kind.height, rows - kind.height)
  } else if kind == :chandelier {
    (0, 0)
  } else {
    (0, rows / 2 - kind.height)
  }

  var places = List<Furnishing>()
  for y in highest..=lowest {
    for x in 0..=columns - kind.width { places.push(Furnishing { kind, x, y }) }
  }

  places
}

// Park and Miller's random numbers. They're written out so that no new library can change them.
type Dice { state: Int = 20_270_101 }

fn Dice.between(edit self, low: Int, high: Int) -> Int {
  @state = @state * 48_271 % 2_147_483_647
  low + @state % (high - low + 1)
}

fn Dice.pick<T: Copy>(edit self, items: [T]) -> T { items[@between(0, items.size - 1)] }

fn Dice.shuffled<T: Copy>(edit self, items: [T]) -> List<T> {
  var mixed = List<T>()
  for item in items { mixed.insert(@between(0, mixed.size), item) }

  mixed
}
