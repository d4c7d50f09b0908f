// The hotel's rooms, which are drawn up once, as the page is built.
//
// A number has to be the same room for ever, and almost any edit here would change them all.
// hotel.tests has their fingerprint.
import ./devices { Device, handed_on, successors }
import ./grid { Area, Square, columns, rows, whole_room }
import ./rooms { Furnishing, Furniture, alarm }

pub const last_room = 999

pub type RoomNumber = Int where 1 <= it <= last_room

pub fn read_number(text: Str) -> RoomNumber? { RoomNumber.of(try text.parse_digits(10)) }

// The proofs about machines rely on this `where`, and a room that broke it would stop the build.
pub data Layout { furniture: List<Furnishing>, egg_corner: Square, out_of_order: List<Device> }
  where is_sound(furniture, egg_corner, out_of_order)

fn is_sound(furniture: [Furnishing], egg_corner: Square, out_of_order: [Device]) -> Bool {
  egg = Area { x: egg_corner.x, y: egg_corner.y, width: 2, height: 2 }
  whole_room.encloses(egg)
    and egg.x >= alarm.corner.x + 4
    and furniture.all(
      item => not item.area().overlaps(egg) and not item.area().overlaps(alarm.area())
    )
    and out_of_order.all(device => device != alarm.device and not device.cracks_egg())
}

pub fn layout_of(number: RoomNumber) -> read Layout { layouts[number - 1] }

const layouts: List<Layout> = draw_up_hotel()

// The drafts that aren't rooms, because the hen found no way to win them.
const passed_over: List<Int> = [
  3, 8, 9, 12, 14, 23, 25, 31, 32, 33, 37, 41, 48, 50, 53, 54, 57, 58, 61, 66, 69, 70, 72, 78, 81,
  83, 84, 93, 99, 113, 122, 123, 124, 128, 136, 142, 143, 144, 148, 155, 171, 177, 190, 193, 195,
  205, 206, 207, 211, 220, 221, 223, 227, 234, 236, 243, 245, 247, 250, 254, 269, 270, 272, 275,
  278, 282, 287, 290, 291, 295, 296, 300, 301, 303, 306, 307, 308, 309, 312, 318, 327, 329, 330,
  331, 336, 340, 341, 342, 344, 358, 363, 364, 366, 371, 372, 375, 378, 380, 382, 383, 384, 390,
  392, 396, 400, 401, 410, 415, 419, 427, 432, 433, 436, 442, 445, 449, 454, 457, 460, 477, 479,
  481, 489, 498, 499, 500, 503, 504, 507, 510, 525, 536, 540, 545, 549, 552, 554, 555, 567, 569,
  574, 575, 577, 578, 584, 592, 597, 600, 601, 616, 617, 623, 624, 626, 627, 629, 633, 634, 635,
  652, 661, 664, 680, 685, 696, 701, 704, 707, 723, 726, 733, 742, 746, 747, 748, 754, 757, 761,
  769, 776, 783, 786, 790, 794, 799, 806, 818, 821, 825, 827, 828, 829, 836, 843, 844, 845, 853,
  860, 862, 864, 869, 872, 889, 892, 900, 902, 911, 912, 919, 921, 922, 930, 937, 947, 948, 953,
  963, 971, 975, 979, 981, 982, 984, 988, 992, 997, 998, 999, 1000, 1004, 1008, 1010, 1013, 1018,
  1021, 1025, 1030, 1034, 1042, 1043, 1046, 1054, 1067, 1073, 1077, 1078, 1079, 1080, 1083, 1086,
  1092, 1094, 1101, 1102, 1103, 1105, 1107, 1109, 1111, 1112, 1115, 1126, 1130, 1136, 1137, 1148,
  1151, 1161, 1163, 1166, 1172, 1174, 1179, 1186, 1192, 1194, 1198, 1201, 1210, 1212, 1214, 1215,
  1216, 1217, 1222, 1224, 1225, 1227, 1233, 1235, 1238, 1268, 1273, 1277, 1281, 1284,
]

fn draw_up_hotel() -> List<Layout> {
  var dice = Dice {}, kept = List<Layout>()
  for draft in 1..=last_room + passed_over.size {
    layout = draw_up_room(edit dice)
    if not passed_over.has(draft) { kept.push(layout) }
  }

  kept
}

const standing: List<Furniture> = [
  :wardrobe, :bookcase, :armchair, :dresser, :lamp, :palm, :luggage,
]

const hanging: List<Furniture> = [:clock, :painting, :mirror, :chandelier]

// These leave out the bed and the egg's shelf, which makes up to two squares more.
const fewest_squares = 8
const most_squares = 14

// The alarm, and some space for a machine to set out from it.
const bedside = Area { x: alarm.corner.x, y: alarm.corner.y - 1, width: 3, height: 3 }

fn draw_up_room(edit dice: Dice) -> Layout {
  var furniture: List<Furnishing> = [Furnishing { kind: :bed, x: 0, y: 6 }]
  is_shelved = dice.between(0, 1) == 1
  egg = Area {
    x: dice.between(alarm.corner.x + 4, columns - 2),
    y: if is_shelved { dice.between(1, 3) } else { rows - 2 },
    width: 2,
    height: 2,
  }

  if is_shelved {
    furniture.push(Furnishing { kind: :shelf, x: egg.x, y: egg.y + 2 })
  }

  // Every room has a window, something on its floor and a third piece, and no piece twice.
  wanted = dice.between(fewest_squares, most_squares)
  var covered = 0, pieces = 0
  for kind in [Furniture.window, dice.pick(standing)] + dice.shuffled(standing + hanging) {
    size = kind.width * kind.height
    if covered >= wanted and pieces >= 3 { break }
    if covered + size > most_squares or furniture.any(item => item.kind == kind) { continue }
    taken = [bedside, egg] + furniture.map(item => item.area())
    places = places_for(kind).filter(item => not taken.any(area => area.overlaps(item.area())))
    if places.is_empty() { continue }
    furniture.push(dice.pick(places))
    covered += size
    pieces += 1
  }

  var out_of_order = List<Device>()
  for action in dice.shuffled(handed_on)[..3] { out_of_order.push(dice.pick(successors(action))) }

  Layout { furniture, egg_corner: Square { x: egg.x, y: egg.y }, out_of_order }
}

// A piece stands on the floor, hangs from the ceiling, or is on the upper half of the wall.
fn places_for(kind: Furniture) -> List<Furnishing> {
  (highest, lowest) = if standing.has(kind) {
    (rows - kind.height, rows - kind.height)
  } else if kind == :chandelier {
    (0, 0)
  } else {
    (0, rows / 2 - kind.height)
  }

  var places = List<Furnishing>()
  for y in highest..=lowest {
    for x in 0..=columns - kind.width { places.push(Furnishing { kind, x, y }) }
  }

  places
}

// Park and Miller's random numbers. They're written out so that no new library can change them.
type Dice { state: Int = 20_270_101 }

fn Dice.between(edit self, low: Int, high: Int) -> Int {
  @state = @state * 48_271 % 2_147_483_647
  low + @state % (high - low + 1)
}

fn Dice.pick<T: Copy>(edit self, items: [T]) -> T { items[@between(0, items.size - 1)] }

fn Dice.shuffled<T: Copy>(edit self, items: [T]) -> List<T> {
  var mixed = List<T>()
  for item in items { mixed.insert(@between(0, mixed.size), item) }

  mixed
}
