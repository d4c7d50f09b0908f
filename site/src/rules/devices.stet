// The catalog of contraptions.
import ./grid { Direction }

// What passes from one device to the next. Nothing makes a sunrise and nothing takes a crack, so a
// machine can only begin with the one and end with the other.
pub type Action = roll | pull | puff | drip | spark | ring | sunrise | crack

// The actions that pass between the devices that a player chooses.
pub const handed_on: List<Action> = [:roll, :pull, :puff, :drip, :spark, :ring]

// An action comes in at the back of a device and leaves at its front, on these rows from its top.
pub table Shape | width: Int | height: Int | inlet_row: Int | outlet_row: Int {
  small         | 1          | 1           | 0              | 0
  wide          | 2          | 1           | 0              | 0
  rising        | 1          | 2           | 1              | 0
  falling       | 1          | 2           | 0              | 1
  big_rising    | 2          | 2           | 1              | 0
  big_falling   | 2          | 2           | 0              | 1
}

// A device sends its action straight ahead, or else in the direction of its `turn`.
pub table Device | label: Str | takes: Action | makes: Action | shape: Shape | turn: Direction
    | stock: Int {
  alarm_clock  | "Alarm clock"  | :sunrise | :ring  | :small       | :up   | 1
  bellows      | "Bellows"      | :roll    | :puff  | :small       | :up   | 3
  xylophone    | "Xylophone"    | :roll    | :ring  | :small       | :down | 3
  dominoes     | "Dominoes"     | :roll    | :drip  | :wide        | :down | 3
  bucket       | "Bucket"       | :roll    | :pull  | :falling     | :down | 3
  boot         | "Old boot"     | :pull    | :roll  | :small       | :up   | 3
  watering_can | "Watering can" | :pull    | :drip  | :small       | :down | 3
  matchbox     | "Matchbox"     | :pull    | :spark | :wide        | :down | 3
  bell         | "Bell"         | :pull    | :ring  | :rising      | :up   | 3
  trumpet      | "Trumpet"      | :puff    | :ring  | :small       | :up   | 3
  embers       | "Embers"       | :puff    | :spark | :small       | :up   | 3
  sailboat     | "Sailboat"     | :puff    | :roll  | :wide        | :down | 3
  windmill     | "Windmill"     | :puff    | :pull  | :falling     | :down | 3
  umbrella     | "Umbrella"     | :drip    | :puff  | :small       | :up   | 3
  toaster      | "Toaster"      | :drip    | :spark | :small       | :down | 3
  sunflower    | "Sunflower"    | :drip    | :pull  | :rising      | :up   | 3
  water_wheel  | "Water wheel"  | :drip    | :ring  | :big_falling | :down | 2
  kettle       | "Kettle"       | :spark   | :puff  | :small       | :up   | 3
  snowman      | "Snowman"      | :spark   | :drip  | :small       | :down | 3
  cannon       | "Cannon"       | :spark   | :roll  | :wide        | :up   | 3
  rocket       | "Rocket"       | :spark   | :pull  | :rising      | :up   | 3
  parrot       | "Parrot"       | :ring    | :puff  | :small       | :up   | 3
  onion        | "Onion"        | :ring    | :drip  | :small       | :down | 3
  cat          | "Cat"          | :ring    | :roll  | :wide        | :down | 3
  hamster      | "Hamster"      | :ring    | :spark | :big_rising  | :up   | 2
  roll_mallet  | "Cup mallet"   | :roll    | :crack | :big_falling | :down | 1
  pull_mallet  | "Pin mallet"   | :pull    | :crack | :big_falling | :down | 1
  puff_mallet  | "Sail mallet"  | :puff    | :crack | :big_falling | :down | 1
  drip_mallet  | "Sugar mallet" | :drip    | :crack | :big_falling | :down | 1
  spark_mallet | "Fuse mallet"  | :spark   | :crack | :big_falling | :down | 1
  ring_mallet  | "Mouse mallet" | :ring    | :crack | :big_falling | :down | 1
}

claim every device: Device { device.takes != device.makes and 1 <= device.stock <= 3 }

pub fn Device.cracks_egg(self) -> Bool { @makes == :crack }

// The devices that can carry on from an action, which leaves out its mallet.
pub fn successors(action: Action) -> List<Device> {
  Device.all.filter(device => device.takes == action and not device.cracks_egg())
}
