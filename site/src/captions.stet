// Words that several panels share.
import ./rules/devices { Device }
import ./rules/hotel { last_room }

pub const no_such_room = "The hotel has rooms 1 to {last_room}."

// What each device does.
pub table caption(device: Device) -> Str {
  :alarm_clock  => "The alarm rings, and is ignored."
  :bellows      => "A marble drops on the bellows, which wheeze."
  :xylophone    => "A marble bounces down the xylophone."
  :dominoes     => "A marble fells the dominoes, which spill a bottle."
  :bucket       => "A marble sinks the bucket, which hauls on a string."
  :boot         => "The string swings a boot, which kicks a marble."
  :watering_can => "The string tips the watering can."
  :matchbox     => "The string drags a match along its box."
  :bell         => "The string tolls the bell."
  :trumpet      => "The puff sounds reveille on a trumpet."
  :embers       => "The puff revives last night's barbecue."
  :sailboat     => "The puff sails a boat across the bath, into a marble."
  :windmill     => "The puff turns a windmill, which winds in a string."
  :umbrella     => "The umbrella fears rain, and opens with a gust."
  :toaster      => "The drip shorts out the toaster."
  :sunflower    => "The sunflower drinks, and shoots up with a string."
  :water_wheel  => "The drip turns a wheel, which plays a music box."
  :kettle       => "The spark boils the kettle, which lets off steam."
  :snowman      => "The spark lights a candle, and the snowman suffers."
  :cannon       => "The spark fires a marble from a cannon."
  :rocket       => "The spark launches a rocket, tied to a string."
  :parrot       => "The noise puts the parrot in a flap."
  :onion        => "The tune moves an onion to tears."
  :cat          => "The noise wakes the cat, who takes it out on a marble."
  :hamster      => "The hamster hears the start, and runs the dynamo."
  :roll_mallet  => "A marble tips a cup, and down comes the mallet."
  :pull_mallet  => "The string pulls a pin, and down comes the mallet."
  :puff_mallet  => "The puff flattens a sail, and down comes the mallet."
  :drip_mallet  => "The drip melts a sugar lump, and down comes the mallet."
  :spark_mallet => "The spark burns a thread, and down comes the mallet."
  :ring_mallet  => "A mouse jumps at the noise, and down comes the mallet."
}

pub fn help_taken(helps: Int) -> Text {
  if helps == 0 {
    "with no help"
  } else {
    "with {helps.with_noun("helping hand", "helping hands")}"
  }
}
