// Where each device's drawing takes its action in and lets it out, as it faces right.
import ../rules/devices { Device }

pub table anchors(device: Device) -> ((Int, Int), (Int, Int)) {
  :alarm_clock  => ((50, 56), (78, 48))
  :bellows      => ((26, 20), (86, 77))
  :xylophone    => ((21, 24), (84, 46))
  :dominoes     => ((16, 80), (186, 82))
  :bucket       => ((18, 50), (80, 172))
  :boot         => ((14, 52), (86, 70))
  :watering_can => ((16, 20), (84, 82))
  :matchbox     => ((18, 22), (176, 52))
  :bell         => ((44, 172), (82, 60))
  :trumpet      => ((14, 52), (84, 52))
  :embers       => ((16, 48), (64, 26))
  :sailboat     => ((16, 32), (186, 52))
  :windmill     => ((14, 30), (84, 168))
  :umbrella     => ((36, 13), (86, 58))
  :toaster      => ((30, 14), (86, 76))
  :sunflower    => ((24, 120), (82, 22))
  :water_wheel  => ((96, 16), (184, 132))
  :kettle       => ((24, 83), (86, 30))
  :snowman      => ((20, 48), (86, 85))
  :cannon       => ((44, 28), (182, 28))
  :rocket       => ((44, 178), (82, 22))
  :parrot       => ((18, 26), (86, 52))
  :onion        => ((18, 34), (84, 84))
  :cat          => ((28, 26), (184, 80))
  :hamster      => ((18, 156), (178, 26))
  else          => ((26, 48), (124, 96))
}
