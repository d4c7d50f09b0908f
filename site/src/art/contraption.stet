// Chooses a device's drawing. Each faces right, has 100 units to a square, and stands on a shelf 12
// units above the bottom. It waits at the time 0, and has done its trick at 1.
import ../rules/devices { Device }
import ./blown
import ./kindled
import ./mallet { Mallet }
import ./pulled
import ./rolled
import ./startled
import ./wetted

pub view Contraption(device: Device, t: F64) {
  match device {
    :bellows => <rolled.Bellows t={t}/>
    :xylophone => <rolled.Xylophone t={t}/>
    :dominoes => <rolled.Dominoes t={t}/>
    :bucket => <rolled.Bucket t={t}/>
    :boot => <pulled.Boot t={t}/>
    :watering_can => <pulled.WateringCan t={t}/>
    :matchbox => <pulled.Matchbox t={t}/>
    :bell => <pulled.Bell t={t}/>
    :trumpet => <blown.Trumpet t={t}/>
    :embers => <blown.Embers t={t}/>
    :sailboat => <blown.Sailboat t={t}/>
    :windmill => <blown.Windmill t={t}/>
    :umbrella => <wetted.Umbrella t={t}/>
    :toaster => <wetted.Toaster t={t}/>
    :sunflower => <wetted.Sunflower t={t}/>
    :water_wheel => <wetted.WaterWheel t={t}/>
    :kettle => <kindled.Kettle t={t}/>
    :snowman => <kindled.Snowman t={t}/>
    :cannon => <kindled.Cannon t={t}/>
    :rocket => <kindled.Rocket t={t}/>
    :parrot => <startled.Parrot t={t}/>
    :onion => <startled.Onion t={t}/>
    :cat => <startled.Cat t={t}/>
    :hamster => <startled.Hamster t={t}/>
    :alarm_clock => <startled.AlarmClock t={t}/>
    :roll_mallet | :pull_mallet | :puff_mallet | :drip_mallet | :spark_mallet
      | :ring_mallet => <Mallet trigger={device.takes} t={t}/>
  }
}
