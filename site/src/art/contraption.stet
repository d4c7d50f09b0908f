// Chooses a device's drawing. Each faces right, has 100 units to a square, and stands on a shelf 12
// units above the bottom. It waits at the time 0, and has done its trick at 1.
import ../rules/devices { Device }
import ./blown
import ./egg { EggStand }
import ./pulled
import ./rolled

pub view Contraption(device: Device, t: F64) {
  match device {
    :bellows => <rolled.Bellows t={t}/>
    :xylophone => <rolled.Xylophone t={t}/>
    :dominoes => <rolled.Dominoes t={t}/>
    :bucket => <rolled.Bucket t={t}/>
    :boot => <pulled.Boot t={t}/>
    :watering_can => <pulled.WateringCan t={t}/>
    :matchbox => <pulled.Matchbox t={t}/>
    :bell => <pulled.Bell t={t}/>
    :trumpet => <blown.Trumpet t={t}/>
    :embers => <blown.Embers t={t}/>
    :sailboat => <blown.Sailboat t={t}/>
    :windmill => <blown.Windmill t={t}/>
    else => if device.cracks_egg() { <EggStand t={t}/> }
  }
}
