import ../rules/grid { Tile }
import ../rules/marsh { Marsh }
import ../rules/survey { Survey }
import ./camera { Camera }
import ./light { Light }

// All that one frame shows.
pub data Picture {
  camera: Camera,
  pixel_ratio: F64,
  light: Light,
  // The clock that the wind, the water and the clouds move by.
  seconds: F64,
  marsh: Marsh,
  survey: Survey,
  watchers: List<Tile>,
}
