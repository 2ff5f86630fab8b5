import ../rules/grid { Tile }
import ../rules/marsh { Marsh, Piece }
import ../rules/survey { Survey }
import ../rules/visitors { Watcher }
import ./camera { Camera }
import ./labels { Label }
import ./light { Light }

// A tile that has just been laid. Its growth goes from 0 to 1.
pub data FreshTile { tile: Tile, growth: F64 = 0.0 }

// All that one frame shows.
pub data Picture {
  camera: Camera,
  pixel_ratio: F64,
  light: Light,
  // These count seconds. All that moves on the land goes by the wind's, which stops at dusk.
  sky_clock: F64,
  wind_clock: F64,
  // How far the display has got. It's 0 by day, while the birds feed.
  display_time: F64,
  marsh: Marsh,
  survey: Survey,
  watchers: List<Watcher>,
  labels: List<Label>,
  // By day, the tile where the ringed starling last slept.
  ringed_tile: Tile?,
  cursor: Tile?,
  // The piece that would be laid at the cursor, if one can be.
  planned_piece: Piece?,
  fresh: FreshTile?,
}
