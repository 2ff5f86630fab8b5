// The parts of the scene that drift toward the game's state, and never jump to it.
import ./game
import ./scene/camera { Camera }
import ./scene/light { Light, afterglow, afternoon, morning, night, sunset }
import ./scene/space { ramp }

pub data Mood { light: Light, upward_gaze: F64, sky_clock: F64 = 0.0, wind_clock: F64 = 0.0 }

pub var shown = wanted_mood()

fn wanted_mood() -> Mood {
  light = match game.phase {
    :welcome => sunset
    // The sun sinks a little with each tile that's laid.
    :day =>
      morning.toward(afternoon, F64(game.current.laid_today) / F64(game.current.tiles_today()))
    :dusk => sunset.toward(afterglow, game.display_time / game.flight.ends)
    :night => night
  }

  Mood {
    light: light.in_weather(game.weather),
    upward_gaze: if game.phase == :day { 0.0 } else { 1.0 },
  }
}

pub fn drift(seconds: F64) { @shown.drift(wanted_mood(), seconds) }

// Goes straight to where the drift would end.
pub fn settle() { @shown = wanted_mood() }

fn Mood.drift(edit self, wanted: Mood, seconds: F64) {
  @light = @light.toward(wanted.light, 1.0 - (-1.8 * seconds).exp())

  // A night's words only clear the field once the view is up, so it hurries if the dusk was
  // skipped.
  rise_time = if game.phase == :night { 0.3 } else { 2.5 }
  @upward_gaze += (wanted.upward_gaze - @upward_gaze).clamp(-seconds / 0.8, seconds / rise_time)
  @sky_clock += seconds
  @wind_clock += seconds * (1.0 - @upward_gaze)
}

// The view on a canvas of this size, tilted up as far as it has drifted.
pub fn camera_for(width: F64, height: F64) -> Camera {
  Camera(max(width, 1.0), max(height, 1.0)).looking_up(ramp(@shown.upward_gaze, 0.0, 1.0))
}
