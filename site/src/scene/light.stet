// The colors of the sky, from morning until night.
import ./space { mix }

pub data Color { red: F64, green: F64, blue: F64 }

pub fn Color.new(hex: Int) -> Color {
  Color { red: F64(hex >> 16), green: F64((hex >> 8) & 255), blue: F64(hex & 255) }
}

pub fn Color.toward(self, other: Color, share: F64) -> Color {
  Color {
    red: mix(@red, other.red, share),
    green: mix(@green, other.green, share),
    blue: mix(@blue, other.blue, share),
  }
}

pub fn Color.css(self, opacity: F64 = 1.0) -> Text {
  "rgb({@red.to_fixed(0)} {@green.to_fixed(0)} {@blue.to_fixed(0)} / {opacity.to_fixed(3)})"
}

pub data Light {
  high_sky: Color,
  middle_sky: Color,
  low_sky: Color,
  // The sun's height, as a share of the sky's. It's negative once the sun has set.
  sun_height: F64,
  // This goes from 0 by day to 1 at night.
  darkness: F64,
}

pub fn Light.new(high: Int, middle: Int, low: Int, sun_height: F64, darkness: F64) -> Light {
  Light {
    high_sky: Color(high),
    middle_sky: Color(middle),
    low_sky: Color(low),
    sun_height,
    darkness,
  }
}

pub const morning = Light(0x8fbcd9, 0xc3dce4, 0xf1efdc, 0.62, 0.0)
pub const afternoon = Light(0x93aed0, 0xdfd3c4, 0xffdca0, 0.3, 0.1)
pub const sunset = Light(0x5f6aa8, 0xe79f98, 0xffc070, 0.13, 0.55)
pub const afterglow = Light(0x434a8c, 0xb9809f, 0xf99a68, 0.0, 0.75)
pub const night = Light(0x121838, 0x31376b, 0xa5667a, -0.4, 1.0)

pub fn Light.toward(self, other: Light, share: F64) -> Light {
  Light {
    high_sky: @high_sky.toward(other.high_sky, share),
    middle_sky: @middle_sky.toward(other.middle_sky, share),
    low_sky: @low_sky.toward(other.low_sky, share),
    sun_height: mix(@sun_height, other.sun_height, share),
    darkness: mix(@darkness, other.darkness, share),
  }
}
