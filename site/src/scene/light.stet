// The colors of the sky, from morning until night.
import ../rules/weather { Weather }
import ./space { mix, ramp }

pub data Color { red: F64, green: F64, blue: F64 }

pub fn Color.new(hex: Int) -> Color {
  Color { red: F64(hex >> 16), green: F64((hex >> 8) & 255), blue: F64(hex & 255) }
}

pub fn Color.toward(self, other: Color, share: F64) -> Color {
  Color {
    red: mix(@red, other.red, share),
    green: mix(@green, other.green, share),
    blue: mix(@blue, other.blue, share),
  }
}

pub fn Color.css(self, opacity: F64 = 1.0) -> Text {
  "rgb({@red.to_fixed(0)} {@green.to_fixed(0)} {@blue.to_fixed(0)} / {opacity.to_fixed(3)})"
}

pub data Light {
  high_sky: Color,
  middle_sky: Color,
  low_sky: Color,
  // The sun's height, as a share of the sky's. It's negative once the sun has set.
  sun_height: F64,
  // This goes from 0 by day to 1 at night.
  darkness: F64,
}

pub fn Light.new(high: Int, middle: Int, low: Int, sun_height: F64, darkness: F64) -> Light {
  Light {
    high_sky: Color(high),
    middle_sky: Color(middle),
    low_sky: Color(low),
    sun_height,
    darkness,
  }
}

pub const morning = Light(0x8fbcd9, 0xc3dce4, 0xf1efdc, 0.62, 0.0)
pub const afternoon = Light(0x93aed0, 0xdfd3c4, 0xffdca0, 0.3, 0.1)
pub const sunset = Light(0x5f6aa8, 0xe79f98, 0xffc070, 0.13, 0.55)
pub const afterglow = Light(0x434a8c, 0xb9809f, 0xf99a68, 0.0, 0.75)
pub const night = Light(0x121838, 0x31376b, 0xa5667a, -0.4, 1.0)

pub fn Light.toward(self, other: Light, share: F64) -> Light {
  Light {
    high_sky: @high_sky.toward(other.high_sky, share),
    middle_sky: @middle_sky.toward(other.middle_sky, share),
    low_sky: @low_sky.toward(other.low_sky, share),
    sun_height: mix(@sun_height, other.sun_height, share),
    darkness: mix(@darkness, other.darkness, share),
  }
}

// A weather's high, middle and low sky: by day, at sunset and at night.
table skies(weather: Weather) -> [(Int, Int, Int); 3] {
  :frost => [(0x9ccaf0, 0xd6ebf8, 0xfdf0f0), (0x3f58a8, 0xbba8e0, 0xffd0bc), (0x0a1436, 0x1e3870, 0x6f8cbc)]
  :flood => [(0x97a5b2, 0xb2bec6, 0xd8ded9), (0x4c5878, 0x9499b0, 0xecc49c), (0x11172a, 0x27324c, 0x5a667e)]
  :gale  => [(0x86a8b8, 0xbfccbe, 0xf2e2a4), (0x544a86, 0xdb8a78, 0xffb050), (0x141630, 0x33305a, 0x8a5560)]
  :fog   => [(0xc8ced2, 0xdde0e0, 0xeef0ee), (0x77769c, 0xccb6be, 0xf0dccc), (0x1c2238, 0x3a4060, 0x6c6c88)]
}

pub fn Light.in_weather(self, weather: Weather?) -> Light {
  own = skies(weather else return self)
    .map(((high, middle, low)) => { Light(high, middle, low, @sun_height, @darkness) })

  dusk = own[0].toward(own[1], ramp(@darkness, 0.0, sunset.darkness))
  @toward(dusk.toward(own[2], ramp(@darkness, 0.68, night.darkness)), 0.85)
}
