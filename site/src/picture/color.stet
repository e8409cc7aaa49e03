import ./camera { mix }

pub data Color { red: F64, green: F64, blue: F64 }

pub const snow_white = hex(0xfffdfb)
pub const lamplight = hex(0xffc964)

const shade = hex(0x9db4f0)
const night = hex(0x8f9fd2)

pub fn hex(code: Int) -> Color {
  Color { red: F64((code >> 16) & 255), green: F64((code >> 8) & 255), blue: F64(code & 255) }
}

pub fn Color.toward(self, other: Color, share: F64) -> Color {
  Color {
    red: mix(@red, other.red, share),
    green: mix(@green, other.green, share),
    blue: mix(@blue, other.blue, share),
  }
}

// Shade and night both turn a color blue, as they do on snow.
pub fn Color.lit(self, daylight: F64, sun: F64) -> Color {
  by_day = @filtered(shade).toward(self, sun)
  by_day.filtered(night).toward(by_day, daylight)
}

fn Color.filtered(self, tint: Color) -> Color {
  Color {
    red: @red * tint.red / 255.0,
    green: @green * tint.green / 255.0,
    blue: @blue * tint.blue / 255.0,
  }
}

pub fn Color.css(self, opacity: F64 = 1.0) -> Text {
  "rgb({byte(@red)} {byte(@green)} {byte(@blue)} / {opacity.to_fixed(3)})"
}

pub fn byte(channel: F64) -> u8 { u8(channel.to_int_clamped(0, 255)) }

expect hex(0xff8001).lit(1.0, 1.0).css() == "rgb(255 128 1 / 1.000)"
