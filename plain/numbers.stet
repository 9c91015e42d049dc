// The console's arithmetic, for its plain version.

import hillfly { Camera, Color }

pub fn nearest(number: F64) -> Int { number.round().to_int() else panic("it's finite") }

pub fn fixed(number: F64) -> Int { nearest(number * 65_536.0) }

// Returns how far east and south a camera faces, in fixed point.
pub fn forward(camera: Camera) -> (Int, Int) {
  (fixed(camera.heading.to_radians().sin()), fixed(-camera.heading.to_radians().cos()))
}

pub fn mix(a: Color, b: Color, share: Int) -> Color {
  u32([1, 256, 65_536].sum(place => {
    (Int(a) / place % 256 * (256 - share) + Int(b) / place % 256 * share) / 256 * place
  }))
}
