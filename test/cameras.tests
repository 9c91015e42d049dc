// What the tests of following share.

import hillfly { Camera, Following, Landscape, Trail, follow }
import ./scenes { red_trail }

pub fn due_north() -> Trail { red_trail([(32.0, 40.0), (32.0, 20.0)]) }

pub fn go_north(land: Landscape, back: F64) -> List<Camera> {
  follow(land, due_north(), Following { speed: 10.0, back })
}

pub fn to_three_decimals(number: F64) -> F64 { (number * 1000.0).round() / 1000.0 }

pub fn spots(cameras: [Camera]) -> List<(F64, F64)> {
  cameras.map(camera => (to_three_decimals(camera.x), to_three_decimals(camera.y)))
}

pub fn altitudes(cameras: [Camera]) -> List<F64> { cameras.map(camera => camera.altitude) }
