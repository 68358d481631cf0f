fn square(x: Int) -> Rect { Rect { x, y: 0, width: 4, height: 4 } }

fn noisy(x: Int, noise: F64, fewest: Int = 16) -> Area {
  Area { rect: square(x), status: :noisy, fewest, noise }
}

test "a short area goes first, and then the noisiest" {
  short = Area.untouched(square(8))
  expect Plan { areas: [noisy(0, 1.0), noisy(4, 127.5), short] }.next_area() == short
  expect Plan { areas: [noisy(0, 0.01), noisy(4, 0.02)] }.next_area() == noisy(4, 0.02)
}

fn behind(x: Int, noise: F64, fewest: Int) -> Area {
  Area { ..noisy(x, noise, fewest), status: :behind }
}

test "behind areas go between the short and the noisy, with the fewest samples first" {
  (poorest, poor) = (behind(8, 0.0, 16), behind(4, 90.0, 999_999))
  expect Plan { areas: [noisy(0, 127.5), poor] }.next_area() == poor
  expect Plan { areas: [noisy(0, 127.5), poor, poorest] }.next_area() == poorest

  short = Area { ..Area.untouched(square(0)), fewest: 15 }
  expect Plan { areas: [poorest, short] }.next_area() == short
}

test "of two areas that tie, one is still chosen" {
  expect Plan { areas: [noisy(0, 3.0), noisy(4, 3.0)] }.next_area() == noisy(0, 3.0)
}

test "an area gets no work if it's finished, or someone holds any of it" {
  areas: List<Area> = [noisy(0, 9.0), noisy(4, 5.0), Area { ..noisy(8, 0.1), status: :finished }]
  speck = Rect { x: 3, y: 3, width: 1, height: 1 }
  expect Plan { areas, claimed: [speck] }.next_area() == noisy(4, 5.0)
  expect Plan { areas, claimed: [speck, square(4)] }.next_area() is none
}
