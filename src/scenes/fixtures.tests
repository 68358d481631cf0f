// Orders and rectangles that several subjects' scenes use.
import ../rect { Rect }
import ../render { Order }

// An order with a minimum of 4 samples.
pub fn plain_order(width: Int, height: Int, budget: Int) -> Order {
  Order { scene: "teapot.scene", width, height, budget, min_samples: 4 }
}

pub const small_strip = Order { scene: "s", width: 8, height: 4, budget: 3200 }
pub const two_tiles = Order { scene: "s", width: 64, height: 32, budget: 2_048_000 }

// This has enough tiles that its redrawing outlasts the requests that a test makes meanwhile.
pub const many_tiles = Order { scene: "s", width: 4096, height: 257, budget: 4096 * 257 * 64 }
pub const left_half = Rect { x: 0, y: 0, width: 4, height: 4 }
pub const right_half = Rect { ..left_half, x: 4 }
pub const both_halves = Rect { ..left_half, width: 8 }
pub const left_tile = Rect { x: 0, y: 0, width: 32, height: 32 }
pub const right_tile = Rect { ..left_tile, x: 32 }
pub const first_pixel = Rect { x: 0, y: 0, width: 1, height: 1 }

pub fn in_row(x: Int, width: Int) -> Rect { Rect { x, y: 0, width, height: 1 } }
