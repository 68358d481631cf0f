// Draws a render's picture, and the map of its noise.
import ./area { Area }
import ./noise
import ./png { Canvas, Color }
import ./render { Order, White }
import ./state { State }
import ./tally { Tally }

pub fn picture(state: State, id: Str, order: Order) -> Canvas {
  var canvas = Canvas.new(order.width, order.height)
  for tile in order.whole().cut_by_tiles() {
    totals = state.totals.get((id, tile.tile())) else continue
    for y in tile.y..tile.y + tile.height {
      for x in tile.x..tile.x + tile.width {
        canvas.paint(x, y, color_of(totals.at(x, y), order.white))
      }
    }
  }

  canvas
}

fn color_of(tally: Tally, white: White) -> Color {
  var color: Color = [0, 0, 0]
  if noise.mean(tally) is some(mean) {
    for channel, light in mean { color[channel] = to_byte(noise.level(light, white)) }
  }

  color
}

// Each area is filled with one color, and has a darker line along its top and its left.
pub fn noise_map(state: State, id: Str, order: Order) -> Canvas {
  var canvas = Canvas.new(order.width, order.height)
  for row in state.plans.all().under(id) {
    for each in row.value().areas {
      (rect, fill) = (each.rect, fill_of(each))
      line = darker(fill)
      for y in rect.y..rect.y + rect.height {
        for x in rect.x..rect.x + rect.width {
          canvas.paint(x, y, if x == rect.x or y == rect.y { line } else { fill })
        }
      }
    }
  }

  canvas
}

fn darker(color: Color) -> Color {
  [color[0] - color[0] / 3, color[1] - color[1] / 3, color[2] - color[2] / 3]
}

fn fill_of(area: Area) -> Color {
  match area.status {
    :short => [90, 100, 130]
    :behind => [150, 70, 210]
    :finished => [30, 110, 70]
    :noisy => heat(area.noise else panic("only a short area's noise is unknown"))
  }
}

// Runs from dark red through orange and yellow to white, at 31 levels. The scale is the same for
// every map, so that a render can be seen to cool.
fn heat(amount: F64) -> Color {
  warmth = (1.0 + amount).log2() / 5.0
  [to_byte(60.0 + 480.0 * warmth), to_byte(500.0 * warmth - 130.0), to_byte(850.0 * warmth - 595.0)]
}

fn to_byte(level: F64) -> u8 { u8(level.round().to_int_clamped(0, 255)) }

expect heat(0.0) == [60, 0, 0] and heat(31.0) == [255, 255, 255]
