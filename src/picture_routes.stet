// The routes that show the picture so far, and the noise that's left in it.
import error
import json { Json }
import server/http { Request }
import server/verbs { Verbs }
import ./access { Viewer }
import ./area { Status }
import ./drawing
import ./noise
import ./paging { PageWanted }
import ./rect { Coordinate, Rect, Side }
import ./render { Order }
import ./state { State, database }
import ./tally { Rgb, Tally, no_samples }
import ./terms/redrawn { is_drawn, is_up_to_date }

pub fn add_routes(edit router: http.Router<Text>) {
  router.read("GET /renders/:id/pixels", pixels)
  router.read("GET /renders/:id/areas", areas)

  // The largest picture is 50 MB, and is drawn from every tile on the disk.
  router.with(http.Options { time_limit: 2m }, group => {
    group.read("GET /renders/:id/picture.png", picture)
    group.read("GET /renders/:id/noise.png", noise_map)
  })
}

// A reply of this many pixels is about 10 MB.
const max_window_pixels = 65_536

// A side that's left out runs to the picture's edge.
data Window is http.Query { x: Coordinate = 0, y: Coordinate = 0, width: Side?, height: Side? }

fn Window.within(self, whole: Rect) -> Rect {
  (width, height) = (@width else (whole.width - @x), @height else (whole.height - @y))
  if not (1 <= width <= whole.width - @x and 1 <= height <= whole.height - @y) {
    fail error.bad_request("The window has to be inside the picture.", code: "bad_window")
  }

  if width * height > max_window_pixels {
    fail error.bad_request(
      "Ask for at most {max_window_pixels} pixels, by x, y, width and height.",
      code: "window_too_large",
    )
  }

  Rect { x: @x, y: @y, width, height }
}

data PixelView { count: Int, sum: Rgb, squares: Rgb, mean: [F64; 3]?, noise: F64? }
PixelView is Json { writes_null = true }

data PixelsView is Json { rect: Rect, pixels: List<PixelView> }

fn pixels(_: Viewer, request: Request, id: Str, window: Window) -> http.Response {
  database.read(request, state => {
    order = error.found(state.renders.get(id)).order
    rect = window.within(order.whole())
    views = tallies_in(state, id, rect).map(tally => PixelView {
      count: tally.count,
      sum: tally.sum,
      squares: tally.squares,
      mean: noise.mean(tally),
      noise: noise.of_pixel(tally, order.white),
    })

    http.json_of(200, PixelsView { rect, pixels: views })
  })
}

// The totals of the window's pixels, by rows.
fn tallies_in(state: State, id: Str, window: Rect) -> List<Tally> {
  var tallies = List.filled(window.pixel_count(), no_samples)
  for part in window.cut_by_tiles() {
    totals = state.totals_of(id, part.tile())
    for y in part.y..part.y + part.height {
      for x in part.x..part.x + part.width {
        tallies[(y - window.y) * window.width + x - window.x] = totals.at(x, y)
      }
    }
  }

  tallies
}

// Returns the order that the render's areas go by. It fails while some may go by an earlier one.
fn order_of_areas(state: State, id: Str) -> Order {
  claim succeeds == (state.renders.row(id) is not none and not state.is_updating(id))
  claim every tile: Int {
    if succeeds and is_up_to_date(state, id, tile) { is_drawn(state, id, tile) }
  }

  render = error.found(state.renders.get(id))
  if render.is_updating() {
    fail error.conflict("The areas are being redrawn for the new order.", code: "updating")
  }

  render.order
}

data AreaView { rect: Rect, status: Status, fewest_samples: Int, noise: F64? }
AreaView is Json { writes_null = true }

data AreasView is Json { areas: List<AreaView>, next: Text? }

const tiles_per_page = 256

fn areas(_: Viewer, request: Request, id: Str, wanted: PageWanted) -> AreasView {
  database.read(request, state => {
    _ = order_of_areas(state, id)
    page = state.plans.all().under(id).page(wanted.from, tiles_per_page, (_, plan) => copy plan)
    views = page.items.flat_map(plan => plan.areas).map(each => AreaView {
      rect: each.rect,
      status: each.status,
      fewest_samples: each.fewest,
      noise: each.noise,
    })

    AreasView { areas: views, next: page.next }
  })
}

fn picture(_: Viewer, request: Request, id: Str) -> http.Response {
  database.read(request, state => {
    order = error.found(state.renders.get(id)).order
    http.bytes(200, "image/png", drawing.picture(state, id, order).encode())
  })
}

fn noise_map(_: Viewer, request: Request, id: Str) -> http.Response {
  database.read(request, state => {
    order = order_of_areas(state, id)
    http.bytes(200, "image/png", drawing.noise_map(state, id, order).encode())
  })
}
