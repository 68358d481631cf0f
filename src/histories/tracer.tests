// How the workers in a history answer their claims.
import random
import ../rect { Rect }
import ../samples { tally_of }
import ../state { Claim }
import ../work/merging { Answer }
import ./world { order }

// Some parts are smooth and some are noisy, and now and then a pixel drops a sample. If it
// `is_flat`, all is smooth, and only the patches drop any.
pub data Tracer { is_flat: Bool = false, patches: List<Patch> = [] }

pub fn Tracer.answer(self, seed: Int, taken: Claim) -> Answer {
  var rng = random.new(u64(seed))
  pixels = List.filled_by(taken.rect.pixel_count(), at => {
    x = taken.rect.x + at % taken.rect.width
    spread = if @is_flat or x < 16 { 1 } else if x < 24 { 500 } else { 60_000 }
    drops_one = not @is_flat and taken.batch > 1 and rng.below(400) == 0
    count = if drops_one { taken.batch - 1 } else { taken.batch }
    tally_of(List.filled_by(count, _ => 1000 + rng.below(spread)))
  })

  var answer = Answer { seed, rect: taken.rect, pixels }
  for patch in @patches { patch.drop_samples(edit answer) }
  answer
}

// Up to 6 by 6 pixels that keep at most 1 to 3 samples of each claim.
pub data Patch { x: u8, y: u8, width: u8, height: u8, keeps: u8 }

pub type Patches = List<Patch> where it.size <= 4

fn Patch.rect(self) -> Rect {
  Rect {
    x: Int(@x) % order.width,
    y: Int(@y) % order.height,
    width: 1 + Int(@width) % 6,
    height: 1 + Int(@height) % 6,
  }
}

fn Patch.drop_samples(self, edit answer: Answer) {
  (rect, keeps) = (answer.rect, 1 + Int(@keeps) % 3)
  for at, edit pixel in answer.pixels {
    if @rect().has(rect.x + at % rect.width, rect.y + at / rect.width) and pixel.count > keeps {
      pixel = tally_of(List.filled(keeps, 1000))
    }
  }
}
