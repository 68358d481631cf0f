// What the owner asks for when they post a render, and what they may change later.
import json { Json }
import ./rect { Rect, Side, max_side }

pub const max_sample = 65_535

// A pixel with this many samples needs no more. That keeps its totals far below an Int's limit.
pub const max_samples_per_pixel = 1_000_000

pub type Scene = Text where 1 <= it.size <= 2_000
pub type Budget = Int where 1 <= it <= max_side * max_side * max_samples_per_pixel

// It takes two samples to measure noise.
pub type MinSamples = Int where 2 <= it <= max_samples_per_pixel

pub type White = Int where 1 <= it <= max_sample
pub type Levels = F64 where 0.0 <= it <= 255.0

pub type ClaimSeconds = Int where 10 <= it <= 86_400

pub data Order is Json {
  scene: Scene,  // Only the workers know what this refers to.
  width: Side,
  height: Side,
  budget: Budget,                     // samples, over the whole picture
  min_samples: MinSamples = 16,       // for each pixel
  white: White = max_sample,          // the sample value that's shown at full brightness
  target_noise: Levels = 0.0,         // An area with no more noise than this needs no more work.
  claim_seconds: ClaimSeconds = 600,  // how long a claim keeps its area from other workers
}

pub fn Order.whole(self) -> Rect { Rect { x: 0, y: 0, width: @width, height: @height } }

// The number of samples that it takes to give every pixel its minimum.
pub fn Order.minimum_cost(self) -> Int { @width * @height * @min_samples }

// When a claim that's handed out or renewed now goes late.
pub fn Order.expiry_from(self, now: Moment) -> Moment {
  now + Duration.from_seconds(@claim_seconds)
}

// All that a tile's areas depend on, besides its totals and its place in the picture.
pub data Quality { min_samples: MinSamples, target_noise: Levels, white: White }

pub fn Order.quality(self) -> Quality {
  Quality { min_samples: @min_samples, target_noise: @target_noise, white: @white }
}

// The new values for an order. A field that's none keeps its value.
pub data Changes {
  budget: Budget? = none,
  min_samples: MinSamples? = none,
  target_noise: Levels? = none,
  claim_seconds: ClaimSeconds? = none,
}

pub Changes is Json { null_is_none = false }

pub fn Order.changed_by(self, changes: Changes) -> Order {
  claim (result.scene, result.width, result.height, result.white)
    == (@scene, @width, @height, @white)

  Order {
    ..self,
    budget: changes.budget else @budget,
    min_samples: changes.min_samples else @min_samples,
    target_noise: changes.target_noise else @target_noise,
    claim_seconds: changes.claim_seconds else @claim_seconds,
  }
}

pub fn Order.is_same_picture(self, other: Order) -> Bool {
  @scene == other.scene and @whole() == other.whole() and @white == other.white
}
