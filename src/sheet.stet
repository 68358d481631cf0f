// The tallies of one tile's pixels. A sheet may hold one result, one worker's share or the totals.
import ./rect { Coordinate, Rect, tile_at, tile_side }
import ./tally { Column, Tally, no_samples }

pub const sheet_size = tile_side * tile_side

pub type Slot = Int where 0 <= it < sheet_size

// A tile at the picture's edge has a whole sheet too, whose spare slots stay empty.
pub data Sheet { tallies: List<Tally> } where tallies.size == sheet_size

pub fn slot_of(x: Coordinate, y: Coordinate) -> Slot { y % tile_side * tile_side + x % tile_side }

pub fn Sheet.at(self, x: Coordinate, y: Coordinate) -> Tally { @tallies[slot_of(x, y)] }

pub fn Sheet.empty() -> Sheet {
  claim every slot: Slot { result.tallies[slot] == no_samples }
  claim result.samples() == 0

  Sheet { tallies: List.filled(sheet_size, no_samples) }
}

// Lays out a result, whose pixels come by rows, on an otherwise empty sheet.
pub fn Sheet.of_result(rect: Rect, pixels: [Tally]) -> Sheet {
  require pixels.size == rect.pixel_count()
  require rect.is_in_one_tile()
  claim every x: Coordinate, y: Coordinate {
    if tile_at(x, y) == rect.tile() {
      result.at(x, y) == if rect.has(x, y) { pixels[rect.index_of(x, y)] } else { no_samples }
    }
  }

  (left, top) = (rect.x % tile_side, rect.y % tile_side)
  tallies = List.filled_by(sheet_size, slot => {
    (across, down) = (slot % tile_side - left, slot / tile_side - top)
    is_inside = 0 <= across < rect.width and 0 <= down < rect.height
    if is_inside { pixels[down * rect.width + across] } else { no_samples }
  })

  Sheet { tallies }
}

pub fn Sheet.plus(self, other: Sheet) -> Sheet {
  claim every slot: Slot, column: Column {
    result.number(slot, column) == @number(slot, column) + other.number(slot, column)
  }

  claim result.samples() == @samples() + other.samples()

  Sheet { tallies: List.filled_by(sheet_size, slot => @tallies[slot].plus(other.tallies[slot])) }
}

pub fn Sheet.minus(self, other: Sheet) -> Sheet {
  claim every slot: Slot, column: Column {
    result.number(slot, column) == @number(slot, column) - other.number(slot, column)
  }

  claim result.samples() == @samples() - other.samples()

  Sheet { tallies: List.filled_by(sheet_size, slot => @tallies[slot].minus(other.tallies[slot])) }
}

// Merges the sheets one after another, as the server does with results.
pub fn Sheet.total(sheets: [Sheet]) -> Sheet {
  claim every slot: Slot, column: Column {
    result.number(slot, column) == sheets.sum(sheet => sheet.number(slot, column))
  }

  var total = Sheet.empty()
  for sheet in sheets { total = total.plus(sheet) }

  total
}

pub fn Sheet.sample_count(self) -> Int {
  claim result == @samples()

  @tallies.sum(tally => tally.count)
}

pub spec fn Sheet.samples(self) -> Int {
  opaque
  range_list(0, sheet_size).sum(slot => @tallies[slot].count)
}

pub spec fn Sheet.is_blank(self) -> Bool {
  every slot: Slot { @tallies[slot].count == 0 }
}

pub spec fn Sheet.number(self, slot: Slot, column: Column) -> Int { @tallies[slot].number(column) }

pub proof fn order_makes_no_difference(a: [Sheet], b: [Sheet], slot: Slot, column: Column) {
  require is_permutation(a, b)
  claim Sheet.total(a).number(slot, column) == Sheet.total(b).number(slot, column)
}

// Taking one worker's share from the totals leaves what the others' results alone would have given.
pub proof fn removal_leaves_no_trace(
  all: [Sheet],
  theirs: [Sheet],
  others: [Sheet],
  slot: Slot,
  column: Column,
) {
  require is_permutation(all, theirs + others)
  claim Sheet.total(all).minus(Sheet.total(theirs)).number(slot, column)
    == Sheet.total(others).number(slot, column)
}
