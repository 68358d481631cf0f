// Says whether a render is finished, out of budget or still going.
import json { Json }
import ../rect { Coordinate }
import ../state { Render, State }
import ../terms/valid { is_all_finished, is_valid, lacks_minimum }
import ./choosing

pub type Progress = rendering | finished | out_of_budget

pub Progress is Json

pub fn progress(state: State, id: Str, render: Render) -> Progress {
  claim (result is :finished)
    == (is_all_finished(state, id) and not is_removing_any(state, id) and not state.is_updating(id))
  claim if state.is_updating(id) { result is :rendering }

  // A finished render has its minimum in every pixel of the picture.
  claim every x: Coordinate, y: Coordinate {
    if result is :finished and is_valid(state) { not lacks_minimum(state, id, x, y) }
  } by {
    valid.finished_areas_leave_no_pixel_short(state, id, x, y)
  }

  // What's finished now may not be once it's redrawn, or the rest of a worker's results have gone.
  if state.is_updating(id) or has_removal(state, id) { return :rendering }
  if has_only_finished_tiles(state, id) { return :finished }
  if render.reserved > 0 or choosing.next_job(state, id, render) is not none {
    :rendering
  } else {
    :out_of_budget
  }
}

fn has_removal(state: State, id: Str) -> Bool {
  claim result == is_removing_any(state, id)

  rows = state.contributors.all().under(id).to_list()
  prove every (key, row) in rows { state.contributors.row((id, key.1)) == row }
  rows.any(((_, row)) => row.standing is :removing(_))
}

fn has_only_finished_tiles(state: State, id: Str) -> Bool {
  claim result == is_all_finished(state, id)

  state.plans.count_by(it => it.unfinished, id) == 0
}

spec fn is_removing_any(state: State, id: Str) -> Bool {
  any worker: Text {
    state.contributors.row((id, worker))?.standing is some(:removing(_))
  }
}
