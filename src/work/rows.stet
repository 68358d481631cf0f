// Reads and edits rows that are known to exist.
import ../render { Order }
import ../schedule { Plan }
import ../state { Contributor, Render, State }

pub fn order_of(state: State, id: Str) -> Order {
  state.renders.get(id)?.order else panic("a tile has a render")
}

pub fn edit_render(edit state: State, id: Str, change: fn(edit Render)) {
  if not state.renders.update(id, change) { panic("a render is never removed") }
}

pub fn edit_plan(edit state: State, id: Str, tile: Int, change: fn(edit Plan)) {
  if not state.plans.update((id, tile), change) { panic("every tile has a plan") }
}

pub fn edit_contributor(edit state: State, id: Str, worker: Str, change: fn(edit Contributor)) {
  if not state.contributors.update((id, worker), change) {
    panic("a worker is a contributor from its first claim")
  }
}
