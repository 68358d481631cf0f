// The stored data, and the rules that every change to it has to follow.
import server/saved_state { Tx }
import server/store
import ./render { Order }

pub data Render { order: Order }

pub type State { pub renders: store.Table<Text, Render> = store.Table() }
pub State is store.Tables

pub const database = saved_state.Database<State>.new()

pub const owner_role = 1

pub State is saved_state.Stored {
  fn rules(before: State, after: State, edit tx: Tx) {
    State { renders } = after  // A new table won't compile until it's listed here.

    orders_are_fixed = renders.all_changes(before.renders, (_, was, now) => match was {
      none => tx.role == owner_role
      some(earlier) => now?.order == earlier.order
    })

    tx.guard_rule("only the owner posts a render, and its order never changes", orders_are_fixed)
  }
}
