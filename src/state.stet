// The stored data, and the rules that every change to it has to follow.
import error
import server/saved_state { Tx }
import server/store
import ./render { Order }

pub data Render { order: Order }

const name_bytes = ascii_set_where(c => c is 'a'..='z' | '0'..='9' | '-' | '_')

// The owner signs in as OWNER_TOKEN, so no name in lower case can be mistaken for them.
pub type WorkerName = Text
  where 1 <= it.size <= 40 and it.bytes.all(c => name_bytes.has(c)),
    "must be 1 to 40 lower-case letters, digits, - or _"

pub data WorkerKey { hash: Text }  // of the worker's token
pub data WorkerIndexes { hash: store.Index<Text> }

pub WorkerIndexes is store.Indexes<Text, WorkerKey> {
  fn add_keys(edit self, _name: Text, key: WorkerKey) { @hash.add_unique(key.hash) }
}

pub type State {
  pub workers: store.Table<Text, WorkerKey, store.InMemory, WorkerIndexes> = store.Table(),
  pub renders: store.Table<Text, Render> = store.Table(),
}

pub State is store.Tables

pub const database = saved_state.Database<State>.new()

pub const worker_role = 0
pub const owner_role = 1

pub State is saved_state.Stored {
  // A token may be revoked while a request that used it is still on its way.
  fn check_caller(self, user: saved_state.AppUser, _now: Moment) {
    hash = user.key_hash else return
    if @workers.get(user.id)?.hash != hash { fail error.new(401, code: "token_revoked") }
  }

  fn rules(before: State, after: State, edit tx: Tx) {
    State { workers, renders } = after  // A new table won't compile until it's listed here.

    owner_invites = workers.all_changes(before.workers, (_, _, _) => tx.role == owner_role)
    tx.guard_rule("only the owner lets workers in or out", owner_invites)

    orders_are_fixed = renders.all_changes(before.renders, (_, was, now) => match was {
      none => tx.role == owner_role
      some(earlier) => now?.order == earlier.order
    })

    tx.guard_rule("only the owner posts a render, and its order never changes", orders_are_fixed)
  }
}
