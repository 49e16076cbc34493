// Saves each change, however long it takes. After two minutes of one change, the store lets other
// writers go first, its own upkeep among them, and then drops that change. So it's run once more,
// with all of those held back.
import error
import semaphore
import tasks
import server/rules
import ./rejection { Rejection }
import ./state { database, State }

// Its one permit is held by a change that runs alone. Other writers just pass through, so that
// their saves can share a sync.
pub shared port Gate = semaphore.Semaphore

const gate_has_shut = tasks.Notify.new()

type Change<T: Any> = pure fn(edit State) -> T fails Rejection uses nothing

// Runs `apply` on a draft of the State, and waits until its edits are on disk. If it fails, they're
// discarded.
pub fn change<T: Copy + Owned>(apply: Change<T>) -> T {
  // If memory runs out, this ends just the change, and not the caller's connection.
  tasks.isolated(() => save(apply)) catch failure {
    if failure is Rejection(reason) { fail reason }
    if failure is tasks.StopReport { reason: :panic, .. } { panic("a change has panicked") }
    Log.line("can't save a change: {failure}")
    fail Rejection.down
  }
}

fn save<T: Copy + Owned>(apply: Change<T>) -> T {
  pass_gate()
  try_once(apply) catch error.Error { cause: :slow, .. } {
    semaphore.with_permit(Gate, () => {
      gate_has_shut.wake_all()
      try_once(apply)
    })
  }
}

fn try_once<T: Copy + Owned>(apply: Change<T>) -> T {
  database.change(rules.no_caller(), (draft, _) => apply(edit draft))
}

fn pass_gate() {
  semaphore.with_permit(Gate, () => {})
}

// Runs the store's upkeep whenever the gate is open, until it's canceled.
pub fn maintain() {
  while not tasks.is_canceled() {
    pass_gate() catch _ { return }
    _ = gate_has_shut.watch(shutting => database.upkeep().run(() => shutting.wait()))
  }
}
