// The locks that keep a second recorder out of the folder, and let `collect` stand in for one.
part of store

// A recorder that's starting holds the gate only until it can be asked by its socket.
const gate_patience = 5s

// Keeps other recorders out, and makes the folders. The kernel releases the lock however this
// process ends, so it's never stale. Returns it with the gate, to be dropped after the start.
pub fn Store.lock(self) -> (io.Lock, io.Lock?) {
  if not io.exists(@top) { io.make_folders(@top) }
  gate = @wait_at_gate(forever)
  lock = io.lock("{@top}/", 0s) catch e {
    if e.reason is :busy { @refuse_collection() }
    fail e
  }

  // `collect` makes a collection only under the same lock.
  @refuse_collection()
  io.make_folders(@ring_folder())
  io.make_folders(@shelf.path)
  (lock, gate)
}

// The recorder's lock is taken only while this one is held. `collect` keeps both for as long as it
// stands in for a recorder, so one that starts meanwhile waits here, and isn't turned away.
fn Store.wait_at_gate(self, wait: Duration) -> io.Lock? {
  if not io.exists(@ring_folder()) { return none }
  io.lock("{@ring_folder()}/", wait)
}

// Returns none if a recorder is running. Otherwise none starts until `work` is done.
pub fn Store.while_stopped<T: Plain>(self, work: fn() -> T fails io.Error) -> T? {
  _gate = @wait_at_gate(gate_patience)
  _lock = io.lock("{@top}/", 0s) catch io.Error { reason: :busy, .. } { return none }
  work()
}

fn Store.refuse_collection(self) {
  if Collection.at(@top).exists() {
    fail error.other("{@top.display()} has collected incidents, so it can't be recorded in")
  }
}
