// Limits how many connections one person has signed in, so that one device can't take every place.
import tasks
import ./access { Caller, Role }
import ./names { Name }

const max_per_person = 16
const last_write_time = 100ms  // how long a write may take once its session has been replaced

pub shared port Sessions = Register { add, remove, has }

// A session is known by the key that's woken when it's replaced.
pub type Register { by_person: Map<(Role, Name), List<tasks.Notify>> = Map() }  // oldest first
  claim every _, keys in @by_person { keys.size <= 16 }

pub fn Register.new() -> Register { Register {} }

fn Register.add(edit self, caller: Caller, key: tasks.Notify) {
  edit keys = @by_person.get_or_insert((caller.role, caller.name), [])
  if keys.size == max_per_person { keys.remove(0).wake_all() }
  keys.push(key)
}

fn Register.remove(edit self, caller: Caller, key: tasks.Notify) {
  edit keys = @by_person.get((caller.role, caller.name)) else return
  keys.retain(other => other != key)
}

fn Register.has(self, caller: Caller, key: tasks.Notify) -> Bool {
  @by_person.get((caller.role, caller.name)) is some(keys) and keys.has(key)
}

// One signed-in connection. It stops counting when it's dropped, however the connection ends.
pub unique type Session { caller: Caller, replaced: tasks.Notify }
  cleanup Sessions.remove(caller, replaced)

// If the caller has all the sessions that they may, this replaces their oldest.
pub fn open(caller: Caller) -> Session {
  session = Session { caller, replaced: tasks.Notify.new() }
  Sessions.add(caller, session.replaced)
  session
}

pub fn Session.is_replaced(self) -> Bool { not Sessions.has(@caller, @replaced) }

// Runs a read or a write, which a client could hold up for as long as it liked. Being replaced
// cancels it. Other waits, such as for the disk, are left to finish, so a request gets its reply.
pub fn Session.wait_on_client<R: Any, E>(self, transfer: fn() -> R fails E) -> R fails E {
  if @is_replaced() { return tasks.limit_waits(last_write_time, transfer) }
  tasks.cancel_on_wake(@replaced, transfer)
}
