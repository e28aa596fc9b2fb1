// Keeps the store's sessions in step with the real connections. The store can't record that one has
// ended while its disk is failing, and its shopper mustn't lose a watch for seeming to be there.
import tasks
import server/listener
import ./arrivals
import ./catalog { Name }
import ./changes
import ./memory
import ./requests { Outcome, Reply }
import ./review_list
import ./sessions
import ./state { database, SessionId }

// The sessions whose connections are really open.
pub shared port Live = LiveIds { add, remove, has }
default Live = LiveIds {}

pub type LiveIds { ids: Set<SessionId> = Set() }

fn LiveIds.add(edit self, id: SessionId) { @ids.add(id) }

fn LiveIds.remove(edit self, id: SessionId) { @ids.swap_remove(id) }

fn LiveIds.has(self, id: SessionId) -> Bool { @ids.has(id) }

// However the connection ends, its Session is dropped, and that runs the cleanup.
pub unique type Session { pub readonly shopper: Name, pub readonly id: SessionId }
  cleanup leave(shopper, id)

pub fn Session.new(shopper: Name) -> Session {
  Session { shopper, id: Random.bytes(8).be64(0) else panic("there are 8 bytes") }
}

// Opens the session when its turn comes, and sends the reply.
pub fn sign_in(edit connection: listener.Connection, session: Session) -> Outcome {
  arrivals.answer_sign_in(() => {
    reply = Reply.of(() => {
      join(session)
      "OK"
    })

    reply.send(edit connection)
  })
}

fn join(session: Session) {
  Live.add(session.id)
  close_stale_sessions(session.shopper)
  list_length: review_list.Length = if memory.has_room_for(:listing) { :unlimited } else { :short }
  changes.save_even_if_full((state, tx) => {
    sessions.open(edit state, session.shopper, session.id, tx.now, list_length)
  })
}

// Records the end of each of the shopper's connections that the store still takes to be open.
pub fn close_stale_sessions(shopper: Name) {
  ids = database.state().sessions.get(shopper) else return
  for id in ids {
    if not Live.has(id) { record_end(shopper, id) }
  }
}

// A session that was left behind would use up places in waves and its shopper's quota, so this
// keeps trying.
fn leave(shopper: Name, id: SessionId) {
  Live.remove(id)
  while not try_to_leave(shopper, id) and sessions.is_open(database.state(), shopper, id) {
    if tasks.sleep(1s) is not :woke { return }
  }
}

fn try_to_leave(shopper: Name, id: SessionId) -> Bool {
  record_end(shopper, id) catch _ {
    return false  // The store has logged its trouble.
  }

  true
}

fn record_end(shopper: Name, id: SessionId) {
  changes.save_even_if_full((state, _) => sessions.close(edit state, shopper, id))
}
