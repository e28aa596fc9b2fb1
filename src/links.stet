// What each client's connections know about each other, for ordering.stet.
import net { ConnId }
import tasks
import ./catalog { Name }

pub type Client = shop | shopper(Name)

// One client's connections. Those that have closed go in the order that this was found. If it's
// found of several at once, the one that began sending first goes first, and a new one goes last.
type Sockets {
  closed: List<ConnId> = [],
  senders: List<ConnId> = [],  // by when they last began to send
  newcomers: List<ConnId> = [],
}

fn Sockets.remove_open(edit self, socket: ConnId) -> Bool {
  was_open = @senders.has(socket) or @newcomers.has(socket)
  @senders.retain(other => other != socket)
  @newcomers.retain(other => other != socket)
  was_open
}

pub shared port Links = Register {
  add,
  mark_sending,
  mark_closed,
  remove,
  open,
  ahead_of,
  begin_request,
  end_request,
  request_of,
}

default Links = Register {}

pub type Register {
  sockets: Map<Client, Sockets> = Map(),
  requests: Map<ConnId, Int> = Map(),  // a number for each one that's being carried out
  request_count: Int = 0,
}

// This is woken when a request or a connection ends, or a connection is found to be closed.
pub const changed = tasks.Notify.new()

fn Register.add(edit self, client: Client, socket: ConnId) {
  @sockets.get_or_insert(client, Sockets {}).newcomers.push(socket)
}

fn Register.mark_sending(edit self, client: Client, socket: ConnId) {
  edit own = @sockets.get(client) else return
  if own.remove_open(socket) { own.senders.push(socket) }
}

fn Register.mark_closed(edit self, client: Client, socket: ConnId) {
  edit own = @sockets.get(client) else return
  if own.remove_open(socket) { own.closed.push(socket) }
  changed.wake_all()
}

fn Register.remove(edit self, client: Client, socket: ConnId) {
  edit own = @sockets.get(client) else return
  if not own.remove_open(socket) { own.closed.retain(other => other != socket) }
  if own == Sockets {} { @sockets.swap_remove(client) }
  changed.wake_all()
}

fn Register.open(self, client: Client) -> List<ConnId> {
  own = @sockets.get(client) else return []
  own.senders + own.newcomers
}

// Returns the closed connections that go before this one.
fn Register.ahead_of(self, client: Client, socket: ConnId) -> List<ConnId> {
  closed = @sockets.get(client)?.closed else return []
  closed[..(closed.find(socket) else closed.size)]
}

fn Register.begin_request(edit self, socket: ConnId) {
  @request_count += 1
  @requests[socket] = @request_count
}

fn Register.end_request(edit self, socket: ConnId) {
  @requests.swap_remove(socket)
  changed.wake_all()
}

fn Register.request_of(self, socket: ConnId) -> Int? { @requests.get(socket) }
