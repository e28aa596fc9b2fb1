// Takes a request from its line to its reply, in order with its client's others. Open connections
// work side by side, but what a closed one has left goes ahead of anything that's read later on
// another.
//
// A client that has only finished sending looks the same as one that has closed, so its requests
// have to be waited for, and can't just be dropped.
import error
import net { ConnId }
import tasks
import server/listener
import ./arrivals
import ./catalog { Name }
import ./rejection { Rejection }

pub type Client = shop | shopper(Name)

// ## One connection's requests

// The requests of one signed-in connection. Once that has closed, its client's other connections
// wait until this is dropped.
pub unique type RequestStream { client: Client, socket: ConnId, input: Input }
  cleanup Connections.remove(client, socket)

// A request that's waiting for older ones, or being carried out.
unique type Request { socket: ConnId } cleanup Connections.end_request(socket)

pub fn RequestStream.new(client: Client, connection: listener.Connection) -> RequestStream {
  input = Input { was_drained: connection.buffered_size() == 0 }
  stream = RequestStream { client, socket: connection.socket, input }
  Connections.add(client, stream.socket)
  stream
}

// Carries out the request that has just been read, once no older one can undo it, and replies.
pub fn RequestStream.answer(
  edit self,
  edit connection: listener.Connection,
  respond: fn() -> Text fails Rejection | error.Error,
) -> Outcome {
  connection.flush()  // If the client has closed, the last reply brings a reset.
  request = Request { socket: @socket }
  Connections.begin_request(@socket)
  @wait_for_older(connection)
  reply = Reply.of(respond)
  _ = take request  // Nobody else should wait while the reply is being sent.
  reply.send(edit connection)
}

fn RequestStream.wait_for_older(edit self, connection: listener.Connection) {
  match @input.next_line(connection.buffered()) {
    :after_silence => {
      Connections.mark_sending(@client, @socket)
      @wait_for_closed()
    }
    :mid_burst => @wait_for_closed()

    // The line was already here when the last wait began. So that wait covered every connection
    // that had closed before the line was sent, and the others work side by side with it.
    :before_last_wait => {}
  }

  unread = Net.peek(@socket)
  if unread is :broken { fail listener.EndReason.aborted }
  @input.was_drained = unread is :quiet
}

fn RequestStream.wait_for_closed(self) {
  arrivals.wait_for_first_lines()  // A connection can close before the broker knows whose it is.
  for socket in Connections.open(@client) {
    if @finds_closed(socket) { Connections.mark_closed(@client, socket) }
  }

  for older in Connections.ahead_of(@client, @socket) {
    has_ended =
      changed.wait_until(forever, () => not Connections.ahead_of(@client, @socket).has(older))
    if not has_ended { fail listener.EndReason.aborted }
  }
}

fn RequestStream.finds_closed(self, socket: ConnId) -> Bool {
  match Net.peek(socket) {
    :quiet => false
    :broken => true
    :has_input =>
      tasks.cancel_when(() => Net.wait_for_close(socket), () => @let_work(socket)) is :closed
  }
}

// A close can be stuck behind more lines than a socket holds. The next reply then brings a reset,
// so only the request before that has to be waited for. Two connections that have input don't wait
// for each other, or neither would go.
fn RequestStream.let_work(self, socket: ConnId) {
  if Connections.request_of(socket) is some(number) {
    _ = changed.wait_until(forever, () => {
      Connections.request_of(socket) != number or not is_quiet(@socket)
    })
  }

  arrivals.poll()
}

fn is_quiet(socket: ConnId) -> Bool { Net.peek(socket) is :quiet }

// ## When a line was read

type Timing =
  | after_silence     // The client had stopped sending, and has begun again.
  | mid_burst         // The client hasn't stopped sending.
  | before_last_wait  // It was read along with an earlier line, which has done the waiting.

type Input {
  lines_read_early: Size = 0,  // how many of those from before the last wait are left
  was_drained: Bool,           // whether nothing was left in the socket, at the last request
}

// `buffered` is what has been read beyond this line.
fn Input.next_line(edit self, buffered: [u8]) -> Timing {
  if @lines_read_early > 0 {
    @lines_read_early -= 1
    return :before_last_wait
  }

  @lines_read_early = buffered.count(byte => byte == '\n')
  if @was_drained { :after_silence } else { :mid_burst }
}

// ## Replies

pub type Outcome =
  | done
  | refused  // The client may send another request.
  | fatal    // The connection has to end.

// The line that answers a request or a sign-in, whether it worked or failed.
pub type Reply { line: Text, outcome: Outcome }

pub fn Reply.of(respond: fn() -> Text fails Rejection | error.Error) -> Reply {
  text = respond() catch e {
    return match e {
      // The client may be speaking another protocol, so its later lines mustn't run as commands.
      Rejection(:unknown) => Reply { line: "ERR unknown\n", outcome: :fatal }
      Rejection(reason) => Reply { line: "ERR {reason.name}\n", outcome: :refused }
      error.Error(failure) => {
        // The change may have been saved, so the client's later lines mustn't build on it.
        Log.line("can't save a change: {failure}")
        Reply { line: "ERR down\n", outcome: :fatal }
      }
    }
  }

  Reply { line: "{text}\n", outcome: :done }
}

pub fn Reply.send(self, edit connection: listener.Connection) -> Outcome {
  connection.send(@line)
  @outcome
}

// ## What the connections know about each other

// The one table that all of them share.
pub shared port Connections = ConnectionTable {
  add,
  mark_sending,
  mark_closed,
  remove,
  open,
  ahead_of,
  begin_request,
  end_request,
  request_of,
}

default Connections = ConnectionTable {}

pub type ConnectionTable {
  clients: Map<Client, ClientOrder> = Map(),
  requests: Map<ConnId, Int> = Map(),  // a number for each connection's current Request
  request_count: Int = 0,
}

// The order of one client's connections. Those that have closed go in the order that this was
// found. If it's found of several at once, the one that began sending first goes first, and a new
// one goes last.
type ClientOrder {
  closed: List<ConnId> = [],
  senders: List<ConnId> = [],  // by when they last began to send
  newcomers: List<ConnId> = [],
}

// This is woken when a request or a connection ends, or a connection is found to be closed.
const changed = tasks.Notify.new()

fn ClientOrder.remove_open(edit self, socket: ConnId) -> Bool {
  was_open = @senders.has(socket) or @newcomers.has(socket)
  @senders.retain(other => other != socket)
  @newcomers.retain(other => other != socket)
  was_open
}

fn ConnectionTable.add(edit self, client: Client, socket: ConnId) {
  @clients.get_or_insert(client, ClientOrder {}).newcomers.push(socket)
}

fn ConnectionTable.mark_sending(edit self, client: Client, socket: ConnId) {
  edit own = @clients.get(client) else return
  if own.remove_open(socket) { own.senders.push(socket) }
}

fn ConnectionTable.mark_closed(edit self, client: Client, socket: ConnId) {
  edit own = @clients.get(client) else return
  if own.remove_open(socket) { own.closed.push(socket) }
  changed.wake_all()
}

fn ConnectionTable.remove(edit self, client: Client, socket: ConnId) {
  edit own = @clients.get(client) else return
  if not own.remove_open(socket) { own.closed.retain(other => other != socket) }
  if own == ClientOrder {} { @clients.swap_remove(client) }
  changed.wake_all()
}

fn ConnectionTable.open(self, client: Client) -> List<ConnId> {
  own = @clients.get(client) else return []
  own.senders + own.newcomers
}

// Returns the closed connections that go before this one.
fn ConnectionTable.ahead_of(self, client: Client, socket: ConnId) -> List<ConnId> {
  closed = @clients.get(client)?.closed else return []
  closed[..(closed.find(socket) else closed.size)]
}

fn ConnectionTable.begin_request(edit self, socket: ConnId) {
  @request_count += 1
  @requests[socket] = @request_count
}

fn ConnectionTable.end_request(edit self, socket: ConnId) {
  @requests.swap_remove(socket)
  changed.wake_all()
}

fn ConnectionTable.request_of(self, socket: ConnId) -> Int? { @requests.get(socket) }
