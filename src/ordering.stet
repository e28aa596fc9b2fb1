// Keeps a client's requests in order across its connections. Open ones work side by side, but what
// a closed one has left goes ahead of anything that's read later on another.
//
// A client that has only finished sending looks the same as one that has closed, so its requests
// have to be waited for, and can't just be dropped.
import net { ConnId }
import tasks
import server/listener
import ./arrivals
import ./links { changed, Client, Links }

// A signed-in connection that may still have requests to carry out.
pub unique type Link {
  client: Client,
  socket: ConnId,
  cleared_lines: Size = 0,  // how many more were read in time to share the last wait
  was_drained: Bool,        // whether all of its input had been read, at the last look
} cleanup Links.remove(client, socket)

// A request that's being carried out.
pub unique type Request { socket: ConnId } cleanup Links.end_request(socket)

pub fn Link.new(client: Client, connection: listener.Connection) -> Link {
  link = Link { client, socket: connection.socket, was_drained: connection.buffered_size() == 0 }
  Links.add(client, link.socket)
  link
}

// Waits until no older request can undo the one that has just been read.
pub fn Link.begin_request(edit self, edit connection: listener.Connection) -> Request {
  connection.flush()  // If the client has closed, the last reply brings a reset.
  request = Request { socket: @socket }
  Links.begin_request(@socket)
  if @cleared_lines > 0 {
    @cleared_lines -= 1
  } else {
    @cleared_lines = connection.buffered().count(byte => byte == '\n')
    if @was_drained { Links.mark_sending(@client, @socket) }
    arrivals.wait_for_first_lines()  // A connection can close before the broker knows whose it is.
    @wait_for_closed()
  }

  input = Net.peek(@socket)
  if input is :broken { fail listener.EndReason.aborted }
  @was_drained = input is :quiet
  request
}

fn Link.wait_for_closed(self) {
  for socket in Links.open(@client) {
    if @finds_closed(socket) { Links.mark_closed(@client, socket) }
  }

  for older in Links.ahead_of(@client, @socket) {
    has_ended = changed.wait_until(forever, () => not Links.ahead_of(@client, @socket).has(older))
    if not has_ended { fail listener.EndReason.aborted }
  }
}

fn Link.finds_closed(self, socket: ConnId) -> Bool {
  match Net.peek(socket) {
    :quiet => false
    :broken => true
    :has_input =>
      tasks.cancel_when(() => Net.wait_for_close(socket), () => @let_work(socket)) is :closed
  }
}

// A close can be stuck behind more lines than a socket holds. The next reply then brings a reset,
// so only the request before that has to be waited for. Two connections that have input don't wait
// for each other, or neither would go.
fn Link.let_work(self, socket: ConnId) {
  if Links.request_of(socket) is some(number) {
    _ = changed.wait_until(forever, () => {
      Links.request_of(socket) != number or not is_quiet(@socket)
    })
  }

  arrivals.poll()
}

fn is_quiet(socket: ConnId) -> Bool { Net.peek(socket) is :quiet }
