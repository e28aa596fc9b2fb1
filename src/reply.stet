// Sends the reply to a request, whether it worked or failed.
import error
import server/listener
import ./ordering { Link }
import ./rejection { Rejection }

// Returns false if the connection has to end.
pub fn send(
  edit connection: listener.Connection,
  respond: fn() -> Text fails Rejection | error.Error,
) -> Bool {
  text = respond() catch e {
    match e {
      Rejection(reason) => {
        connection.send("ERR {reason.name}\n")

        // The client may be speaking another protocol, so its later lines mustn't run as commands.
        return reason is not :unknown
      }
      error.Error(failure) => {
        // The change may have been saved, so the client's later lines mustn't build on it.
        Log.line("can't save a change: {failure}")
        connection.send("ERR down\n")
        return false
      }
    }
  }

  connection.send("{text}\n")
  true
}

// The same, for a request that has to keep its order among its client's others.
pub fn send_in_order(
  edit connection: listener.Connection,
  edit link: Link,
  respond: fn() -> Text fails Rejection | error.Error,
) -> Bool {
  var request = some(link.begin_request(edit connection))
  send(edit connection, () => {
    _ending = request.take()  // Nobody else should wait while the reply is being sent.
    respond()
  })
}
