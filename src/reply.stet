// Sends the reply to a request, whether it worked or failed.
import error
import server/listener
import ./ordering { Link }
import ./rejection { Rejection }

pub type Outcome =
  | done
  | refused  // The client may send another request.
  | fatal    // The connection has to end.

// The line that answers a request or a sign-in, whether it worked or failed.
pub type Reply { line: Text, outcome: Outcome }

pub fn Reply.of(respond: fn() -> Text fails Rejection | error.Error) -> Reply {
  text = respond() catch e {
    return match e {
      // The client may be speaking another protocol, so its later lines mustn't run as commands.
      Rejection(:unknown) => Reply { line: "ERR unknown\n", outcome: :fatal }
      Rejection(reason) => Reply { line: "ERR {reason.name}\n", outcome: :refused }
      error.Error(failure) => {
        // The change may have been saved, so the client's later lines mustn't build on it.
        Log.line("can't save a change: {failure}")
        Reply { line: "ERR down\n", outcome: :fatal }
      }
    }
  }

  Reply { line: "{text}\n", outcome: :done }
}

pub fn Reply.send(self, edit connection: listener.Connection) -> Outcome {
  connection.send(@line)
  @outcome
}

// Answers a request that has to keep its order among its client's others.
pub fn send_in_order(
  edit connection: listener.Connection,
  edit link: Link,
  respond: fn() -> Text fails Rejection | error.Error,
) -> Outcome {
  request = link.begin_request(edit connection)
  reply = Reply.of(respond)
  _ = take request  // Nobody else should wait while the reply is being sent.
  reply.send(edit connection)
}
