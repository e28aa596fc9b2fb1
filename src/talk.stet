// Signs a connection in, and hands it to the code for that kind of client.
import keys
import net
import settings
import sockets
import server/auth_throttle
import server/config
import server/listener
import ./arrivals { Arrivals }
import ./memory
import ./protocol
import ./rejection { Rejection }
import ./requests { Client, RequestStream }
import ./shop
import ./shopper
import ./waves { Pause }

pub const options: listener.Options = listener.Options {
  request_read_timeout: 30s,
  shutdown_timeout: 4s,
  files_per_connection: 0,

  // Otherwise sign-ins would wait out of order, and where arrivals.stet can't see them.
  queues_new_callers: false,
}

// How long a client may leave data or keepalive probes unacknowledged. The probes begin after 100 s
// of silence. Data that's sent just before they give up starts the time again, so a break can last
// twice this long.
const max_unreachable = 2m

// The shop vouches for a shopper by signing their name with `shopper_key`.
pub type Credentials { shop_tokens: config.Tokens, shopper_key: keys.Key }

pub fn Credentials.from_env() -> Credentials {
  shopper_key = Keys.get("SHOPPER_KEY") else fail settings.invalid("SHOPPER_KEY", "is required")
  if not keys.has_min_size(shopper_key, 16) {
    fail settings.invalid("SHOPPER_KEY", "needs at least 16 bytes")
  }

  Credentials { shop_tokens: config.tokens_from_env("SHOP_TOKENS"), shopper_key }
}

pub fn handle_connection(
  edit connection: listener.Connection,
  credentials: Credentials,
  pause: Pause,
) {
  // The shop is served only once its token is accepted, and a shopper only under the name that
  // signed in.
  claim before shop.serve(_, _, _) { auth_throttle.verify_token_text returned :valid(_) }
  claim before shopper.serve(_, _, name, _) {
    any identify(_, _, _) returned client { client == :shopper(name) }
  }

  _slot = memory.Slot.new()
  Arrivals.add_step()
  connection.mark_idle()
  line = connection.read_line(protocol.max_line_size)
  Arrivals.add_step()
  client = identify(connection.socket, line, credentials) catch reason {
    return connection.send("ERR {reason.name}\n")
  }

  // A client may be silent for weeks, so long as it can be reached. Only a socket that isn't TCP,
  // or has already closed, refuses the option.
  connection.idle_timeout = forever
  _ = Sockets.set_option(connection.socket, :user_timeout, :time(max_unreachable))
  stream = RequestStream.new(client, connection)
  match client {
    :shop => shop.serve(edit connection, stream, pause)
    :shopper(name) => shopper.serve(edit connection, stream, name, pause)
  }
}

fn identify(socket: net.Conn, line: [u8], credentials: Credentials) -> Client fails Rejection {
  match protocol.parse_sign_in(line) {
    :shop(token) => match auth_throttle.verify_token_text(socket, token, credentials.shop_tokens) {
      :valid(_) => :shop
      :invalid | :try_later => fail Rejection.denied
    }
    :shopper(name, signature) => {
      verified = keys.verify(credentials.shopper_key, name, signature) catch e {
        Log.line("can't check a signature: {e}")
        fail Rejection.down
      }

      if verified is none { fail Rejection.denied }
      :shopper(name)
    }
  }
}

// The listener calls this whenever a connection ends, unless handle_connection returned normally.
pub fn send_goodbye(socket: net.Conn, reason: listener.EndReason) {
  match reason {
    :full => _ = Net.write(socket, "ERR full\n")
    :too_long => _ = Net.write(socket, "ERR long\n")
    :draining | :idle | :stopped(_) | :closed | :aborted => {}
  }
}
