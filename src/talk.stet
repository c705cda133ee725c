// Signs a connection in, and says why it ends.
import error
import json
import net
import server/auth_throttle
import server/config
import server/listener
import ./courier_talk
import ./orders { Name }
import ./protocol { SignIn }
import ./refusal { Refusal }
import ./restaurant_talk
import ./session_numbers
import ./waves { Setup }

pub const options: listener.Options = listener.Options {
  shutdown_timeout: 4s,
  request_read_timeout: 30s,
  files_per_connection: 0,

  // The listener only gives half of the memory limit to connections, so this takes one for each
  // 128 KB, which is the figure in docs/OPERATING.md.
  memory_per_connection: 64 << 10,
}

// Who may sign in.
pub data Members { restaurants: config.Tokens, couriers: config.Tokens }

pub fn handle_connection(edit connection: listener.Connection, setup: Setup, members: Members) {
  sign_in_and_serve(edit connection, setup, members) catch e {
    last_message = match e {
      listener.EndReason(reason) => fail reason
      Refusal(reason) => protocol.refused(reason)
      json.Error(problem) => protocol.problem(:bad_request, "{problem}")
      error.Error(failure) => {
        Log.line("can't save a change: {failure}")
        protocol.problem(:down)
      }
    }

    connection.send(last_message.line())
  }
}

fn sign_in_and_serve(edit connection: listener.Connection, setup: Setup, members: Members) {
  session = session_numbers.session_of(connection.socket)
  connection.mark_idle()
  match json.decode_strict<SignIn>(connection.read_line(protocol.max_line_size)) {
    :restaurant(hello) => {
      name = admit(edit connection, hello.token, members.restaurants)
      restaurant_talk.serve(edit connection, setup, name)
    }
    :courier(hello) => {
      name = admit(edit connection, hello.token, members.couriers)
      courier_talk.serve(edit connection, name, session, hello.showing)
    }
  }
}

// Returns the name of the token's owner.
fn admit(edit connection: listener.Connection, token: Str, tokens: config.Tokens) -> Name {
  match auth_throttle.verify_token_text(connection.socket, token, tokens) {
    :valid(name) => {
      // A member may only listen. TCP keepalive drops a dead one.
      connection.idle_timeout = forever
      name
    }
    :invalid => fail Refusal.bad_token
    :try_later => fail Refusal.try_later
  }
}

pub fn send_goodbye(socket: net.Conn, reason: listener.EndReason) {
  kind: protocol.ProblemKind = match reason {
    :full => :full
    :draining => :shutting_down
    :too_long => :too_long
    :idle | :stopped(_) | :closed | :aborted => return
  }

  _ = Net.write(socket, protocol.problem(kind).line())
}
