// Handles one connection. A write gets its reply only once it's on disk, and a read sees only
// what's on disk.
import error
import net
import server/auth_throttle
import server/config
import server/listener
import server/rules
import server/saved_state
import ./chart { Chart }
import ./commands
import ./protocol
import ./queries
import ./refusal { Refusal }
import ./replies
import ./state { database }
import ./terms { Name }

const max_line_size = 4_096

pub const options: listener.Options = listener.Options {
  request_read_timeout: 10m,
  shutdown_timeout: 4s,
  memory_per_connection: 256 << 10,
}

// People type at this server, and take a while to read a proposal.
const signed_in_idle_timeout = 30m

pub fn handle_connection(
  edit connection: listener.Connection,
  chart: Chart,
  tokens: config.Tokens,
) {
  // Every request runs in the name of the person whose token was accepted on this connection.
  claim before respond(_, name, _, _) {
    chart.has(name)
      and last auth_throttle.verify_token_text returned :valid(owner)
      and owner == name
  }

  user = sign_in(edit connection, chart, tokens) else return
  connection.idle_timeout = signed_in_idle_timeout
  connection.send("OK {user}\n")
  loop {
    connection.mark_idle()  // A shutdown doesn't wait for a connection that is between requests.
    line = connection.read_line(max_line_size)
    if line == "QUIT" { return connection.send("OK\n") }
    body = if protocol.has_body(line) { read_body(edit connection) } else { [] }
    reply = respond(chart, user, line, body) catch e {
      match e {
        // What follows may be the text of a mistyped SUBMIT, which mustn't run as commands.
        Refusal(:unknown) => return connection.send("{Refusal.unknown.reply()}\n")
        Refusal(reason) => reason.reply()
        error.Error(failure) => {
          Log.line("can't save a change: {failure}")
          if failure.had_no_effect() {
            "ERR down nothing was saved, so try again later"
          } else {
            "ERR unsure it may have been saved, so look before you try again"
          }
        }
      }
    }

    connection.send("{reply}\n")
  }
}

// Returns none once it has told the client why not.
fn sign_in(edit connection: listener.Connection, chart: Chart, tokens: config.Tokens) -> Name? {
  connection.mark_idle()
  line = connection.read_line(max_line_size)
  if protocol.parse_login(line) is some(token) {
    match auth_throttle.verify_token_text(connection.socket, token, tokens) {
      :valid(name) => if Name.of(name) is some(user) and chart.has(user) { return user }
      :invalid => {}
      :try_later => {
        connection.send("ERR busy too many wrong tokens, so try again later\n")
        return none
      }
    }
  }

  connection.send("{Refusal.unauthorized.reply()}\n")
  none
}

// Reads up to a line that's just a dot. As in mail, a line's leading dot is dropped.
fn read_body(edit connection: listener.Connection) -> List<u8> {
  var body = List<u8>()
  loop {
    line = connection.read_line(terms.max_text_size)
    if line == "." { return body }
    body.extend(line.strip_prefix(".") else line)
    body.push('\n')
    if body.size > terms.max_text_size { fail listener.EndReason.too_long }
  }
}

fn respond(chart: Chart, user: Name, line: [u8], body: [u8]) -> Text {
  claim before queries.run(_, _, name, _) { name == user }
  claim before commands.run(_, _, name, _, _) { name == user }

  // A request that only reads saves nothing, not even an opening.
  claim if queries.run called { saved_state.Database.change never called }

  match protocol.parse(line, body) {
    :query(query) => replies.listing(queries.run(database.state(), chart, user, query))
    :command(command) => database.change(rules.no_caller(), (state, tx) => {
      commands.run(edit state, chart, user, command, tx.now)
    })
  }
}

pub fn send_goodbye(socket: net.Conn, reason: listener.EndReason) {
  match reason {
    :full => _ = Net.write(socket, "ERR busy too many clients, so try again later\n")
    :too_long => _ = Net.write(socket, "{Refusal.too_long.reply()}\n")
    :draining | :idle | :stopped(_) | :closed | :aborted => {}
  }
}
