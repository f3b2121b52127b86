// desk --listen HOST:PORT --chart FILE [--tokens FILE] [--data DIR]
//
// Routes written proposals through consultation and approval. Without --tokens, the variable TOKENS
// has each person's sign-in token, as in "sato:TOKEN,ito:TOKEN". README.md describes the protocol.
import cli
import net
import settings
import system
import tasks
import server/config
import server/listener
import server/saved_state
import ./chart { Chart, ChartFile }
import ./circular { Circular }
import ./commands
import ./privacy
import ./state { database }
import ./talk

// These keep new code from going round the claims on a connection and on a request.
claim never uses saved_state.Database.change except [talk.respond]
claim never uses saved_state.Database.state except [talk.respond]
claim never uses talk.respond except [talk.handle_connection]
claim never uses Circular.new except [commands.run]
claim never uses Circular.withdraw except [commands.run]
claim never uses Circular.open except [commands.run]
claim never uses Circular.seal except [commands.run]
claim never uses Circular.follow_up except [commands.run]

data Options is cli.Cli {
  listen: net.Address,  // where clients connect
  chart: cli.File,      // the organization chart, in JSON
  tokens: cli.File?,    // a line of "NAME 0 TOKEN" for each person, in place of TOKENS
  data: cli.File?,      // the folder that holds the circulars (data by default)
}

fn read_chart(file: Path) -> Chart {
  Chart(settings.json_file<ChartFile>(file)) catch chart.BadChart(problem) {
    fail settings.invalid("--chart", "{problem.why}")
  }
}

fn read_tokens(file: Path?) -> config.Tokens {
  config.tokens_from_file(file else return config.tokens_from_env("TOKENS"))
}

fn run_listener(address: net.Address, company: Chart, tokens: config.Tokens) {
  has_listened = listener.serve(
    address.host,
    address.port,
    talk.options,
    port => Console.line("listening on {address.line_with_port(port)}"),
    connection => talk.handle_connection(edit connection, company, tokens),
    talk.send_goodbye,
  )
  if not has_listened { tasks.quit(1) }
}

// The exit code is 2 for a bad setting, 3 if the data is in use, 4 if it's damaged, and 1 for any
// other failure.
fn main() {
  system.private_file_modes()  // so that this machine's other users can't read what it saves
  options = cli.read<Options>("desk")
  company = read_chart(options.chart.path())
  tokens = read_tokens(options.tokens?.path())
  data: Path = options.data?.path() else "data"
  with saved_state.Store = database.open_in(data) {
    database.upkeep().run(() => run_listener(options.listen, company, tokens))
  }
}
