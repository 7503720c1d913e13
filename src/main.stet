// Reads the command line, and starts the server.
import cli
import net
import tasks
import server/listener
import ./talk

// Answers DICT (RFC 2229) lookups in the indexes of a multivolume work.
data Options is cli.Cli {
  listen: net.Address,  // where clients connect, such as 127.0.0.1:2628
}

// The exit code is 2 for a bad option, and 1 for any other failure.
fn main() {
  Options { listen: address } = cli.read<Options>("index-server")
  has_listened = listener.serve(
    address.host,
    address.port,
    talk.options,
    port => Console.line("listening on {address.line_with_port(port)}"),
    connection => talk.handle_connection(edit connection),
    talk.send_goodbye,
  )
  if not has_listened { tasks.quit(1) }
}
