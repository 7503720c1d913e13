// Loads the volumes that the command line names, and starts the server.
import cli
import io
import net
import tasks
import server/config
import server/listener
import ./library { Library }
import ./room
import ./talk
import ./volume_file

// Answers DICT (RFC 2229) lookups in the indexes of a multivolume work.
data Options {
  listen: net.Address,    // where clients connect, such as 127.0.0.1:2628
  files: List<cli.File>,  // one file for each volume, in the order to search them
}

Options is cli.Cli { files as "FILE" }

// The exit code is 2 for a bad option, and 1 for any other failure.
fn main() {
  Options { listen: address, files } = cli.read<Options>("index-server")
  books = load(files)
  var options = talk.options
  room.limit_clients(edit options)
  has_listened = listener.serve(
    address.host,
    address.port,
    options,
    port => Console.line("listening on {address.line_with_port(port)}"),
    connection => talk.handle_connection(edit connection, books),
    talk.send_goodbye,
  )
  if not has_listened { tasks.quit(1) }
}

fn load(files: [cli.File]) -> Library {
  // The server starts only if every file is good.
  claim if succeeds {
    result.volumes.size == files.size and volume_file.parse never failed
  }

  // What's parsed is all that was read, and what's served is what was parsed.
  claim before volume_file.parse(contents) { last io.read(_) returned bytes and bytes == contents }
  claim before Library.add(_, added) {
    last volume_file.parse(_) returned parsed and identical(added, parsed)
  }

  var books = Library()
  for file in files {
    loaded = volume_file.parse(io.read(file.path())) catch volume_file.Mistake(mistake) {
      fail config.exit_error(1, "{file}, line {mistake.line_number}: {mistake.problem.message}")
    }

    if not books.add(loaded) {
      fail config.exit_error(1, "{file}: an earlier file has a volume of the same name")
    }
  }

  books
}
