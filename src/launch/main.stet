// launch --server HOST:PORT NAME FILE
//
// Uploads the grid in FILE as the survey NAME, with the token in LAUNCH_TOKEN. If the link drops,
// running it again resumes the upload.
import cli
import io
import net
import settings
import server/listener
import ./seabed { Seabed }

const max_line_size = 128 << 10
const patience = 5m

data Options { server: settings.Peer, name: Text, file: cli.File }

Options is cli.Cli { name as "NAME", file as "FILE" }

data Unfinished { reply: Text }

Unfinished is Shown {
  fn text(self) -> LogLine { "the upload didn't finish, since the server said {@reply}" }
}

fn main() {
  options = cli.read<Options>("launch")
  token = settings.secret("LAUNCH_TOKEN") else fail cli.invalid("launch", "LAUNCH_TOKEN isn't set")
  seabed = Seabed.parse(io.read_text(options.file.path()))

  socket = net.connect(options.server.host, options.server.port)
  var connection = listener.wrap_outgoing(socket.id(), patience)
  connection.send("LAUNCH {token.expose()}\n{seabed.header(options.name)}\n")
  loop {
    line = connection.read_line(max_line_size).utf8_lossy()
    if line == "OK" { continue }
    if line == "DONE" { return Console.print("uploaded {options.name}") }
    if line.strip_prefix("REFUSED ") is some(square) {
      Log.line("the server refused the square {square}")
      continue
    }

    pieces = seabed.reply(line) else fail Unfinished { reply: line }
    connection.send("{pieces}\n")
  }
}
