// slowdown --reports HOST:PORT --author-port PORT [--data DIR]
//
// Collects anonymous scroll reports, and shows a blog's author where her readers slow down.
import cli
import net
import system
import tasks
import server/listener
import server/saved_state
import ./intake
import ./state { database }
import ./talk

data Options is cli.Cli {
  reports: net.Address,   // where the web server sends reports, over UDP
  author_port: net.Port,  // the TCP port for the author's commands, on this machine only
  data: cli.File?,        // the folder to save in (data by default)
}

fn serve(options: Options) {
  socket = net.listen_udp(options.reports.host, options.reports.port)
  has_listened = listener.serve(
    "127.0.0.1",
    options.author_port,
    talk.options,
    port => Console.line("ready for reports, and for the author on port {port}"),
    connection => talk.handle_connection(edit connection),
    talk.send_goodbye,
    background: () => collect_reports(socket),
  )
  if not has_listened { tasks.quit(1) }
}

fn collect_reports(socket: net.Socket) {
  intake.collect(socket)
  if not tasks.is_canceled() {
    Log.line("the socket for reports has failed")
    tasks.quit(1)
  }
}

// The exit code is 2 for a bad option, 3 if the data is in use, 4 if it's damaged, and 1 for any
// other failure.
fn main() {
  system.private_file_modes()  // so that this machine's other users can't read what it saves
  options = cli.read<Options>("slowdown")
  data: Path = options.data?.path() else "data"
  with saved_state.Store = database.open_in(data, saved_state.Options {}) {
    database.upkeep().run(() => serve(options))
  }
}
