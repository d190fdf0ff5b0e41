// Takes reports from the UDP socket and saves what they show. It never replies, so a forged sender
// can't use it to flood someone else, and it never looks at who sent a report.
import net
import tasks
import server/config
import server/rules
import ./state { database }

const max_datagram_size = 65_536  // This is more than UDP can carry, so none is dropped unseen.

// Reports that are waiting together are saved together, with one write to the disk.
const max_batch_size = 64
const max_batches_at_once = 16

// Anyone can send reports, so they mustn't take the memory that the author needs. Publishing can
// take up to 48 MB, and the batches that are already on their way can add 24 MB of visits, and
// 16 MB of headcounts if each report is the first for its revision.
const reserved_bytes = (48 + 24 + 16) << 20

const sweep_interval = 10m
const max_sweep_size = 2_000  // Reports wait while a sweep's change is made.

type Batch = List<List<u8>>

// Runs until it's canceled or the socket fails.
pub fn collect(socket: net.Socket) {
  tasks.cancel_when(() => receive_reports(socket), sweep_regularly)
}

fn receive_reports(socket: net.Socket) {
  tasks.workers<Batch>(
    max_tasks: max_batches_at_once,
    limits: tasks.request_limits,
    () => next_batch(socket),
    batch => save(batch),
  )
}

fn next_batch(socket: net.Socket) -> tasks.Next<Batch> {
  var first = List<u8>()
  match Udp.receive(socket, edit first, max_datagram_size) {
    :ok(_, _) => {}
    :refused | :timed_out => return :not_yet
    :closed | :canceled | :malformed => return :done
  }

  var batch: Batch = [first]
  while batch.size < max_batch_size {
    var next = List<u8>()
    if Udp.receive_now(socket, edit next, max_datagram_size) is not :ok(_, _) { break }
    batch.push(next)
  }

  :ok(batch)
}

// Nobody sends a datagram again, so a shutdown lets this finish.
fn save(batch: Batch) {
  has_room = config.has_memory_for_growth(reserved_bytes)
  tasks.uncanceled(5s, () => database.change(rules.no_caller(), (state, tx) => {
    if has_room {
      for datagram in batch { _ = state.evidence.receive(state.articles, datagram, tx.now) }
    } else {
      state.evidence.turn_away(batch.size)
    }
  })) catch e {
    Log.line("{batch.size.with_noun("report", "reports")} may not have been saved: {e}")
  }
}

fn sweep_regularly() {
  while tasks.sleep(sweep_interval) is :woke {
    sweep() catch e { Log.line("can't forget old visits: {e}") }
  }
}

fn sweep() {
  loop {
    forgotten = database.change(rules.no_caller(), (state, tx) => {
      tx.allow_when_full()
      state.evidence.forget_visits(tx.now, max_sweep_size)
    })

    if forgotten < max_sweep_size { return }
  }
}
