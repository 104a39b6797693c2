// Handles one connection. A change gets its reply only once it's on disk.
import error
import net
import tasks
import server/listener
import server/rules
import server/slots
import ./bins { BinId }
import ./blend { Order, TooWet }
import ./commands
import ./grain { Ticket }
import ./plant { Job, Machine, database }
import ./protocol
import ./refusal { Refusal }
import ./reports
import ./turns

const max_line_size = 1_024

pub const options: listener.Options = listener.Options {
  files_per_connection: 0,
  shutdown_timeout: 4s,
  // The hardest blend, with every bin full of thin layers, can outlast the usual ten seconds.
  limits: tasks.Limits { cpu: :per_slice(2m) },
}

pub fn handle_connection(edit connection: listener.Connection) {
  var has_peer_closed = false  // The listener says so only once.
  loop {
    connection.mark_idle()  // A shutdown doesn't wait for a connection that is between requests.
    line = connection.read_line(max_line_size)
    reply = respond(edit connection, edit has_peer_closed, line) catch e {
      match e {
        // The caller may be speaking another protocol, so its later lines mustn't run as commands.
        Refusal(:unknown) => return connection.send("{refuse(:unknown)}\n")
        Refusal(reason) => refuse(reason)
        TooWet(refusal) => "ERR too_wet the driest blend would be {refusal.driest}"
        listener.EndReason(reason) => fail reason
        error.Error(failure) => {
          Log.line("can't finish a request: {failure}")
          return connection.send("ERR down the request may or may not have been carried out\n")
        }
      }
    }

    connection.send("{reply}\n")
  }
}

pub fn send_goodbye(socket: net.Conn, reason: listener.EndReason) {
  match reason {
    :full => _ = Net.write(socket, "ERR overloaded try again later\n")
    :too_long => _ = Net.write(socket, "ERR too_long the line is too long\n")
    :draining | :idle | :stopped(_) | :closed | :aborted => {}
  }
}

fn refuse(reason: Refusal) -> Text { "ERR {reason.name} {reason.explanation}" }

fn respond(edit connection: listener.Connection, edit has_peer_closed: Bool, line: [u8]) -> Text {
  match protocol.parse(line) {
    :query(query) => reports.answer(database.state(), query)
    :command(command) =>
      database.change(rules.no_caller(), (plant, _) => commands.run(edit plant, command))
    :quote(order, chosen) => answer_order(edit connection, () => quote(order, chosen))
    :ship(shipment, order, chosen) =>
      answer_order(edit connection, () => ship(shipment, order, chosen))
    :wait(machine) => {
      wait_for_job(edit connection, edit has_peer_closed, machine)
      "OK"
    }
  }
}

// An order is a task of its own, so that running out of memory doesn't end its connection.
fn answer_order(
  edit connection: listener.Connection,
  answer: concurrent fn() -> Text fails Refusal | TooWet | listener.EndReason | error.Error,
) -> Text {
  connection.flush()
  tasks.isolated(answer) catch tasks.StopReport(stop) {
    if stop.reason is :memory and not stop.had_side_effect { fail Refusal.no_memory }
    fail listener.EndReason.stopped(stop.reason)
  }
}

fn quote(order: Order, chosen: [BinId]) -> Text {
  reports.describe_blend(turns.blend_to_quote(order, chosen))
}

fn ship(shipment: Ticket, order: Order, chosen: [BinId]) -> Text {
  draws = turns.blend_to_ship(shipment, order, chosen)
  reply = reports.describe_blend(draws)  // There may be no memory for this once they're saved.
  database.change(rules.no_caller(), (plant, _) => plant.start_shipment(shipment, order, draws))
  reply
}

// A caller that has closed its sending side, as a piped script does, still gets its reply. But one
// that has hung up looks just the same, so together they may hold only a quarter of the
// connections.
fn wait_for_job(
  edit connection: listener.Connection,
  edit has_peer_closed: Bool,
  machine: Machine,
) {
  // This comes before the flush, which may wait for a slow reader while another job begins.
  job = database.state().job_of(machine) else return
  connection.flush()
  while not has_peer_closed and database.state().is_doing(job) {
    has_peer_closed = wait_for_news(edit connection, job) is :peer_closed
  }

  if not database.state().is_doing(job) { return }
  limit = slots.Limit { name: "closed waits", max_per_key: options.effective_max_connections() / 4 }
  slots.try_run(limit, "", () => {
    while database.state().is_doing(job) { _ = wait_for_news(edit connection, job) }
  }) else fail listener.EndReason.full
}

fn wait_for_news(edit connection: listener.Connection, job: Job) -> listener.WaitResult {
  if listener.is_draining() { fail listener.EndReason.draining }
  news = database.watch(plant => not plant.is_doing(job))
  connection.wait_for(news.key, 500ms, () => news.is_due())
}
