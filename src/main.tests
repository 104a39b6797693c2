// These tests run the real main on a simulated network, disk and clock.
import tasks
import server/scenarios { checkpoint, power_loss, send_sigterm, start, write_bytes }

with scenarios

fn with_server(scenario: fn()) { scenarios.run(main, settings: ["--port", "8090"], scenario) }

// Sends a request on the named connection, which stays open. Returns the reply, which is empty if
// there wasn't one.
fn send(connection: Str, request: Str) -> Text {
  write_bytes(connection, "{request}\n", 50s).bytes().utf8_lossy().trim_end()
}

test "a bin is built once, and survives a power failure" {
  with_server(() => {
    expect send("a", "BUILD 3 500000") == "OK"
    expect send("a", "BUILD 3 9") == "ERR exists that number or ticket is already in use"

    power_loss()
    start([])
    expect send("b", "BINS") == "OK 1\nbin 3 capacity=500000 kg=0"
  })
}

test "a line that isn't a command closes the connection, and the lines after it aren't run" {
  with_server(() => {
    reply = write_bytes("stranger", "HELLO\nBUILD 1 5\n", 1s)
    expect reply.bytes() == "ERR unknown there's no such command\n"
    expect reply.is_closed()
    expect send("rambler", "BUILD ".repeat(200)) == "ERR too_long the line is too long"
    expect send("a", "BINS") == "OK 0"
  })
}

test "a shutdown doesn't wait for an idle caller" {
  with_server(() => {
    expect send("a", "BINS") == "OK 0"
    since = checkpoint()
    send_sigterm()
    expect since.exit_codes() == [0]
    expect checkpoint().at - since.at < 1000
  })
}

test "the spout turns in real time, and WAIT answers when it has arrived" {
  with_server(() => {
    expect send("a", "BUILD 13 100\nAIM 13") == "OK\nOK"
    since = checkpoint()
    expect send("a", "WAIT spout") == "OK"
    expect 11_000 < checkpoint().at - since.at < 13_000
    expect send("a", "STATUS").lines()[1] == "spout still at=13"
  })
}

test "a shutdown ends a WAIT, and the spout carries on after a restart" {
  with_server(() => {
    expect send("a", "BUILD 13 100\nAIM 13\nWAIT spout") == "OK\nOK"
    since = checkpoint()
    send_sigterm()
    expect since.exit_codes() == [0]
    expect checkpoint().at - since.at < 1000

    start([])
    expect send("b", "STATUS").lines()[1] == "spout turning at=1 to=13"
    expect send("b", "WAIT spout") == "OK"
  })
}

test "when one caller starts the lift as another aims the spout, only one succeeds" {
  with_server(() => {
    expect send("a", "BUILD 1 9000\nBUILD 9 9000\nRECEIVE a 1 corn 500 14 0") == "OK\nOK\nOK"
    replies =
      simulate(only: [], () => tasks.all(() => send("a", "LIFT 1 1"), () => send("b", "AIM 9")))
    expect replies == ("OK kg=500", "ERR flowing grain is flowing through the lift and the spout")
      or replies == ("ERR turning the spout is still turning", "OK")
  })
}
