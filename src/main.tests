// These tests run the real main on a simulated network, disk and clock.
import server/scenarios { checkpoint, power_loss, send_sigterm, start, write_bytes }

with scenarios

fn with_server(scenario: fn()) {
  scenarios.run(main, settings: ["--listen", "127.0.0.1:8090"], scenario)
}

// Sends lines on the named connection, which stays open, and returns what comes back.
fn send(connection: Str, lines: Str) -> Text {
  write_bytes(connection, "{lines}\n", 10s).bytes().utf8_lossy().trim_end()
}

test "a book keeps the settings that it was created with" {
  with_server(() => {
    opened = "OK book shop window=30d repeat_gap=30m half_life=7d retention=90d lateness=1d"
    expect send("before", "OPEN shop").starts_with("ERR no_book ")
    expect send("before", "OPEN shop window=30d") == opened
    expect send("before", "OPEN shop window=7d").starts_with("ERR conflict ")

    power_loss()
    start([])
    expect send("after", "OPEN shop") == opened
    expect send("after", "OPEN shop window=30d") == opened
  })
}

test "a line that isn't a command, or is too long, closes the connection" {
  (line, reason) = each(("HELLO".repeat(1), "unknown"), ("x".repeat(1_025), "too_long"))
  with_server(() => {
    reply = write_bytes("stranger", "{line}\nOPEN shop window=1d\n", 1s)
    expect reply.bytes().starts_with("ERR {reason} ")
    expect reply.is_closed()
    expect send("analyst", "OPEN shop").starts_with("ERR no_book ")
  })
}

test "a shutdown doesn't wait for an idle client" {
  with_server(() => {
    expect send("analyst", "OPEN shop window=30d").starts_with("OK ")
    since = checkpoint()
    send_sigterm()
    expect since.exit_codes() == [0]
    elapsed_ms = checkpoint().at - since.at
    expect elapsed_ms < 1000
  })
}
