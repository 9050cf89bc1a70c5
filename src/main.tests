// What the tests in scenes/ share. They run the real main on a simulated network, disk and clock.
import server/scenarios { close, write_bytes }

pub fn with_server(scenario: fn()) {
  scenarios.run(main, settings: ["--listen", "127.0.0.1:8090"], scenario)
}

// ## Any connection

// Sends lines on the named connection, which stays open, and returns the lines that come back.
pub fn send(connection: Str, lines: Str) -> Text {
  write_bytes(connection, "{lines}\n", 10s).bytes().utf8_lossy().trim_end()
}

pub fn receive(connection: Str) -> Text {
  write_bytes(connection, "", 1s).bytes().utf8_lossy().trim_end()
}

// Returns the reason in the error that the lines end with, if the connection is then closed.
pub fn refusal(connection: Str, lines: Str) -> Text {
  reply = write_bytes(connection, "{lines}\n", 10s)
  text = reply.bytes().utf8_lossy()
  if reply.is_closed() and text.lines().last()?.words().list() is some(["ERR", reason, ..]) {
    return reason
  }

  "not refused: {text}"
}

// ## The engineer

// Sends commands on the engineer's connection. Returns the reply's lines with slashes between them.
pub fn ask(commands: Str) -> Text { send("engineer", commands).replace("\n", " / ") }

pub fn summary() -> Text { send("engineer", "STATUS t").lines()[1] }

// ## Test clients

// Joins on a new connection, sends reports that are separated by commas, and expects all of them to
// be taken. The connection is then closed.
pub fn report(run: Str, client: Str, lines: Str) {
  report_and_stay(run, client, lines)
  close(client)
}

// The connection has the client's name, and stays open.
pub fn report_and_stay(run: Str, client: Str, lines: Str) {
  replies = send(client, "JOIN {run} {client}\n{lines.replace(", ", "\n")}").lines()
  expect replies.count(it => it.starts_with("OK ")) == lines.count(", ") + 2
}

// ## A history with one stale read

pub const ann_writes = "WRITE 10 1 7, WROTE 20 1, WRITE 30 2 7, WROTE 40 2"
pub const bob_reads = "READ 50 1 7, SAW 60 1 ann:1"
pub const stale_read = """
  VIOLATION 1 stale operations=3 bob:1 saw ann:1 in block 7, after ann:2 had replaced it
    ann:1 WRITE block=7 start=10 end=20 WROTE
    ann:2 WRITE block=7 start=30 end=40 WROTE
    bob:1 READ block=7 start=50 end=60 SAW ann:1
  """
