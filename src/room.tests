// Fills a collector whose memory is simulated.
import random { Rng }
import ./checker
import ./connections { Counter }
import ./helpers { check_all, new_run, report }
import ./history { Name }
import ./reports

const memory_limit = 2_500_000

// Real rows take about this much, if their names are short.
fn free_bytes(state: State) -> Int { memory_limit - 70 * count_rows(state) }

// A client, with the reports that haven't been taken yet.
data Sender { run: Name, name: Name, unsent: List<List<u8>> }

fn Sender.new(run: Name, name: Name, lines: [Text]) -> Sender {
  Sender { run, name, unsent: lines.map(line => copy line.bytes) }
}

// Joins, sends a batch and lets the checker catch up. Returns whether any report was taken.
fn Sender.send(edit self, edit state: State, batch_size: Size = 500) -> Bool {
  var counter = Counter(state)
  (session, _) = reports.join(edit state, @run, @name, counter.next_number())
  memory = Memory { free: max(0, free_bytes(state)), rows: count_rows(state) }
  receipt = reports.record_lines(edit state, session, @unsent.first_items(batch_size), memory)
  expect receipt.refusal is none | some(:down)
  @unsent.remove_range(0, receipt.counts.size)

  // Whatever has been acknowledged can still be checked.
  expect free_bytes(state) >= 512 * state.queue.size()
  while checker.has_work(state, session.run) { checker.check(edit state, @run, 2_000) }
  not receipt.counts.is_empty()
}

// The senders take turns until none of them gets any further.
fn send_until_stuck(edit state: State, edit senders: [Sender], edit rng: Rng) {
  var is_moving = true
  while is_moving {
    is_moving = false
    for edit sender in senders {
      if sender.send(edit state, rng.between(50, 500)) { is_moving = true }
    }
  }
}

// A write begins at every tenth moment, and ends when `overlap` more have begun.
fn writes(count: Size, from: Int = 0, overlap: Size = 0) -> List<Text> {
  var lines = List<Text>()
  for i in 0..count + overlap {
    if i < count { lines.push("WRITE {from + 10 * i} {i} {i % 100}") }
    if i >= overlap { lines.push("WROTE {from + 10 * i + 1} {i - overlap}") }
  }

  lines
}

// The ways in which a run can go on for longer than there's memory.
type Traffic = alone | side_by_side | one_is_silent | one_is_far_ahead | hung_write | stopped_clock

fn endless_run(edit state: State, run: Name, traffic: Traffic) -> List<Sender> {
  count = memory_limit / 140
  (cy, dee): (List<Text>, List<Text>) = match traffic {
    :alone => (writes(count), ["END"])
    :side_by_side => (writes(count, overlap: 2), writes(count, from: 5, overlap: 2))
    :one_is_silent => (writes(count), [])
    :one_is_far_ahead => (writes(count), writes(1, from: 1 << 60))
    :hung_write => (writes(count), ["WRITE 0 0 0", "READ 0 1 0", "SAW 0 1 dee:0", "TICK {1 << 60}"])
    :stopped_clock =>
      (List.filled_by(count, i => i).flat_map(i => ["WRITE 0 {i} 0", "WROTE 0 {i}"]), ["END"])
  }

  state.create_run(run, ["cy", "dee"])
  [Sender(run, "dee", dee), Sender(run, "cy", cy)]
}

test "clients that were cut off catch up, whatever other runs have sent" {
  set_time_limit(120s)
  (traffic, backlog) = (each(Traffic.all), each(5, 5_000))
  var rng = random.new(u64(Int(traffic) + backlog)), state = State {}
  state.create_run("t", ["ann", "bob", "bea"])
  var senders: List<Sender> = [Sender("t", "ann", writes(backlog, from: 1_000) + ["END"])]
  send_until_stuck(edit state, edit senders, edit rng)
  senders.append(endless_run(edit state, "u", traffic))
  senders.append(endless_run(edit state, "v", Traffic.all[rng.below(Traffic.all.size)]))
  send_until_stuck(edit state, edit senders, edit rng)
  expect senders.count(it => it.run != "t" and not it.unsent.is_empty()) >= 2

  // Their writes come before the backlog's, and one of them is back well before the other.
  names: List<Name> = ["bob", "bea"]
  for name in names {
    senders.push(Sender("t", name, writes(100, overlap: rng.below(3))[..100] + ["END"]))
    send_until_stuck(edit state, edit senders, edit rng)
    expect senders.last()?.unsent.size == 0
  }

  expect checker.has_checked_through(state, state.run("t").id, 1_040)
}

test "runs that wait for nobody leave the reserve alone, however many they are" {
  var rng = random.new(1), state = State {}
  for i in 0..20 {
    state.create_run("u{i}", ["cy"])
    var senders: List<Sender> = [Sender("u{i}", "cy", writes(5_000))]
    send_until_stuck(edit state, edit senders, edit rng)
  }

  expect free_bytes(state) > shared_bytes - 20 * bytes_per_report
}

// Sends one batch, at a moment when this many bytes are free.
fn send_with_free(edit state: State, free: Size, name: Name, lines: Str) -> reports.Receipt {
  var counter = Counter(state)
  (session, _) = reports.join(edit state, "t", name, counter.next_number())
  batch: List<List<u8>> = lines.split(',').map(line => copy line.bytes)
  reports.record_lines(edit state, session, batch, Memory { free, rows: count_rows(state) })
}

test "a loan covers the report that passes the backlog, and lasts until the reserve is whole" {
  var state = new_run(["ann", "bob"])
  report(edit state, "ann", "WRITE 1 1 0, WROTE 20 1, END")
  lines = "READ 20 1 0, SAW 20 1 -, READ 90 2 0, SAW 91 2 -"
  receipt = send_with_free(edit state, shared_bytes, "bob", lines)
  expect receipt.counts == [1, 2, 3] and receipt.refusal == :down
  expect state.loans.all().values().map(it => (it.until, it.reports)) == [(20, 3)]

  if each(false, true) {
    state.drop_run("t")
  } else {
    expect send_with_free(edit state, 2 * shared_bytes, "bob", "SAW 91 2 -").counts == [4]
  }

  expect state.loans.size() == 0
}

test "a report that's refused for another reason takes no loan" {
  var state = new_run(["ann", "bob"])
  report(edit state, "ann", "WRITE 1 1 0, WROTE 20 1, END")
  expect send_with_free(edit state, shared_bytes, "bob", "WROTE 5 1").refusal == :not_open
  expect state.loans.size() == 0
}

test "rows that were added after the memory was measured count against it" {
  var state = new_run(["ann", "bob"])
  memory = Memory { free: shared_bytes + 100_000, rows: 0 }
  (session, _) = reports.join(edit state, "t", "bob", 1)
  report(edit state, "ann", "{writes(500).join(",")}, END")
  report(edit state, "bob", "TICK 9000")
  check_all(edit state)
  var room = Room(memory)
  expect room.find(state, session, :start(9_000, 1, :read, 0)) is none
}

test "with no memory at all, a client can still end, and settle the writes that it has open" {
  var state = new_run(["ann"])
  report(edit state, "ann", "WRITE 1 1 0, WRITE 1 2 1, READ 2 3 0, SAW 3 3 ann:1, TICK 4")
  line =
    each("WROTE 4 1", "TIMEOUT 4 1", "FAILED 4 1", "TIMEOUT 4 2", "FAILED 4 2", "TICK 5", "END")
  receipt = send_with_free(edit state, 0, "ann", "{line},WRITE 5 4 0")
  expect receipt.counts == [6] and receipt.refusal == :down
}

test "with no memory at all, an outcome that would add to the backlog has to be the awaited one" {
  var state = new_run(["ann", "bob"])
  report(edit state, "ann", "WRITE 1 1 0, WRITE 1 2 1, READ 2 3 0, SAW 3 3 ann:1, READ 4 4 0")
  report(edit state, "bob", "WRITE 1 1 2, TICK 4")
  (name, line): (Name, Str) = each(("ann", "WROTE 4 2"), ("ann", "SAW 4 4 -"), ("bob", "WROTE 4 1"))
  expect send_with_free(edit state, 0, name, line).refusal == :down
}

test "the client that's furthest behind isn't shut out by what its run's others have borrowed" {
  var rng = random.new(1), state = State {}
  names: List<Name> = List.filled_by(15, i => "c{i}")
  state.create_run("t", names + ["bob"])
  var senders = List<Sender>(), other_run = endless_run(edit state, "u", each(Traffic.all))
  _ = other_run[0].send(edit state, 4)  // It has a backlog before the collector is full.
  for name in names {
    senders.push(Sender("t", name, writes(1_000, from: 10_000)))
    send_until_stuck(edit state, edit senders, edit rng)
  }

  expect senders.all(it => not it.unsent.is_empty())
  senders.append(other_run)
  send_until_stuck(edit state, edit senders, edit rng)
  senders.push(Sender("t", "bob", writes(300) + ["END"]))
  send_until_stuck(edit state, edit senders, edit rng)
  expect senders.last()?.unsent.size == 0
}

test "a client whose reports free more memory than they take catches up on a reserve of any size" {
  var state = new_run(["ann", "bob"])
  report(edit state, "ann", "{writes(2_000).join(",")}, END")
  var unsent = writes(2_000)
  limit = 70 * count_rows(state) + 512 * state.queue.size() + each(10_000, 100_000)
  while not unsent.is_empty() {
    free = limit - 70 * count_rows(state)
    taken = send_with_free(edit state, free, "bob", unsent.first_items(500).join(",")).counts.size
    expect taken > 0
    unsent.remove_range(0, taken)
    check_all(edit state)
  }
}
