// Fills a collector whose memory is simulated.
import random { Rng }
import ./checker
import ./helpers { check_all, join, new_run, report }
import ./history { Name }
import ./reports { Receipt }
import ./runs

const memory_limit = 2_500_000

// What a row and a check really take, if names are short. These aren't taken from room.stet, whose
// allowances are what's being tested.
const real_row_bytes = 70
const real_check_bytes = 512

// An acknowledged write has a row in `writes`, and another in `queue` or `landed`.
const real_write_bytes = 2 * real_row_bytes

fn used_bytes(state: State) -> Int { real_row_bytes * count_rows(state) }

fn free_bytes(state: State) -> Int { memory_limit - used_bytes(state) }

fn bytes_to_check(state: State) -> Int { real_check_bytes * state.queue.size() }

// Joins and sends one batch, at a moment when this many bytes are free.
fn send_batch(edit state: State, run: Name, client: Name, lines: [Text], free: Size) -> Receipt {
  session = join(edit state, run, client)
  batch: List<List<u8>> = lines.map(line => copy line.bytes)
  reports.record_lines(edit state, session, batch, Memory { free, rows: count_rows(state) })
}

// A client, with the reports that haven't been taken yet.
data Sender { run: Name, name: Name, unsent: List<Text> }

fn Sender.new(run: Name, name: Name, take unsent: List<Text>) -> Sender {
  Sender { run, name, unsent }
}

// Sends its next batch and lets the checker catch up. Returns whether any report was taken.
fn Sender.send(edit self, edit state: State, batch_size: Size = 500) -> Bool {
  free = max(0, free_bytes(state))
  receipt = send_batch(edit state, @run, @name, @unsent.first_items(batch_size), free)
  expect receipt.refusal is none | some(:down)
  @unsent.remove_range(0, receipt.counts.size)

  // Whatever has been acknowledged can still be checked.
  expect free_bytes(state) >= bytes_to_check(state)
  run = state.run(@run).id
  while checker.has_work(state, run) { checker.check(edit state, @run, 2_000) }
  not receipt.counts.is_empty()
}

// The senders take turns until none of them gets any further.
fn send_until_stuck(edit state: State, edit senders: [Sender], edit rng: Rng) {
  var is_moving = true
  while is_moving {
    is_moving = false
    for edit sender in senders {
      if sender.send(edit state, rng.between(50, 500)) { is_moving = true }
    }
  }
}

// A write begins at every tenth moment, and ends when `overlap` more have begun.
fn writes(count: Size, from: Int = 0, overlap: Size = 0) -> List<Text> {
  var lines = List<Text>()
  for i in 0..count + overlap {
    if i < count { lines.push("WRITE {from + 10 * i} {i} {i % 100}") }
    if i >= overlap { lines.push("WROTE {from + 10 * i + 1} {i - overlap}") }
  }

  lines
}

// The ways in which a run can go on for longer than there's memory.
type Traffic = alone | side_by_side | one_is_silent | one_is_far_ahead | hung_write | stopped_clock

fn endless_run(edit state: State, run: Name, traffic: Traffic) -> List<Sender> {
  count = memory_limit / real_write_bytes
  (cy, dee): (List<Text>, List<Text>) = match traffic {
    :alone => (writes(count), ["END"])
    :side_by_side => (writes(count, overlap: 2), writes(count, from: 5, overlap: 2))
    :one_is_silent => (writes(count), [])
    :one_is_far_ahead => (writes(count), writes(1, from: 1 << 60))
    :hung_write => (writes(count), ["WRITE 0 0 0", "READ 0 1 0", "SAW 0 1 dee:0", "TICK {1 << 60}"])
    :stopped_clock =>
      (List.filled_by(count, i => i).flat_map(i => ["WRITE 0 {i} 0", "WROTE 0 {i}"]), ["END"])
  }

  runs.create(edit state, run, ["cy", "dee"])
  [Sender(run, "dee", dee), Sender(run, "cy", cy)]
}

test "clients that were cut off catch up, whatever other runs have sent" {
  set_time_limit(120s)
  (traffic, backlog) = (each(Traffic.all), each(5, 5_000))
  var rng = random.new(u64(Int(traffic) + backlog)), state = State {}
  runs.create(edit state, "t", ["ann", "bob", "bea"])
  var senders: List<Sender> = [Sender("t", "ann", writes(backlog, from: 1_000) + ["END"])]
  send_until_stuck(edit state, edit senders, edit rng)
  senders.append(endless_run(edit state, "u", traffic))
  senders.append(endless_run(edit state, "v", Traffic.all[rng.below(Traffic.all.size)]))
  send_until_stuck(edit state, edit senders, edit rng)
  expect senders.count(it => it.run != "t" and not it.unsent.is_empty()) >= 2

  // Their writes come before the backlog's, and one of them is back well before the other.
  names: List<Name> = ["bob", "bea"]
  for name in names {
    senders.push(Sender("t", name, writes(100, overlap: rng.below(3))[..100] + ["END"]))
    send_until_stuck(edit state, edit senders, edit rng)
    expect senders.last()?.unsent.size == 0
  }

  expect checker.has_checked_through(state, state.run("t").id, 1_040)
}

test "runs that wait for nobody leave the reserve alone, however many they are" {
  var rng = random.new(1), state = State {}
  for i in 0..20 {
    runs.create(edit state, "u{i}", ["cy"])
    var senders: List<Sender> = [Sender("u{i}", "cy", writes(5_000))]
    send_until_stuck(edit state, edit senders, edit rng)
  }

  expect free_bytes(state) > shared_bytes - 20 * bytes_per_report
}

test "a loan covers the report that passes the backlog, and lasts until the reserve is whole" {
  var state = new_run(["ann", "bob"])
  report(edit state, "ann", "WRITE 1 1 0, WROTE 20 1, END")
  lines: List<Text> = ["READ 20 1 0", "SAW 20 1 -", "READ 90 2 0", "SAW 91 2 -"]
  receipt = send_batch(edit state, "t", "bob", lines, free: shared_bytes)
  expect receipt.counts == [1, 2, 3] and receipt.refusal == :down
  expect state.loans.all().values().map(it => (it.until, it.reports)) == [(20, 3)]

  if each(false, true) {
    runs.drop(edit state, "t")
  } else {
    expect send_batch(edit state, "t", "bob", lines[3..], free: 2 * shared_bytes).counts == [4]
  }

  expect state.loans.size() == 0
}

test "a report that's refused for another reason takes no loan" {
  var state = new_run(["ann", "bob"])
  report(edit state, "ann", "WRITE 1 1 0, WROTE 20 1, END")
  expect send_batch(edit state, "t", "bob", ["WROTE 5 1"], free: shared_bytes).refusal == :not_open
  expect state.loans.size() == 0
}

test "rows that were added after the memory was measured count against it" {
  var state = new_run(["ann", "bob"])
  memory = Memory { free: shared_bytes + 100_000, rows: 0 }
  session = join(edit state, "t", "bob")
  report(edit state, "ann", "{writes(500).join(",")}, END")
  report(edit state, "bob", "TICK 9000")
  check_all(edit state)
  var room = Room(memory)
  expect room.find(state, session, :start(9_000, 1, :read, 0)) is none
}

test "with no memory at all, a client can still end, and settle the writes that it has open" {
  var state = new_run(["ann"])
  report(edit state, "ann", "WRITE 1 1 0, WRITE 1 2 1, READ 2 3 0, SAW 3 3 ann:1, TICK 4")
  line =
    each("WROTE 4 1", "TIMEOUT 4 1", "FAILED 4 1", "TIMEOUT 4 2", "FAILED 4 2", "TICK 5", "END")
  receipt = send_batch(edit state, "t", "ann", [line, "WRITE 5 4 0"], free: 0)
  expect receipt.counts == [6] and receipt.refusal == :down
}

test "with no memory at all, an outcome that would add to the backlog has to be the awaited one" {
  var state = new_run(["ann", "bob"])
  report(edit state, "ann", "WRITE 1 1 0, WRITE 1 2 1, READ 2 3 0, SAW 3 3 ann:1, READ 4 4 0")
  report(edit state, "bob", "WRITE 1 1 2, TICK 4")
  (name, line): (Name, Str) = each(("ann", "WROTE 4 2"), ("ann", "SAW 4 4 -"), ("bob", "WROTE 4 1"))
  expect send_batch(edit state, "t", name, [line], free: 0).refusal == :down
}

test "the client that's furthest behind isn't shut out by what its run's others have borrowed" {
  var rng = random.new(1), state = State {}
  names: List<Name> = List.filled_by(15, i => "c{i}")
  runs.create(edit state, "t", names + ["bob"])
  var senders = List<Sender>(), other_run = endless_run(edit state, "u", each(Traffic.all))
  _ = other_run[0].send(edit state, 4)  // It has a backlog before the collector is full.
  for name in names {
    senders.push(Sender("t", name, writes(1_000, from: 10_000)))
    send_until_stuck(edit state, edit senders, edit rng)
  }

  expect senders.all(it => not it.unsent.is_empty())
  senders.append(other_run)
  send_until_stuck(edit state, edit senders, edit rng)
  senders.push(Sender("t", "bob", writes(300) + ["END"]))
  send_until_stuck(edit state, edit senders, edit rng)
  expect senders.last()?.unsent.size == 0
}

test "a client whose reports free more memory than they take catches up on a reserve of any size" {
  var state = new_run(["ann", "bob"])
  report(edit state, "ann", "{writes(2_000).join(",")}, END")
  var unsent = writes(2_000)
  limit = used_bytes(state) + bytes_to_check(state) + each(10_000, 100_000)
  while not unsent.is_empty() {
    free = limit - used_bytes(state)
    taken = send_batch(edit state, "t", "bob", unsent.first_items(500), free).counts.size
    expect taken > 0
    unsent.remove_range(0, taken)
    check_all(edit state)
  }
}
