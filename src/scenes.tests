// Helpers for tests that run the real main on a simulated network, disk and clock.
import time
import server/scenarios { close, move_clock, power_loss, start, wait, write_bytes }
import ./main

// Each client has one connection, which has its name.
const clients: List<(Text, Int)> = [
  ("shop", 1),
  ("shop-2", 1),
  ("mtn/a", 2),
  ("mtn/b", 2),
  ("mtn/c", 2),
  ("glo/a", 2),
  ("ann", 3),
  ("bo", 3),
]

pub const usual_phone = "254700000001"
pub const other_phone = "254700000002"

pub fn token_of(name: Str) -> Text { "the-secret-token-of-{name}" }

// Runs a scene in which every client has signed in.
pub fn with_server(scene: fn()) {
  tokens = clients.map(((name, role)) => "{name} {role} {token_of(name)}\n").join("")
  scenarios.run(
    main.main,
    settings: ["--listen", "127.0.0.1:8090", "--tokens", "tokens"],
    files: [("tokens", tokens.bytes)],
    () => {
      sign_in_all()
      scene()
    },
  )
}

// The same, with the carrier mtn declared with these settings, and glo with none.
pub fn with_carrier(settings: Str, scene: fn()) {
  with_server(() => {
    expect send("ann", "CARRIER mtn {settings}").starts_with("OK")
    expect send("ann", "CARRIER glo").starts_with("OK")
    scene()
  })
}

// The same, with these orders unresolved after their first job. They have one phone and amount.
pub fn with_unresolved_orders(ids: [Str], scene: fn()) {
  with_carrier("pause=1", () => {
    for id in ids {
      place(id)
      expect next_job() == "topup {id}.1 1"
      answer("{id}.1 1 unknown")
    }

    scene()
  })
}

pub fn restart_after_power_loss() {
  power_loss()
  start([])
  reconnect_all()
}

pub fn reconnect_all() {
  for (name, _) in clients { close(name) }
  sign_in_all()
}

fn sign_in_all() {
  for (name, _) in clients { expect send(name, "AUTH {token_of(name)}") == "OK {name}" }
}

// Returns the reply, which is empty if there wasn't one.
pub fn send(client: Str, request: Str) -> Text {
  write_bytes(client, "{request}\n", 10s).bytes().utf8_lossy().trim_end()
}

// Returns what arrives in this time, without sending anything.
pub fn listen(client: Str, time: Duration) -> Text {
  write_bytes(client, "", time).bytes().utf8_lossy().trim_end()
}

pub fn place(id: Str, phone: Str = usual_phone) {
  expect send("shop", "ORDER {id} mtn {phone} 500") == "OK queued"
}

pub fn status(id: Str) -> Text { send("shop", "STATUS {id}").trim_prefix("OK ") }

// Takes a job, and returns its kind, reference and number, or "none".
pub fn next_job(connector: Str = "mtn/a") -> Text {
  send(connector, "TAKE").trim_prefix("OK ").words().list().first_items(3).join(" ")
}

pub fn answer(report: Str) { expect send("mtn/a", "ANSWER {report}") == "OK" }

// Rules on a case, having seen all of its events.
pub fn rule(id: Str, outcome: Str) {
  events = send("ann", "SHOW {id}").lines().count(row => row.starts_with("event"))
  expect send("ann", "RESOLVE {id} {events} {outcome} by phone") == "OK"
}

// Times for a line, other than the usual one. A scene begins at 2027-03-01T09:00:00Z.
pub const hours_before = "2027-03-01T00:01:00+03:00"
pub const two_days_later = "2027-03-03T12:01:00+03:00"

// A statement line. It's usually for what `place` orders, a minute after a scene begins.
pub fn line(
  id: Str,
  reference: Str,
  line_status: Str = "credited",
  at: Str = "2027-03-01T12:01:00+03:00",
  phone: Str = usual_phone,
  amount: Int = 500,
) -> Text {
  "{id} {at} {reference} {phone} {amount} {line_status}"
}

pub fn upload(
  lines: [Text],
  carrier: Str = "mtn",
  day: Str = "2027-03-01",
  by: Str = "ann",
) -> Text {
  send(by, "STATEMENT {carrier} {day} {lines.size}\n{lines.join("\n")}")
}

pub fn without_times(reply: Str) -> Text {
  reply.lines()
    .map(row => row.words().filter(word => time.parse(word) is none).join(" "))
    .join("\n")
}

// Places and sends an order for each of these reports, such as "a.1 failed", and answers with it.
pub fn send_attempts(reports: [Str]) {
  for report in reports {
    [reference, said] = report.words().list() else panic("not a report")
    if reference.strip_suffix(".1") is some(id) { place(id) }
    expect send("mtn/a", "TAKE 3").starts_with("OK topup {reference} 1 ")
    answer("{reference} 1 {said}")
    wait(2s)
  }
}

pub fn show_day(day: Str = "2027-03-01") -> Text { send("ann", "DAY mtn {day}") }

// Closes the day in which a scene begins, with this count and total, having moved on to its end.
pub fn close_day(bill: Str, by: Str = "ann") -> Text {
  end = time.parse("2027-03-02T00:00:00Z") else panic("not a time")
  if Clock.now() < end { move_clock(end - Clock.now() + 1m) }
  send(by, "CLOSE mtn 2027-03-01 2027-03-01T00:00:00Z {end} {bill}")
}
