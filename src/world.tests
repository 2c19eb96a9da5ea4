// Plays the commands against a model of a carrier, through connectors that lose, delay and reorder
// both jobs and answers, while the shop cancels orders, and staff rule on cases, assign strays and
// change the carrier's declaration. The model knows what each phone really got.
import clock { FakeRandom }
import time
import server/saved_state
import ./attempts { Answer, JobKind, LineStatus }
import ./carriers { Carrier, Seconds }
import ./connectors
import ./days
import ./fixtures { actor_at, new_closing, new_entry, one_of, purchase, rule_on, upload_rows }
import ./names { CarrierWord, LineId, Reference }
import ./orders { Outcome }
import ./protocol { Report }
import ./shop
import ./state { Actor, State }
import ./statements { ClosedPeriod, Entry }
import ./strays
import ./timers
import ./witness { Witness }

const order_ids: List<Text> = ["a", "b"]

data HeldJob {
  kind: Text,
  reference: Reference,
  number: Int,
  deadline: Moment,
  guarantee: Seconds?,  // What the carrier had declared when it was handed out.
}

// What the carrier knows of a reference.
data Transaction { status: LineStatus, first_answer: Answer, at: Moment, credits: Int }

type World {
  carrier: Carrier,
  percent_named: Int,  // How many of its lines have a reference.
  is_honest: Bool,     // If not, the carrier contradicts itself, and staff mishandle strays.
  closes_days: Bool = false,
  cancels_orders: Bool = false,
  closed_until: Moment = Moment.epoch(),
  witness: Witness = Witness.new(),
  state: State = State.new(),
  now: Moment = Moment.epoch(),
  held_jobs: List<HeldJob> = [],
  held_reports: List<Report> = [],
  first_guarantees: Map<Reference, Seconds> = Map(),
  books: Map<Reference, Transaction> = Map(),
  listed: Set<Reference> = Set(),

  // The ways that a conflict comes about when everyone is honest.
  has_reversed_a_listing: Bool = false,
  ruled_too_soon: Set<Text> = Set(),
  has_outdated_ruling: Bool = false,  // A line with no reference then disputes its twin too.
}

fn World.actor(self) -> Actor { actor_at(@now) }

fn World.slips(self) -> Bool { not @is_honest and Random.below(4) == 0 }

fn World.take_job(edit self) {
  reply = connectors.take_job(edit @state, "mtn", @actor()) else return
  ["OK", kind, reference, number, _, _, deadline] = reply.words().list() else panic("not a job")
  expect kind != "inquiry" or @carrier.takes_inquiries
  expect kind != "reversal" or @carrier.takes_reversals
  job = HeldJob {
    kind,
    reference: Reference.read(reference) else panic("not a reference"),
    number: number.to_int() else panic("not a number"),
    deadline: time.parse(deadline) else panic("not a time"),
    guarantee: @carrier.dedup_seconds,
  }

  if kind == "topup" and job.guarantee is some(seconds) {
    @first_guarantees[job.reference] = seconds
  }

  @witness.see_job(kind, job.reference)
  @held_jobs.push(job)
}

fn World.perform(edit self, job: HeldJob) {
  // A guarantee is only of use if connectors keep their deadlines. Without one, they needn't.
  if @first_guarantees.has(job.reference) and @now > job.deadline { return }

  answer: Answer = match job.kind {
    "inquiry" => @inquire(job.reference)
    "reversal" => @reverse(job.reference)
    else => @top_up(job.reference, job.guarantee)
  }

  report = Report { reference: job.reference, job: job.number, answer, note: "" }
  if Random.below(2) == 0 { @held_reports.push(report) }
  if @slips() {
    kind = JobKind.from_name(job.kind) else panic("not a kind of job")
    lie = one_of(Answer.all.filter(it => attempts.can_answer(kind, it)))
    @held_reports.push(Report { ..report, answer: lie })
  }
}

fn World.top_up(edit self, reference: Reference, guarantee: Seconds?) -> Answer {
  if edit @books.get(reference) is some(known) {
    is_remembered = [@first_guarantees.get(reference) else 0, guarantee else 0].all(seconds => {
      seconds > 0 and @now <= known.at + Duration.from_seconds(seconds)
    })

    if is_remembered or known.status is not :credited { return known.first_answer }
    known.credits += 1
    return :credited
  }

  @books[reference] = if Random.below(2) == 0 {
    Transaction { status: :credited, first_answer: :credited, at: @now, credits: 1 }
  } else {
    Transaction { status: :failed, first_answer: :failed, at: @now, credits: 0 }
  }

  @inquire(reference)
}

fn World.inquire(self, reference: Reference) -> Answer {
  known = @books.get(reference) else return :not_found
  Answer.from_name(known.status.name) else panic("each status is an answer")
}

fn World.reverse(edit self, reference: Reference) -> Answer {
  if @inquire(reference) is :reversed { return :reversed }
  if @inquire(reference) is :failed or Random.below(3) == 0 { return :refused }

  if @listed.has(reference) { @has_reversed_a_listing = true }
  first_answer: Answer = @books.get(reference)?.first_answer else :failed
  @books[reference] = Transaction { status: :reversed, first_answer, at: @now, credits: 0 }
  :reversed
}

fn World.upload_statement(edit self) {
  var rows = List<(LineId, Entry)>()
  for reference, known in @books {
    if not @listed.add(reference) and not @slips() { continue }
    id: Text = if @slips() { "X-{reference}" } else { "T-{reference}" }
    status = if @slips() { one_of(LineStatus.all) } else { known.status }
    named: Reference? = if Random.below(100) < @percent_named { reference } else { none }
    shown: CarrierWord? = if named is none { none } else { "{reference}" }
    rows.push((id, new_entry(shown, status, known.at)))
    if not @state.lines.has(("mtn", id)) { @witness.see_line(id, named, status) }
  }

  reply = upload_rows(edit @state, rows, time.date(@now), @now)
  if @is_honest and rows.all(((_, it)) => it.reference is not none) {
    expect reply.ends_with("stray=0")
  }
}

// Staff close all the time so far.
fn World.close_day(edit self) {
  period = ClosedPeriod { day: time.date(@now), from: Moment.epoch() - 1s, to: @now }
  lines = @state.lines.all().values()
  credits = lines.count(line => (line.corrections.last() else line.first).entry.status is :credited)
  closing = new_closing(period, lines.size, credits * purchase.amount)
  expect days.close(edit @state, closing, none, @actor()) is :done(_)
  @closed_until = @now
}

// Staff find out which attempt a stray is for, which its id gives away.
fn World.handle_stray(edit self) {
  open = @state.strays(none, 99)
  if open.is_empty() { return }
  (key, line) = one_of(open)
  if @slips() {
    is_refused = line.versions().any(it => it.entry.status is :credited) and order_ids.any(id => {
      order = @state.order(id)
      not order.attempts.is_empty()
        and order.status() is "queued" | "sent" | "doubtful" | "overdue" | "unresolved"
    })

    reply = strays.dismiss(edit @state, key, "", @actor()) catch why { "ERR {why.name}" }
    expect reply == if is_refused { "ERR unsettled" } else { "OK" }
    if not is_refused { @witness.see_dismissal(key.1) }
    return
  }

  truth = Reference.read(key.1[2..]) else panic("not a line of ours")
  reference = if @slips() { one_of(@books.keys()) } else { truth }
  _ = strays.assign(edit @state, key, reference, @actor()) catch rejection {
    expect not @is_honest and rejection is :mismatch | :not_open
    return
  }

  @witness.see_line(key.1, reference, line.first.entry.status)
}

fn World.credits(self, id: Str) -> Int {
  @books.map((reference, known) => if reference.order == id { known.credits } else { 0 }).sum()
}

// Staff rule as the carrier's books stand, though a job or an answer may still be on its way.
fn World.rule_on_case(edit self) {
  cases = @state.cases(none, 9)
  if cases.is_empty() { return }
  (id, _) = one_of(cases)
  outcome: Outcome = if (@credits(id) > 0) != @slips() { :credited } else { :failed }
  rule_on(edit @state, id, outcome, @now)
  @witness.see_ruling(id, outcome)
  pending = @held_jobs.map(it => it.reference) + @held_reports.map(it => it.reference)
  if pending.any(reference => reference.order == id) { @ruled_too_soon.add(id) }
}

// Only a queued order changes, and only by one event.
fn World.cancel_order(edit self) {
  id = one_of(order_ids)
  (before, events) = (@state.order(id), @state.event_count(id))
  reply = shop.cancel(edit @state, id, @actor()) catch rejection { "ERR {rejection.name}" }
  expect reply == if before.status() is "queued" | "failed" { "OK failed" } else { "ERR too_late" }
  if before.status() == "queued" {
    expect (@state.order(id).status(), @state.event_count(id)) == ("failed", events + 1)
  } else {
    expect (@state.order(id), @state.event_count(id)) == (before, events)
  }

  if reply == "OK failed" { @witness.see_cancel(id) }
}

fn draw_carrier() -> Carrier {
  Carrier {
    takes_inquiries: Random.below(2) == 0,
    takes_reversals: Random.below(2) == 0,
    dedup_seconds: [none, some(100), some(900)][Random.below(3)],
    timeout_seconds: 30,
    pause_seconds: 1,
  }
}

fn World.change_declaration(edit self) {
  @carrier = draw_carrier()
  @state.declare_carrier("mtn", @carrier, @now)
}

fn World.pass_time(edit self) {
  @now += 20s
  for id in order_ids {
    var tx = saved_state.fake_tx("", @now)
    if @state.order(id).wakes_at() is some(due) and due <= @now {
      timers.wake(edit @state, edit tx, id)
    }
  }
}

fn World.step(edit self) {
  if @closes_days and Random.below(20) == 0 { return @close_day() }
  if @cancels_orders and Random.below(20) == 0 { return @cancel_order() }
  match Random.below(43) {
    0..=9 => @take_job()
    10..=25 => @pass_time()
    26..=31 => if not @held_jobs.is_empty() {
      @perform(@held_jobs.remove(Random.below(@held_jobs.size)))
    }
    32..=38 => if not @held_reports.is_empty() {
      report = @held_reports.remove(Random.below(@held_reports.size))
      expect connectors.answer(edit @state, "mtn", report, @actor()) == "OK"
      @witness.see_answer(report.reference, report.answer)
    }
    39 => @upload_statement()
    40 => @handle_stray()
    41 => if Random.below(2) == 0 { @rule_on_case() }
    else => if Random.below(3) == 0 { @change_declaration() }
  }
}

fn World.check_truth(edit self, id: Str) {
  credits = @credits(id)
  expect credits <= 1

  order = @state.order(id)
  for index, attempt in order.attempts {
    if attempt.listing is some(listing) { expect listing.line == "T-{id}.{index + 1}" }
  }

  is_true = order.outcome is none or (order.outcome == :credited) == (credits == 1)
  if @ruled_too_soon.has(id) {
    if not is_true { @has_outdated_ruling = true }
  } else {
    expect is_true
    expect order.status() != "conflict" or @has_reversed_a_listing or @has_outdated_ruling
  }
}

fn World.check(edit self) {
  @witness.check(@state, order_ids)
  for id in order_ids {
    if @is_honest { @check_truth(id) }

    // No order is forgotten: something is always due to happen to it, or a person can see it.
    order = @state.order(id)
    expect order.outcome is not none
      or order.queued_since() is not none
      or order.wakes_at() is not none
      or @state.cases(none, 9).any(((case_id, _)) => case_id == id)

    // A credit in a closed period has a line, has been ruled on or is a case.
    if order.outcome == :credited and order.attempts.last() is some(latest) {
      is_hidden = latest.listing?.status != :credited and order.rulings == 0 and not order.is_case()
      expect not (is_hidden and latest.sent_at < @closed_until)
    }
  }
}

fn play_one_world(is_honest: Bool, closes_days: Bool = false, cancels_orders: Bool = false) {
  var world = World { carrier: draw_carrier(), percent_named: one_of([0, 50, 100, 100]), is_honest }
  world.closes_days = closes_days
  world.cancels_orders = cancels_orders
  world.state.declare_carrier("mtn", world.carrier, world.now)
  for id in order_ids {
    _ = shop.place_order(edit world.state, id, purchase, world.actor())
  }

  for _ in 0..150 {
    world.step()
    world.check()
  }
}

fn play_worlds(is_honest: Bool, seed: u64) {
  with Random = FakeRandom { seed } {
    for _ in 0..100 { play_one_world(is_honest) }
  }
}

test "whatever is lost or late, no phone is credited twice, and each outcome is the truth" {
  set_time_limit(120s)
  play_worlds(is_honest: true, seed: u64(each(1..=30)))
}

test "whatever is untrue, a retry follows a failure, and a conflict waits for a person" {
  set_time_limit(120s)
  play_worlds(is_honest: false, seed: u64(each(1..=30)))
}

test "whatever is untrue, closing hides no credit, changes no outcome and allows no retry" {
  set_time_limit(120s)
  with Random = FakeRandom { seed: u64(each(1..=10)) } {
    for _ in 0..100 { play_one_world(is_honest: false, closes_days: true) }
  }
}

test "whenever the shop cancels, nothing more is sent, and no phone that has a credit is refunded" {
  set_time_limit(120s)
  is_honest = each(true, false)
  with Random = FakeRandom { seed: u64(each(1..=10)) } {
    for _ in 0..100 {
      play_one_world(is_honest, closes_days: not is_honest, cancels_orders: true)
    }
  }
}

// Its seeds change under `stet test --for`.
test "the same holds in other worlds" (is_honest: Bool, seed: u64) {
  with Random = FakeRandom { seed } { play_one_world(is_honest) }
}
