// Plays the commands against a model of an honest carrier, through connectors that lose, delay and
// reorder both jobs and answers, while staff assign strays and change the carrier's declaration.
// The model knows what each phone really got.
import sim
import time
import server/saved_state
import ./attempts { Answer, LineStatus }
import ./carriers { Carrier, Seconds }
import ./connectors
import ./matching
import ./names { CarrierWord, Phone, Reference }
import ./orders { Purchase }
import ./protocol { Report }
import ./shop
import ./state { Actor, State }
import ./statements { Entry, Statement }
import ./strays
import ./timers

const order_ids: List<Text> = ["a", "b"]
const phone: Phone = "254700000001"

data HeldJob {
  kind: Text,
  reference: Reference,
  number: Int,
  deadline: Moment,
  guarantee: Seconds?,  // What the carrier had declared when it was handed out.
}

// What the carrier knows of a reference.
data Transaction { status: LineStatus, first_answer: Answer, at: Moment, credits: Int }

type World {
  carrier: Carrier,
  percent_named: Int,  // How many of its lines have a reference.
  state: State = State.new(),
  now: Moment = Moment.epoch(),
  held_jobs: List<HeldJob> = [],
  held_reports: List<Report> = [],
  first_guarantees: Map<Reference, Seconds> = Map(),
  books: Map<Reference, Transaction> = Map(),
  listed: Set<Reference> = Set(),
  has_reversed_a_listing: Bool = false,  // The one way that an honest carrier causes a conflict.
}

fn World.actor(self) -> Actor { Actor { name: "test", now: @now } }

fn World.take_job(edit self) {
  reply = connectors.take_job(edit @state, "mtn", @actor()) else return
  ["OK", kind, reference, number, _, _, deadline] = reply.words().list() else panic("not a job")
  expect kind != "inquiry" or @carrier.takes_inquiries
  expect kind != "reversal" or @carrier.takes_reversals
  job = HeldJob {
    kind,
    reference: Reference.read(reference) else panic("not a reference"),
    number: number.to_int() else panic("not a number"),
    deadline: time.parse(deadline) else panic("not a time"),
    guarantee: @carrier.dedup_seconds,
  }

  if kind == "topup" and job.guarantee is some(seconds) {
    @first_guarantees[job.reference] = seconds
  }

  @held_jobs.push(job)
}

fn World.perform(edit self, job: HeldJob) {
  // A guarantee is only of use if connectors keep their deadlines. Without one, they needn't.
  if @first_guarantees.has(job.reference) and @now > job.deadline { return }

  answer: Answer = match job.kind {
    "inquiry" => @inquire(job.reference)
    "reversal" => @reverse(job.reference)
    else => @top_up(job.reference, job.guarantee)
  }

  if Sim.below(2) == 0 {
    @held_reports.push(Report { reference: job.reference, job: job.number, answer, note: "" })
  }
}

fn World.top_up(edit self, reference: Reference, guarantee: Seconds?) -> Answer {
  if edit @books.get(reference) is some(known) {
    is_remembered = [@first_guarantees.get(reference) else 0, guarantee else 0].all(seconds => {
      seconds > 0 and @now <= known.at + Duration.from_seconds(seconds)
    })

    if is_remembered or known.status is not :credited { return known.first_answer }
    known.credits += 1
    return :credited
  }

  @books[reference] = if Sim.below(2) == 0 {
    Transaction { status: :credited, first_answer: :credited, at: @now, credits: 1 }
  } else {
    Transaction { status: :failed, first_answer: :failed, at: @now, credits: 0 }
  }

  @inquire(reference)
}

fn World.inquire(self, reference: Reference) -> Answer {
  known = @books.get(reference) else return :not_found
  Answer.from_name(known.status.name) else panic("each status is an answer")
}

fn World.reverse(edit self, reference: Reference) -> Answer {
  if @inquire(reference) is :reversed { return :reversed }
  if @inquire(reference) is :failed or Sim.below(3) == 0 { return :refused }

  if @listed.has(reference) { @has_reversed_a_listing = true }
  first_answer: Answer = @books.get(reference)?.first_answer else :failed
  @books[reference] = Transaction { status: :reversed, first_answer, at: @now, credits: 0 }
  :reversed
}

fn World.upload_statement(edit self) {
  var statement = Statement { carrier: "mtn", day: time.date(@now), entries: [] }
  for reference, known in @books {
    if not @listed.add(reference) { continue }
    shown: CarrierWord? = if Sim.below(100) < @percent_named { "{reference}" } else { none }
    entry = Entry { at: known.at, reference: shown, phone, amount: 5, status: known.status }
    statement.entries.push(("T-{reference}", entry))
  }

  reply = matching.take_statement(edit @state, statement, @actor())
  expect reply.ends_with("stray=0") or statement.entries.any(((_, it)) => it.reference is none)
}

// Staff find out which attempt a stray is for, which its id gives away.
fn World.assign_stray(edit self) {
  open = @state.strays(none, 99)
  if open.is_empty() { return }
  (key, _) = sim.one_of(open)
  reference = Reference.read(key.1.trim_prefix("T-")) else panic("not a line of ours")
  expect strays.assign(edit @state, key, reference, @actor()).starts_with("OK")
}

fn draw_carrier() -> Carrier {
  Carrier {
    takes_inquiries: Sim.below(2) == 0,
    takes_reversals: Sim.below(2) == 0,
    dedup_seconds: [none, some(100), some(900)][Sim.below(3)],
    timeout_seconds: 30,
    pause_seconds: 1,
  }
}

fn World.change_declaration(edit self) {
  @carrier = draw_carrier()
  @state.declare_carrier("mtn", @carrier)
}

fn World.pass_time(edit self) {
  @now += 20s
  for id in order_ids {
    var tx = saved_state.fake_tx("", @now)
    if @state.order(id).wakes_at() is some(due) and due <= @now {
      timers.wake(edit @state, edit tx, id)
    }
  }
}

fn World.step(edit self) {
  match Sim.below(42) {
    0..=9 => @take_job()
    10..=25 => @pass_time()
    26..=31 => if not @held_jobs.is_empty() {
      @perform(@held_jobs.remove(Sim.below(@held_jobs.size)))
    }
    32..=38 => if not @held_reports.is_empty() {
      report = @held_reports.remove(Sim.below(@held_reports.size))
      expect connectors.answer(edit @state, "mtn", report, @actor()) == "OK"
    }
    39 => @upload_statement()
    40 => @assign_stray()
    else => if Sim.below(3) == 0 { @change_declaration() }
  }
}

fn World.check(self) {
  for id in order_ids {
    credits =
      @books.map((reference, known) => if reference.order == id { known.credits } else { 0 }).sum()
    expect credits <= 1

    order = @state.order(id)
    if order.outcome is some(outcome) {
      expect credits == if outcome is :credited { 1 } else { 0 }
    }

    expect order.status() != "conflict" or @has_reversed_a_listing

    for index, attempt in order.attempts {
      if attempt.listing is some(listing) { expect listing.line == "T-{id}.{index + 1}" }
    }

    // No order is forgotten: something is always due to happen to it, or a person can see it.
    expect order.outcome is not none
      or order.queued_since() is not none
      or order.wakes_at() is not none
      or @state.cases(none, 9).any(((case_id, _)) => case_id == id)
  }
}

fn play_one_world() {
  var world = World { carrier: draw_carrier(), percent_named: sim.one_of([0, 50, 100]) }
  world.state.declare_carrier("mtn", world.carrier)
  for id in order_ids {
    purchase = Purchase { carrier: "mtn", phone, amount: 5 }
    _ = shop.place_order(edit world.state, id, purchase, world.actor())
  }

  for _ in 0..150 {
    world.step()
    world.check()
  }
}

test "whatever is lost or late, no phone is credited twice, and each outcome is the truth" {
  set_time_limit(120s)
  simulate(() => {
    for _ in 0..10 { play_one_world() }
  })
}
