// Keeps its own record of what the server has been told and what it has handed out, and holds the
// server to the rules. It doesn't rely on anyone having told the truth.
import ./attempts { Answer, LineStatus }
import ./names { Reference }
import ./orders { Outcome }
import ./shop
import ./staff
import ./state { State }

pub type Witness {
  // For each attempt, what answers and the lines that name it have said.
  reports: Map<Reference, Set<Text>> = Map(),
  credit_lines: Set<Text> = Set(),  // Those that haven't been dismissed.
  conflicts: Set<Text> = Set(),     // The orders that are in conflict, and await a ruling.
  stopped: Set<Text> = Set(),       // Those that mustn't have another job.
  outcomes: Map<Text, Outcome> = Map(),
  has_seen_conflict: Bool = false,
}

pub fn Witness.new() -> Witness { Witness {} }

fn Witness.was_said(self, reference: Reference, words: [Str]) -> Bool {
  words.any(word => @reports[reference].has(word))
}

fn Witness.has_failed(self, reference: Reference) -> Bool {
  @was_said(reference, ["failed", "declined", "reversed"])
}

pub fn Witness.see_job(edit self, kind: Str, reference: Reference) {
  expect not @stopped.has(reference.order)
  expect @reports.has(reference) == (kind != "topup")
  if kind != "topup" { return }
  expect @reports.all((earlier, _) => earlier.order != reference.order or @has_failed(earlier))
  @reports[reference] = Set()
}

pub fn Witness.see_answer(edit self, reference: Reference, answer: Answer) {
  if answer is not :unknown | :not_found { @see_report(reference, answer.name) }
}

// A new line, or one that staff have assigned.
pub fn Witness.see_line(edit self, id: Str, reference: Reference?, status: LineStatus) {
  if status is :credited { @credit_lines.add(id) }
  if reference is some(named) { @see_report(named, status.name) }
}

fn Witness.see_report(edit self, reference: Reference, word: Str) {
  if not @reports[reference].add(word) { return }
  if @was_said(reference, ["credited"]) and @was_said(reference, ["failed", "declined"]) {
    @conflicts.add(reference.order)
  }
}

pub fn Witness.see_dismissal(edit self, id: Str) { @credit_lines.swap_remove(id) }

pub fn Witness.see_ruling(edit self, id: Str, outcome: Outcome) {
  @conflicts.swap_remove(id)
  @outcomes[id] = outcome
}

// A cancel that was confirmed. Unless staff have decided the order, no credit may be left.
pub fn Witness.see_cancel(edit self, id: Str) {
  expect not @conflicts.has(id)
  expect @outcomes.get(id) == :failed
    or @reports.all((reference, _) => reference.order != id or @has_failed(reference))
  @stopped.add(id)
  @outcomes[id] = :failed
}

pub fn Witness.check(edit self, state: State, ids: [Text]) {
  (cases, owed) = (staff.cases(state, none), shop.outcomes(state))
  for id in ids {
    order = state.order(id)
    status = order.status()
    expect status == "conflict" or not @conflicts.has(id)
    expect cases.contains("\n{id} ")
      == (status is "conflict" | "unresolved" | "overdue" | "unlisted")

    // The shop never acknowledges anything here.
    told: Text = if status == "unlisted" { "credited" } else { status }
    expect owed.contains("\n{id} {order.revision} {told}") == (told is "credited" | "failed")
    if @outcomes.get(id) is some(outcome) { expect order.outcome == outcome }

    if order.outcome is some(outcome) { @outcomes[id] = outcome }
    if told is "conflict" | "credited" | "failed" { @stopped.add(id) }
    if status == "conflict" {
      @conflicts.add(id)
      @has_seen_conflict = true
    }
  }

  // Whichever attempts the credits are for, there can't be more than could have succeeded.
  expect @has_seen_conflict
    or @credit_lines.size <= @reports.count((reference, _) => not @has_failed(reference))
}
