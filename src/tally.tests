import ./attempts { Answer, LineStatus }
import ./carriers { Carrier }
import ./fixtures { new_entry, purchase, start }

// An order that was sent at this hour, and got this answer.
fn sent(hour: Int, answer: Answer) -> Order {
  now = start + 1h * hour
  var order = Order(purchase, now)
  _ = order.start_job(Carrier {}, now)
  _ = order.record_answer(1, 1, answer, Carrier {}, now)
  order
}

fn listed(hour: Int, status: LineStatus) -> Entry { new_entry(none, status, start + 1h * hour) }

// Which of the orders each entry is paired with.
fn pair(entries: [Entry], twins: [Order]) -> List<Int>? {
  (try explain(entries, twins)).map(slot => slot.order)
}

test "each stray needs an attempt of its own that agrees with it" {
  twins = [sent(0, :credited), sent(0, :failed)]
  expect pair([], twins) is some([])
  expect pair([listed(0, :failed), listed(0, :credited)], twins) is some([1, 0])
  expect pair([listed(0, :credited), listed(0, :credited)], twins) is none
  expect pair([listed(0, :credited)], []) is none
}

test "an attempt that two strays could have goes to the one that has no other" {
  twins = [sent(0, :unknown), sent(0, :credited)]
  expect pair([listed(0, :credited), listed(0, :failed)], twins) is some([1, 0])
}

test "an attempt doesn't explain a line from before it was sent, or from over a day later" {
  twins = [sent(0, :unknown), sent(1, :failed)]
  expect pair([listed(0, :credited), listed(1, :failed)], twins) is some([0, 1])
  expect pair([listed(0, :failed), listed(1, :credited)], twins) is none
  expect pair([listed(24, :credited)], twins) is some([0])
  expect pair([listed(25, :credited)], twins) is none
}

test "an attempt doesn't explain a line that goes against a ruling" {
  var order = sent(0, :unknown)
  order.resolve(:failed, start)
  expect pair([listed(0, :reversed)], [order]) is some([0])
  expect pair([listed(0, :credited)], [order]) is none
}
