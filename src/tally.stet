// Decides whether loose strays add up: whether each could be the line of a different attempt, and
// agree with it. That can be impossible even though no one stray can be matched, as when there are
// two credits for two attempts, and one of those is said to have failed.
import graph
import ./orders { Order }
import ./statements { Entry }
import ./terms

// An attempt, by its order's position in a list and its own in that order.
pub data Slot { order: Int, attempt: Int }

// Returns an attempt for each entry, if they add up. They and the orders are for one purchase.
pub fn explain(entries: [Entry], twins: [Order]) -> List<Slot>? {
  claim if result is some(slots) {
    slots.size == entries.size and every i in 0..slots.size {
      terms.could_be_for(entries[i], twins, slots[i]) and every j in 0..i { slots[j] != slots[i] }
    }
  }

  // A credit is never put down to an attempt that could be sent again.
  claim if result is some(slots) {
    every i in 0..slots.size {
      if entries.get(i)?.status == :credited {
        twins.get(slots[i].order) is some(order)
          and order.attempts.get(slots[i].attempt) is some(attempt)
          and not terms.has_proof_of_failure(attempt)
      }
    }
  }

  slots = try propose(entries, twins)
  if not is_explanation(slots, entries, twins) { panic("the search gave a wrong pairing") }
  slots
}

fn propose(entries: [Entry], twins: [Order]) -> List<Slot>? {
  var slots = List<Slot>()
  for order, twin in twins {
    for attempt in 0..twin.attempts.size { slots.push(Slot { order, attempt }) }
  }

  // The graph's nodes are the entries, and then the slots.
  var edges = List<(Int, Int)>()
  for i, entry in entries {
    for j, slot in slots {
      if can_take(twins, slot, entry) { edges.push((i, entries.size + j)) }
    }
  }

  network = graph.Network.undirected(entries.size + slots.size, edges)
    else panic("each edge joins two of the nodes")
  partners = network.maximum_matching()
  var chosen = List<Slot>()
  for partner in partners[..entries.size] { chosen.push(slots[Int(try partner) - entries.size]) }
  chosen
}

fn is_explanation(slots: [Slot], entries: [Entry], twins: [Order]) -> Bool {
  slots.size == entries.size and every i in 0..slots.size {
    can_take(twins, slots[i], entries[i]) and every j in 0..i { slots[j] != slots[i] }
  }
}

fn can_take(twins: [Order], slot: Slot, entry: Entry) -> Bool {
  order = twins.get(slot.order) else return false
  can_explain(order, slot.attempt, entry)
}

// Whether the entry could be the line of the order's attempt at this index.
pub fn can_explain(order: Order, index: Int, entry: Entry) -> Bool {
  attempt = order.attempts.get(index) else return false
  attempt.listing is none
    and entry.sending_period().has_sending_of(attempt)
    and not order.contradicts(index, entry.status)
}
