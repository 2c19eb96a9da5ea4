// Ends each job's time limit and each pause. The times are saved, so they outlast a restart.
import server/jobs
import server/saved_state { Tx }
import ./names { OrderId }
import ./state { Actor, database, State }

pub fn run() {
  jobs.when_due(database, state => state.orders.times(it => it.wakes), wake)
}

pub fn wake(edit state: State, edit tx: Tx, id: OrderId) {
  state.check_clock(Clock.now())
  var order = state.orders.get(id) else panic("an order that's due exists")
  carrier = state.carrier(order.purchase.carrier) catch _ { panic("a carrier is never removed") }
  event: Text? = if order.stage is :working(_) { "timed out" } else { none }
  order.wake(carrier, tx.now)
  state.save_order(id, order, Actor { name: "-", now: tx.now }, event)
}
