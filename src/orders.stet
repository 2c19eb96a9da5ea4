// One order, and the rules for changing it. Other modules can't write its fields.
import server/store
import ./names { Amount, CarrierName, Phone }

pub data Purchase { carrier: CarrierName, phone: Phone, amount: Amount }

pub type Stage = ready(since: Moment)  // It's in the queue, for a connector to take.

pub type Order { pub readonly purchase: Purchase, pub readonly stage: Stage }

pub Order is store.Row

pub fn Order.new(purchase: Purchase, now: Moment) -> Order {
  Order { purchase, stage: :ready(now) }
}

// One word for where the order stands.
pub fn Order.status(self) -> Text {
  match @stage {
    :ready(_) => "queued"
  }
}
