// The stored data, and the rules that every change to it has to follow.
import server/saved_state
import server/store
import ./carriers { Carrier }
import ./names { CarrierName }

pub type State { carriers: store.Table<CarrierName, Carrier> = store.Table() }

pub State is store.Tables

pub const database = saved_state.Database<State>.new()

pub State is saved_state.Stored {
  fn rules(_before: State, _after: State, edit _tx: saved_state.Tx) {}
}

pub fn State.declare_carrier(edit self, name: CarrierName, carrier: Carrier) {
  @carriers.put(name, carrier)
}
