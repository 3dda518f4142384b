// The stored data, and the rules that every change to it has to pass.
import server/saved_state { Tx }
import server/store
import ./names { CityName }

const max_cities = 1_000

pub data City { name: CityName }

pub type State { pub cities: store.Table<Text, City> = store.Table() }
pub State is store.Tables

pub const database = saved_state.Database<State>.new()

pub State is saved_state.Stored {
  // Breaking a rule that has a message gets 409. Routes rely on those, and don't test them again.
  fn rules(_before: State, after: State, edit tx: Tx) {
    // A new table won't compile until it's listed here.
    State { cities } = after

    tx.guard_rule(
      "the quota of cities",
      cities.size() <= max_cities,
      message: "There are too many cities.",
    )
  }
}
