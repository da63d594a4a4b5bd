// The stored data, and the rules that every change to it has to pass.
import server/private_rows { Private }
import server/saved_state { Tx }
import server/store
import ./names { Name }

pub type SeriesId = Text
pub type MemberId = Text

pub data Series { name: Name, creator: MemberId }

pub data SeriesIndexes { creator: store.Index<MemberId> }

pub SeriesIndexes is store.Indexes<SeriesId, Private<Series>> {
  fn add_keys(edit self, _id: SeriesId, stored: Private<Series>) {
    @creator.add(stored.read_for_index(@creator).creator)
  }
}

// Every row is private to the series that it's in.
pub type State {
  pub series: store.Table<SeriesId, Private<Series>, store.InMemory, SeriesIndexes> = store.Table(),
}

pub State is store.Tables

pub const database = saved_state.Database<State>.new()

pub State is saved_state.Stored {
  keeps_members = true

  // This runs after every change, whichever route made it. If a rule is broken, nothing is saved.
  fn rules(before: State, after: State, edit tx: Tx) {
    State { series } = after  // A new table won't compile until it's listed here.

    tx.guard_rule(
      "a row is private to its own series",
      series.all_changes(before.series, (id, _, row) => {
        row is not some(stored) or stored.owner == id
      }),
    )

    tx.guard_rule(
      "a member creates at most 100 series",
      series.count_by(it => it.creator, tx.user_id) <= 100,
      message: "You can have created at most 100 series.",
    )
  }
}
