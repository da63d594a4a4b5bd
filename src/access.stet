// Who may do what. Handlers look inside a series' rows only through a Viewer.
import error
import server/http { SignedIn }
import server/private_rows { Private, Reader }
import server/saved_state { Tx }
import ./state { MemberId, Role, SeriesId, SeriesRows, State }

pub type Action = see | officiate | organize

table may(role: Role, action: Action) -> Bool {
  :organizer | _                  => true
  :officer   | :see or :officiate => true
  :sailor    | :see               => true
  _          | _                  => false
}

// One of a series' people.
pub check Viewer { reader: Reader, pub readonly role: Role }

// To anyone but its people, a series doesn't exist.
pub fn viewer_for(state: State, caller: SignedIn<Text>, series: Str) -> Viewer {
  claim succeeds == (state.role(series, caller.id) is not none)
  claim if succeeds { result.reader.owner == series }

  role = error.found(state.role(series, caller.id))
  Viewer { reader: private_rows.read_as(series), role }
}

// The same inside a change, for someone whose role has to allow `action`.
pub fn writer_for(state: State, tx: Tx, series: Str, action: Action) -> Viewer {
  claim succeeds == (state.role(series, tx.user_id) is some(held) and may(held, action))
  claim if succeeds { result.reader.owner == series }

  role = error.found(state.role(series, tx.user_id))
  if not may(role, action) {
    fail error.forbidden("your role in this series doesn't allow that", code: "not_allowed")
  }

  Viewer { reader: private_rows.read_as(series), role }
}

// An outsider gets the same refusal whatever is stored, and so can't tell that the series exists.
pub fn refuses_alike(
  one: State,
  other: State,
  caller: SignedIn<Text>,
  series: Str,
) -> ProofOnly<Bool> fails nothing {
  claim result

  if one.role(series, caller.id) is not none or other.role(series, caller.id) is not none {
    return proof_only(true)
  }

  (first, second) = (refusal(one, caller, series), refusal(other, caller, series))
  proof_only(first is not none and identical(first, second))
}

fn refusal(state: State, caller: SignedIn<Text>, series: Str) -> error.Error? {
  _ = viewer_for(state, caller, series) catch e { return e }
  none
}

// Anyone may leave a series, and only an organizer may remove someone else.
pub fn action_to_remove(tx: Tx, member: MemberId) -> Action {
  if member == tx.user_id { :see } else { :organize }
}

// Fails with 404 if the row is missing, or is in another series.
pub fn Viewer.open<T: Copy + Owned>(self, stored: Private<T>?) -> T {
  error.found(error.found(stored).read(@reader))
}

pub fn Viewer.seal<T>(self, take row: T) -> Private<T> { Private(@reader.owner, row) }

pub fn Viewer.key(self, id: Str) -> (SeriesId, Text) { (@reader.owner, id) }

pub fn Viewer.row<T: Copy + Owned>(self, rows: SeriesRows<T>, id: Str) -> T {
  @open(rows.get(@key(id)))
}

pub spec fn Viewer.opened<T: Copy + Owned>(self, rows: SeriesRows<T>, id: Text) -> T? {
  stored = try rows.row((@reader.owner, id))
  stored.read(@reader)
}

// The series' rows by id, in the order that they were created.
pub fn Viewer.rows<T: Copy + Owned>(self, rows: SeriesRows<T>) -> Map<Text, T> {
  claim every id: Text { identical(result.get(id), @opened(rows, id)) }

  claim every id: Text {
    result.has(id) == (rows.row((@reader.owner, id)) is not none)
  }

  var found = Map<Text, T>()
  for row in rows.all().under(@reader.owner) {
    invariant every id: Text {
      if _rest.rows_left().has((@reader.owner, id)) {
        not found.has(id)
      } else {
        identical(found.get(id), @opened(rows, id))
          and found.has(id) == (rows.row((@reader.owner, id)) is not none)
      }
    }

    found[row.key().1] = row.value().read(@reader) else panic("a row is private to its own series")
  }

  found
}
