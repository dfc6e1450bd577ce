// Who may see and do what. Queries and mutations get their rows from these functions, and don't
// test the user themselves. An export that takes `Staff` is only for the office.
import calls
import ./state { Pitch, State }

pub fn pitch(db: State, id: Str) -> Pitch {
  db.pitches.get(id) else fail calls.not_found("There's no such pitch.")
}
