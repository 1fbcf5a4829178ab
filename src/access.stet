// Who may see and do what. Queries and mutations get their rows from these functions, and don't
// test the caller themselves. An export that takes `Staff` has already refused everyone else.
import server/backend { Staff }
import ./rows { Resident }
import ./state { State }

// Every resident, with their id.
pub fn residents(db: State, _staff: Staff) -> List<(Text, Resident)> {
  db.residents.all().to_list()
}
