// Who may see and do what. Queries and mutations get their rows from this module, and don't test
// the caller themselves. An export that takes `Staff` has already refused everyone else.
part access/records    // who sees a resident's profile, history and contacts
part access/orders     // who sees and chooses their deputies
part access/absences   // who records that a deputy is away or back
part access/remarks    // who reads the remark on an absence
part access/questions  // who sees a question
part access/answers    // who answers or withdraws one
part access/refusals   // what they're told if they can't
part access/notes      // who writes, reads and witnesses a note of what a resident said
part access/specs      // the rules as the claims state them

import calls
import server/backend { Staff, Tx, User }
import server/members { Member }
import server/private_rows { Private }
import ../share/authority { Absence, Chain, Deputy, Person, Stamp }
import ../share/subject { Subject }
import ./note_rows { Saying, SpokenAnswer, SpokenNote }
import ./question_rows { Answer, Outcome, Question, Wording }
import ./roles { Role }
import ./rows { Contact, Event, Resident }
import ./state { State }

pub fn is_staff(user: User) -> Bool { user.role >= Role.staff.rank() }
