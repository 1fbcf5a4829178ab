// What the server saves. Rows are held in memory, and each change is synced to a log on disk before
// the reply is sent. rules.stet has the rules that every change has to follow.
part rules

import server/members
import server/saved_state { Tx }
import server/store
import ./roles { Role }
import ./rows { Resident, UserName }

pub type State {
  // By account id. Show these to others, and not email addresses.
  pub names: store.Table<Text, UserName> = store.Table(),
  pub residents: store.Table<Text, Resident> = store.Table(),  // by account id
}

pub State is store.Tables

pub const database = saved_state.Database<State>.new()

// Users sign in with an email address that they've shown is theirs. Their session is in a cookie.
pub const store_options: saved_state.Options = saved_state.Options {
  members: members.Options {
    token_transport: :cookie,
    names: :confirmed_emails,
    top_role: Role.admin.rank(),  // so that a manager who leaves can be removed by another
  },
}

pub State is saved_state.Stored {
  keeps_members = true
  keeps_jobs = true
  staff_role = Role.staff.rank()  // The lowest rank for an export that takes `Staff`.

  // This runs after every change, whichever mutation or job made it. If a rule is broken, nothing
  // is saved. A rule with a `proved require` is also proved: no mutation or job can break it.
  fn rules(before: State, after: State, edit tx: Tx) {
    // A new table won't compile until it's listed here, as a reminder to give it a rule.
    State { names: _, residents: _ } = after

    tx.guard_rule("only staff set someone else's name", only_staff_name_others(before, after, tx))

    kept_residents =
      tx.keeps_rule("only staff add residents", only_staff_add_residents(before, after, tx))
    proved require kept_residents
  }
}

pub fn State.name_of(self, id: Str) -> Text { @names.get(id) else "" }
