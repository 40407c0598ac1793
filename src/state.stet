// What the server saves, and the rules that every change has to follow. The game's tables are
// private to this module: access.stet reads them for the team, and edits.stet changes them.
part access
part edits

import calls
import unicode
import server/backend { User }
import server/members
import server/saved_state { Tx }
import server/store
import ./roles { Role }
import ./rows { Fighter, FighterIndexes, Profile, UserName }

pub type State {
  // By user id. Show these to others, and not email addresses.
  pub names: store.Table<Text, UserName> = store.Table(),

  // By id, which counts up from 1.
  fighters: store.Table<Int, Fighter, store.InMemory, FighterIndexes> = store.Table(),
}

pub State is store.Tables

pub const database = saved_state.Database<State>.new()

// Users sign in with an email address that they've shown is theirs. Their session is in a cookie.
pub const store_options: saved_state.Options = saved_state.Options {
  members: members.Options {
    token_transport: :cookie,
    names: :confirmed_emails,
    top_role: Role.lead.rank(),  // so that a lead who leaves can be removed by another
  },
}

pub State is saved_state.Stored {
  keeps_members = true
  keeps_jobs = true
  staff_role = Role.lead.rank()  // The lowest rank for an export that takes `Staff`.

  // This runs after every change, and nothing is saved if a rule is broken. Each `proved require`
  // also shows that no mutation can break its rule.
  fn rules(before: State, after: State, edit tx: Tx) {
    State { names, fighters } = after

    only_own_name = names.all_changes(before.names, (member_id, _, _) => member_id == tx.user_id)
    tx.guard_rule(
      "only a lead can set someone else's name",
      only_own_name or tx.role >= Role.lead.rank(),
    )

    roster_is_designed = fighters.all_changes(before.fighters, (_, _, fighter) => {
      tx.role >= Role.designer.rank() and fighter is not none
    })

    kept_roster =
      tx.keeps_rule("only a designer edits a fighter, and nobody erases one", roster_is_designed)
    proved require kept_roster
  }
}
