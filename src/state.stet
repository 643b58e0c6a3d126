// What the server saves, and the rules that it follows. Rows are held in memory, and each change is
// synced to a log on disk before the reply is sent.
import server/members
import server/saved_state
import server/store
import ./pool { Group, GroupIndexes }
import ./roles { Role }

// A form shows the message that follows each `where`.
pub type UserName = Text
  where not it.is_blank() and it.char_count() <= 100, "Enter a name of up to 100 characters."

pub type State {
  pub names: store.Table<Text, UserName> = store.Table(),  // by user id

  // By id, which is the order in which they were entered.
  pub groups: store.Table<Text, Group, store.InMemory, GroupIndexes> = store.Table(),
}

pub State is store.Tables

pub const database = saved_state.Database<State>.new()

// Users sign in with an email address that they've shown is theirs. Their session is in a cookie.
pub const store_options: saved_state.Options = saved_state.Options {
  members: members.Options {
    token_transport: :cookie,
    names: :confirmed_emails,
    top_role: Role.admin.rank(),  // so that an admin who leaves can be removed by another
  },
}

pub State is saved_state.Stored {
  keeps_members = true
  keeps_jobs = true
  staff_role = Role.instructor.rank()  // The lowest rank for an export that takes `Staff`.

  // This runs after every change, and nothing is saved if a rule is broken. `stet prove` shows that
  // no mutation can break one that has a `proved require`.
  fn rules(before: State, after: State, edit tx: saved_state.Tx) {
    State { names, groups } = after
    is_instructor = tx.role >= Role.instructor.rank()

    only_own_name = names.all_changes(before.names, (member_id, _, _) => member_id == tx.user_id)
    tx.guard_rule("only an instructor can set someone else's name", only_own_name or is_instructor)

    is_same_pool = groups.all_changes(before.groups, (_, _, _) => false)
    kept_pool = tx.keeps_rule("only an instructor changes the pool", is_instructor or is_same_pool)
    proved require kept_pool
  }
}
