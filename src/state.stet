// What the server saves, and the rules that it follows. Rows are held in memory, and each change is
// synced to a log on disk before the reply is sent.
import time
import server/members
import server/saved_state
import server/store
import ../share/tariff { Tariff }
import ./roles { Role }

// A form shows the message that follows each `where`.
pub type UserName = Text
  where not it.is_blank() and it.char_count() <= 100, "Enter a name of up to 100 characters."

pub data SavedTariff { tariff: Tariff, set_by: Text, set_at: Moment }

pub type State {
  // By user id. Show these to others, and not email addresses.
  pub names: store.Table<Text, UserName> = store.Table(),
  // By the first day that each is in force.
  pub tariffs: store.Table<time.Date, SavedTariff> = store.Table(),
}

pub State is store.Tables

pub const database = saved_state.Database<State>.new()

// Users sign in with an email address that they've shown is theirs. Their session is in a cookie.
pub const store_options: saved_state.Options = saved_state.Options {
  members: members.Options {
    token_transport: :cookie,
    names: :confirmed_emails,
    // So that a supervisor who leaves can be removed by another.
    top_role: Role.supervisor.rank(),
  },
}

pub State is saved_state.Stored {
  keeps_members = true
  keeps_jobs = true
  staff_role = Role.clerk.rank()  // The lowest rank for an export that takes `Staff`.

  // This runs after every change. If a rule is broken, nothing is saved.
  fn rules(before: State, after: State, edit tx: saved_state.Tx) {
    State { names, tariffs } = after
    is_supervisor = tx.role >= Role.supervisor.rank()

    only_own_name = names.all_changes(before.names, (member_id, _, _) => member_id == tx.user_id)
    tx.guard_rule(
      "only staff can set someone else's name",
      only_own_name or tx.role >= Role.clerk.rank(),
    )

    fares_are_kept = tariffs.all_changes(before.tariffs, (_, _, _) => is_supervisor)
    kept_fares = tx.keeps_rule("only a supervisor changes the fares", fares_are_kept)
    proved require kept_fares
  }
}
