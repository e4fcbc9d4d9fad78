// What the server saves, and the rules that every change has to follow. Rows are held in memory,
// and each change is synced to the disk before the reply is sent.
import server/members
import server/saved_state
import server/store
import ../share/garments { Allowance }
import ./roles
import ./roles { Role }

pub type UserName = Text
  where not it.is_blank() and it.char_count() <= 100, "Enter a name of up to 100 characters."

pub type JobName = Text
  where not it.is_blank() and it.char_count() <= 40, "Enter a name of up to 40 characters."

pub data Job { name: JobName, allowance: Allowance }

pub type State {
  pub names: store.Table<Text, UserName> = store.Table(),  // by account id
  pub jobs: store.Table<Text, Job> = store.Table(),        // by id
}

pub State is store.Tables

pub const database = saved_state.Database<State>.new()

// Users sign in with an email address that they've shown is theirs. Their session is in a cookie.
pub const store_options: saved_state.Options = saved_state.Options {
  members: members.Options {
    token_transport: :cookie,
    names: :confirmed_emails,
    top_role: Role.supervisor.rank(),  // so that a supervisor who leaves can be removed by another
  },
}

pub State is saved_state.Stored {
  keeps_members = true
  keeps_jobs = true
  staff_role = Role.supervisor.rank()  // Only a supervisor can call an export that takes `Staff`.

  // This runs after every change, whichever mutation made it. If a rule is broken, nothing is
  // saved. Each `proved require` has `stet prove` show that no mutation ever breaks that one.
  fn rules(before: State, after: State, edit tx: saved_state.Tx) {
    State { names, jobs } = after
    is_supervisor = roles.supervises(tx.role)

    is_joining = names.all_changes(before.names, (id, was, _) => id == tx.user_id and was is none)
    tx.guard_rule("only a supervisor changes a name", is_supervisor or is_joining)

    same_jobs = jobs.all_changes(before.jobs, (_, _, _) => false)
    kept_jobs = tx.keeps_rule("only a supervisor changes a job", is_supervisor or same_jobs)
    proved require kept_jobs
  }
}
