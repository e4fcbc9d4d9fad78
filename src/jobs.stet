// The jobs that people do, each with the allowance that comes with it.
import calls { Edit }
import fields
import unicode
import server/backend { Tx, User }
import ../share/garments { Allowance }
import ./access { Caller }
import ./people
import ./settling
import ./state { database, JobName, State }

pub data Job { name: JobName, allowance: Allowance }
pub data ListedJob { key id: Text, job: Job, people: Int }

pub ListedJob is fields.Fields

fn shown(job: state.Job) -> Job { Job { name: job.name, allowance: job.allowance } }

export query list(user: User) -> List<ListedJob> {
  (viewer, db) = (access.viewer(user), database.state())
  viewer.check_supervises()
  job_ids = job_ids_of(db, viewer, people.still_here(db, database.members()))
  listed = db.jobs.all()
    .to_list()
    .map(((id, job)) => ListedJob { id, job: shown(job), people: job_ids.count(it => it == id) })
  listed.sorted_by(it => unicode.name_key(it.job.name))
}

export mutation add(edit db: State, edit tx: Tx, job: Job) -> Text {
  access.author(tx).check_supervises()
  id = tx.new_id()
  db.jobs.insert(id, checked(db, id, job))
  id
}

export mutation update(edit db: State, edit tx: Tx, id: Text, change: Edit<Job>) -> Job {
  access.author(tx).check_supervises()
  job = change.over(shown(find(db, id)))
  db.jobs.put(id, checked(db, id, job))
  settling.settle_everyone(edit db, access.author(tx), db.today(tx.now))
  job
}

export mutation remove(edit db: State, edit tx: Tx, id: Text) {
  author = access.author(tx)
  author.check_supervises()
  still_here = people.still_here(db, tx.members)
  if job_ids_of(db, author, still_here).has(id) {
    fail calls.invalid("Someone still has that job. Give them another first.")
  }

  db.jobs.remove(id)
  settling.settle_everyone(edit db, author, db.today(tx.now))
}

fn job_ids_of(db: State, caller: Caller, worker_ids: [Text]) -> List<Text> {
  worker_ids.filter_map(id => access.card(db, caller, id).terms.job_id)
}

pub fn find(db: State, id: Str) -> state.Job {
  db.jobs.get(id) else fail calls.not_found("That job has been removed.")
}

fn checked(db: State, id: Str, job: Job) -> state.Job {
  for row in db.jobs.all() {
    if row.key() != id and unicode.name_key(row.value().name) == unicode.name_key(job.name) {
      fail calls.invalid("There's already a job with that name.", field: "name")
    }
  }

  state.Job { name: job.name, allowance: job.allowance }
}
