// The jobs that people do, each with the allowance that comes with it.
import calls { Edit }
import fields
import unicode
import server/backend { Tx, User }
import ../share/garments { Allowance }
import ./access
import ./state { JobName, State }

pub data Job { name: JobName, allowance: Allowance }
pub data ListedJob { key id: Text, job: Job }

pub ListedJob is fields.Fields

fn shown(job: state.Job) -> Job { Job { name: job.name, allowance: job.allowance } }

export query list(user: User, db: State) -> List<ListedJob> {
  access.viewer(user).check_supervises()
  listed = db.jobs.all().map(row => ListedJob { id: row.key(), job: shown(row.value()) })
  listed.sorted_by(it => unicode.name_key(it.job.name))
}

export mutation add(edit db: State, edit tx: Tx, job: Job) -> Text {
  access.author(tx).check_supervises()
  id = tx.new_id()
  save(edit db, id, job)
  id
}

export mutation update(edit db: State, edit tx: Tx, id: Text, change: Edit<Job>) -> Job {
  access.author(tx).check_supervises()
  job = change.over(shown(find(db, id)))
  save(edit db, id, job)
  job
}

pub fn find(db: State, id: Str) -> state.Job {
  db.jobs.get(id) else fail calls.not_found("That job has been removed.")
}

fn save(edit db: State, id: Str, job: Job) {
  for row in db.jobs.all() {
    if row.key() != id and unicode.name_key(row.value().name) == unicode.name_key(job.name) {
      fail calls.invalid("There's already a job with that name.", field: "name")
    }
  }

  db.jobs.put(id, state.Job { name: job.name, allowance: job.allowance })
}
