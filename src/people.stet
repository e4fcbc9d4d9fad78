// What supervisors do to other people's accounts. They can demote or disable each other too. Nobody
// can do that to themselves, so a supervisor is always left.
//
// Nothing here sets a password or an address, since whoever can do that can sign in as anyone, and
// read what's private to them. People choose their own passwords, by a link that's mailed to them.
import calls { Edit }
import fields
import unicode
import server/backend { After, Staff, Tx }
import server/members
import server/password_reset
import ./access
import ./account
import ./account { UserName }
import ./account_mail
import ./jobs
import ./roles
import ./roles { Role }
import ./settling
import ./state { database, State }

// If the role went to whoever joined first, a stranger could take over a new server. If no
// supervisor can sign in, a new ADMIN_EMAIL adds another, who can then disable the old ones.
pub fn add_first_supervisor() {
  members.add_admin_from_env_with(
    "ADMIN_EMAIL",
    "ADMIN_PASSWORD",
    database,
    Role.supervisor.rank(),
    (draft, member) => { draft.state.names.insert(member.id, "Supervisor") },
  )
}

pub fn has_left(accounts: members.Members, id: Str) -> Bool { accounts.get(id)?.disabled == true }

// The ids of everyone who can be issued to, including those who have only been invited.
pub fn still_here(db: State, accounts: members.Members) -> List<Text> {
  claim every id: Text {
    result.has(id) == (db.names.has(id) and accounts.get(id)?.disabled != true)
  }

  db.names.all().keys().filter(id => not has_left(accounts, id))
}

pub type Status = active | invited | left

pub data Person {
  key id: Text,
  name: UserName,
  email: Text,
  role: Role,
  status: Status,
  may_change: Bool,
}

pub Person is fields.Fields

export query list(staff: Staff) -> List<Person> {
  database.members().list().items.map(member => Person {
    id: member.id,
    name: database.state().names.get(member.id) else "No name",
    email: member.name,
    role: roles.with_rank(member.role),
    status: if member.disabled { :left } else if member.invited { :invited } else { :active },
    may_change: member.id != staff.id,
  })
}

// Adds a member, and mails them a link. Until they've used it, inviting them again sends a new one.
// Checking the mail settings needs a port, which a transaction can't use. So this returns `After`,
// and Invitation's `save` is the transaction.
export mutation invite(
  _: Staff,
  name: UserName,
  email: Text,
  role: Role,
  job_id: Text? = none,
) -> After<Invitation, ()> {
  account_mail.check_can_send()
  After(Invitation { name, email, role, job_id })
}

data Invitation { name: UserName, email: Text, role: Role, job_id: Text? }

Invitation is backend.Change {
  fn save(self, staff: Staff, edit db: State, edit tx: Tx) {
    // Whoever is invited, everyone who was known before keeps their name and their pieces.
    claim every id: Text {
      if (old db).names.has(id) {
        db.names.row(id) == (old db).names.row(id)
          and db.card_of(id).pieces == (old db).card_of(id).pieces
      }
    }

    member = password_reset.invite(edit tx, @email, members.as_staff(staff), database)
    members.set_role(edit tx, member.id, @role.rank(), members.as_staff(staff), database)
    name_invitee(edit db, member.id, @name)

    job_id = @job_id else return
    _ = jobs.find(db, job_id)
    var card = access.card(db, access.author(tx), member.id)
    card.terms.job_id = job_id
    db.save_card(member.id, card)
    settling.settle(edit db, access.author(tx), member.id, db.today(tx.now))
  }
}

// An address that's invited again keeps its record, so the invitation has to be for the same
// person.
fn name_invitee(edit db: State, id: Str, name: UserName) {
  known = db.names.get(id) else return db.names.insert(id, name)
  if unicode.name_key(known) != unicode.name_key(name) {
    fail calls.invalid("{known} has already been invited at that address.", field: "email")
  }
}

// Removes someone who hasn't accepted, which ends their link and frees their address.
export mutation withdraw(staff: Staff, edit db: State, edit tx: Tx, id: Text) {
  if not access.card(db, access.author(tx), id).pieces.is_empty() {
    fail calls.invalid("They have a record at the store, so mark them as left instead.")
  }

  members.withdraw_invitation(edit tx, id, members.as_staff(staff), database)
  db.names.remove(id)
  db.cards.remove(id)
  db.waiting.remove(id)
}

export mutation rename(_: Staff, edit db: State, id: Text, change: Edit<UserName>) -> UserName {
  name = change.over(db.names.get(id) else fail calls.not_found())
  db.names.put(id, name)
  name
}

// Returns the names of the invitees who lose their roles because of this.
export mutation set_role(
  staff: Staff,
  edit db: State,
  edit tx: Tx,
  id: Text,
  role: Role,
) -> List<Text> {
  removes_supervisor = role != :supervisor and is_accepted_supervisor(tx.members, id)
  members.set_role(edit tx, id, role.rank(), members.as_staff(staff), database)
  if removes_supervisor { make_invitees_workers(staff, db, edit tx) } else { [] }
}

// For someone who has left. They're signed out and can't sign in. Their record stays, and their
// requests end. Returns the names of the invitees who lose their roles because of this.
export mutation set_disabled(
  staff: Staff,
  edit db: State,
  edit tx: Tx,
  id: Text,
  is_disabled: Bool,
) -> List<Text> {
  if not is_disabled {
    members.enable(edit tx, id, members.as_staff(staff), database)
    return []
  }

  removes_supervisor = is_accepted_supervisor(tx.members, id) and not has_left(tx.members, id)
  members.disable(edit tx, id, members.as_staff(staff), database)
  db.waiting.remove(id)
  if removes_supervisor { make_invitees_workers(staff, db, edit tx) } else { [] }
}

fn is_accepted_supervisor(accounts: members.Members, id: Str) -> Bool {
  accounts.get(id) is some(member) and roles.supervises(member.role) and not member.invited
}

// Any invitation might be to a removed supervisor's second address. That goes for an invitee who is
// marked as left too, since they can be brought back.
fn make_invitees_workers(staff: Staff, db: State, edit tx: Tx) -> List<Text> {
  invitees = tx.members.list().items.filter(it => it.invited and roles.keeps_store(it.role))
  for invitee in invitees {
    members.set_role(edit tx, invitee.id, Role.worker.rank(), members.as_staff(staff), database)
  }

  invitees.map(it => account.name_of(db, it.id)).sorted_by(name => unicode.name_key(name))
}
