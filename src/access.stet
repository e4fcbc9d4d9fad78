// Who may see and do what. Queries and mutations ask these functions, and don't test the caller
// themselves.
import calls
import server/backend { Tx, User }
import ./roles

// Whoever is calling. Only this module can make one, so an export can't ask as someone else.
pub check Caller { pub readonly id: Text, pub readonly rank: Int }

pub fn viewer(user: User) -> Caller { Caller { id: user.id, rank: user.role } }

// A mutation's caller comes from its transaction, since that's who `State.rules` judges.
pub fn author(tx: Tx) -> Caller { Caller { id: tx.user_id, rank: tx.role } }

pub fn Caller.keeps_store(self) -> Bool { roles.keeps_store(@rank) }
pub fn Caller.supervises(self) -> Bool { roles.supervises(@rank) }

pub fn Caller.check_keeps_store(self) {
  if not @keeps_store() {
    fail calls.forbidden("That's only for a storekeeper or a supervisor.")
  }
}

pub fn Caller.check_supervises(self) {
  if not @supervises() { fail calls.forbidden("That's only for a supervisor.") }
}
