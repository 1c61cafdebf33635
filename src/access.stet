// Who may do what. Everyone who is signed in may read the whole board, so this is about changes.
import calls
import server/backend { Tx, User }
import ./roles { Role }
import ./state { Crew, State }

// The person who is asking.
pub data Actor { id: Text, role: Role }

pub fn reader(user: User) -> Actor { Actor { id: user.id, role: roles.with_rank(user.role) } }

// A mutation goes by its transaction's user, since that's who `State.rules` judges.
fn writer(tx: Tx) -> Actor { Actor { id: tx.user_id, role: roles.with_rank(tx.role) } }

pub fn Actor.may_manage_crews(self) -> Bool { @role is :technician }

pub fn check_manages_crews(tx: Tx) {
  if not writer(tx).may_manage_crews() {
    fail calls.forbidden("Only the technician can make or change a crew.")
  }
}

pub fn crew(db: State, id: Str) -> Crew {
  db.crews.get(id) else fail calls.not_found("There's no such crew.")
}
