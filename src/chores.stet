// Results come in over a week from different people, so each is shown what's waiting for them.
import server/backend { Now, User }
import ./access { Actor }
import ./ledger
import ./melt { Melt }
import ./state { State }

pub type ChoreKind =
  | weigh_ingots
  | weigh_castings
  | finish_weighing
  | chase_weights
  | finish_for_crew
  | inspect
  | sign_off

// `crew_name` lists all of the melt's crews, if the chore isn't for one part.
pub data Chore { number: Int, crew_name: Text, kind: ChoreKind }

// Lists the oldest melt's first.
export query mine(user: User, now: Now, db: State) -> List<Chore> {
  actor = access.reader(user)
  var chores = List<Chore>()
  for row in db.melts.all() {
    saved = row.value()
    if saved.is_settled() { continue }
    if saved.figures.furnace.ingots is none
        and access.permission(db, actor, now, saved, :change_furnace) is :enter {
      crew_name = saved.parts.map(part => ledger.crew_name(db, part)).join(", ")
      chores.push(Chore { number: row.key(), crew_name, kind: :weigh_ingots })
    }

    for index, part in saved.parts {
      for kind in due_for(db, actor, now, saved, index) {
        chores.push(Chore { number: row.key(), crew_name: ledger.crew_name(db, part), kind })
      }
    }
  }

  chores
}

// Lists what one part is waiting for this person to do.
fn due_for(db: State, actor: Actor, now: Moment, saved: Melt, part: Int) -> List<ChoreKind> {
  reached = saved.pour(part).stage()
  var due = List<ChoreKind>()
  if reached is :weighing and access.permission(db, actor, now, saved, :weigh(part)) is :enter {
    due.push(if saved.figures.has_casting(part) { :finish_weighing } else { :weigh_castings })
  }

  // Otherwise a crew could keep a bad pour out of its score by never weighing it.
  if reached is :weighing
      and saved.is_overdue(now)
      and access.is_outside_inspector(db, actor, saved, part) {
    due.push(if saved.figures.is_shared() { :finish_for_crew } else { :chase_weights })
  }

  if saved.figures.awaits_inspection(part)
      and access.permission(db, actor, now, saved, :inspect(part)) is :enter {
    due.push(:inspect)
  }

  if reached is :sign_off and access.permission(db, actor, now, saved, :sign_off(part)) is :enter {
    due.push(:sign_off)
  }

  due
}
