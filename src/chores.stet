// Results come in over a week from different people, so each is shown what's waiting for them.
import server/backend { Now, User }
import ./access { Actor, Job }
import ./ledger
import ./melt { Melt }
import ./state { State }

pub type ChoreKind =
  | weigh_ingots
  | weigh_castings
  | finish_weighing
  | chase_weights
  | finish_for_crew
  | inspect
  | sign_off

// `crew_name` lists all of the melt's crews, if the chore isn't for one part.
pub data Chore { number: Int, crew_name: Text, kind: ChoreKind }

// Lists the oldest melt's first.
export query mine(user: User, now: Now, db: State) -> List<Chore> {
  actor = access.reader(user)
  var chores = List<Chore>()
  for row in db.melts.all() {
    saved = row.value()
    if saved.is_settled() { continue }
    if saved.figures.furnace.ingots is none
        and access.permission(db, actor, saved, none, :furnace) is :enter {
      crew_name = saved.parts.map(part => ledger.crew_name(db, part)).join(", ")
      chores.push(Chore { number: row.key(), crew_name, kind: :weigh_ingots })
    }

    for index, part in saved.parts {
      for (kind, job) in due_for(saved, index, now) {
        if access.permission(db, actor, saved, index, job) is :enter {
          chores.push(Chore { number: row.key(), crew_name: ledger.crew_name(db, part), kind })
        }
      }
    }
  }

  chores
}

// Lists what one part is waiting for. Each chore goes to whoever may do the job that's beside it.
fn due_for(saved: Melt, part: Int, now: Moment) -> List<(ChoreKind, Job)> {
  (reached, is_shared) = (saved.stage_of(part), saved.figures.is_shared())
  var due = List<(ChoreKind, Job)>()
  if reached is :weighing {
    has_begun = saved.figures.has_casting(part)
    due.push((if has_begun { :finish_weighing } else { :weigh_castings }, :weigh))

    // Otherwise a crew could keep a bad pour out of its score by never weighing it.
    if saved.is_overdue(now) {
      due.push((if is_shared { :finish_for_crew } else { :chase_weights }, :sign_off))
    }
  }

  if saved.figures.awaits_inspection(part) { due.push((:inspect, :inspect)) }
  if reached is :sign_off { due.push((:sign_off, :sign_off)) }
  due
}
