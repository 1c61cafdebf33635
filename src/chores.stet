// Results come in over a week from different people, so each is shown what's waiting for them.
import time
import server/backend { Now, User }
import ./access { Actor, Job }
import ./ledger
import ./melt { Melt }
import ./state { State }

pub type ChoreKind = weigh_ingots | weigh_castings | chase_weights | inspect | sign_off

pub data Chore { number: Int, crew_name: Text, kind: ChoreKind }

// Lists the oldest melt's first.
export query mine(user: User, now: Now, db: State) -> List<Chore> {
  var chores = List<Chore>()
  for row in db.melts.all() {
    saved = row.value()
    for kind in waiting_for(db, access.reader(user), saved, time.date(now)) {
      chores.push(Chore {
        number: row.key(),
        crew_name: ledger.crew_name(db, saved.parts[0]),
        kind,
      })
    }
  }

  chores
}

fn waiting_for(db: State, actor: Actor, saved: Melt, today: time.Date) -> List<ChoreKind> {
  ChoreKind.all.filter(
    kind => is_due(kind, saved, today)
      and access.permission(db, actor, saved, 0, job_for(kind)) is :enter
  )
}

fn is_due(kind: ChoreKind, saved: Melt, today: time.Date) -> Bool {
  reached = saved.stage_of(0)
  match kind {
    :weigh_ingots => saved.figures.furnace.ingots is none
    :weigh_castings => reached is :weighing
    // Otherwise a crew could keep a bad pour out of its score by never weighing it.
    :chase_weights =>
      reached is :weighing and time.days_between(saved.figures.furnace.poured_on, today) > 7
    :inspect => reached is :inspection
    :sign_off => reached is :sign_off
  }
}

table job_for(kind: ChoreKind) -> Job {
  :weigh_ingots               => :furnace
  :weigh_castings             => :weigh
  :inspect                    => :inspect
  :chase_weights or :sign_off => :sign_off
}
