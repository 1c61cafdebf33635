// The melts as the page shows them.
import server/backend { User }
import ../share/figures { Figures }
import ./access { Actor }
import ./account
import ./corrections { ShownCorrection }
import ./melt { Melt }
import ./state { State }

pub type Deed = melt.Deed
pub type Permission = access.Permission

// What the person who is looking at a melt may do to it.
pub data Permissions {
  furnace: Permission,
  discard: Permission,
  weigh: Permission,
  reweigh_inspected: Permission,
  inspect: Permission,
  sign_off: Permission,
  add_missed: Permission,
}

pub data ShownEntry { author: Text, at: Moment, deed: Deed }

// All that there is to see about one melt.
pub data Sheet {
  number: Int,
  crew_id: Text,
  crew_name: Text,
  figures: Figures,
  is_settled: Bool,
  log: List<ShownEntry>,
  corrections: List<ShownCorrection>,
  may: Permissions,
}

export query sheet(user: User, db: State, number: Int) -> Sheet {
  saved = access.melt_to_read(db, number)
  Sheet {
    number,
    crew_id: saved.crew_id,
    crew_name: access.crew(db, saved.crew_id).name,
    figures: saved.figures,
    is_settled: saved.is_settled,
    log: saved.log.map(entry => ShownEntry {
      author: account.name_of(db, entry.author_id),
      at: entry.at,
      deed: entry.deed,
    }),
    corrections: corrections.shown(db, saved),
    may: permissions(db, access.reader(user), saved),
  }
}

fn permissions(db: State, actor: Actor, saved: Melt) -> Permissions {
  Permissions {
    furnace: access.permission(db, actor, saved, :furnace),
    discard: access.permission(db, actor, saved, :discard),
    weigh: access.permission(db, actor, saved, :weigh),
    reweigh_inspected: access.permission(db, actor, saved, :reweigh_inspected),
    inspect: access.permission(db, actor, saved, :inspect),
    sign_off: access.permission(db, actor, saved, :sign_off),
    add_missed: access.permission(db, actor, saved, :add_missed),
  }
}
