// How a saved melt may change. `State.rules` holds every mutation to these. They share no code with
// access.stet, so a slip in one is caught by the other.
import ./melt { Melt }
import ./roles { Role }

// The person who made a change, and when. `is_member` says whether they're on the melt's crew.
pub data Author { id: Text, role: Role, is_member: Bool, at: Moment }

// Whether the technician has added one correction in their own name, with the figures from just
// before it and just after. The page shows an old figure where those two differ, and goes by the
// later castings, so none may be dropped.
fn is_correction(before: Melt, after: Melt, author: Author) -> Bool {
  count = before.corrections.size
  author.role is :technician
    and after.corrections.size == count + 1
    and after.corrections[..count] == before.corrections
    and after.corrections[count].author_id == author.id
    and after.corrections[count].at == author.at
    and after.corrections[count].old_figures == before.figures
    and after.corrections[count].new_figures == after.figures
    and before.figures.castings.all((id, _) => after.figures.castings.has(id))
}

// This is for a melt that is being added or removed.
pub fn is_blank_and_by_lead(saved: Melt, role: Role) -> Bool {
  role is :furnace_lead | :technician
    and saved.figures.castings.size == 0
    and saved.corrections.is_empty()
    and not saved.is_settled
}

pub fn keeps_its_crew(before: Melt, after: Melt, _author: Author) -> Bool {
  after.crew_id == before.crew_id and before.hand_ids.all(id => after.hand_ids.has(id))
}

pub fn furnace_is_by_lead(before: Melt, after: Melt, author: Author) -> Bool {
  after.figures.furnace == before.figures.furnace or author.role is :furnace_lead | :technician
}

// Whoever enters a weight is remembered, so that they can never inspect it.
pub fn weights_are_by_crew(before: Melt, after: Melt, author: Author) -> Bool {
  was = before.figures.castings
  now = after.figures.castings
  is_unchanged = was.all((id, _) => now.has(id))
    and now.all((id, casting) => was.get(id)?.weighing == casting.weighing)
  is_by_crew = author.is_member and after.hand_ids.has(author.id)
  is_unchanged or is_by_crew or is_correction(before, after, author)
}

pub fn inspection_is_by_outsider(before: Melt, after: Melt, author: Author) -> Bool {
  is_unchanged = after.is_settled == before.is_settled
    and after.figures.castings.all(
      (id, casting) => casting.finding == before.figures.castings.get(id)?.finding
    )
  is_outsider = not author.is_member and not before.hand_ids.has(author.id)
  is_unchanged or (is_outsider and author.role is :inspector | :technician)
}

pub fn inspected_castings_stay(before: Melt, after: Melt, author: Author) -> Bool {
  is_corrected = is_correction(before, after, author)
  before.figures.castings.all((id, was) => {
    if was.finding is none { return true }
    now = after.figures.castings.get(id) else return false
    now.finding is not none and (now.weighing == was.weighing or is_corrected)
  })
}

pub fn settled_figures_stay(before: Melt, after: Melt, author: Author) -> Bool {
  if not before.is_settled { return true }
  after.is_settled and (after.figures == before.figures or is_correction(before, after, author))
}

pub fn corrections_stay(before: Melt, after: Melt, author: Author) -> Bool {
  after.corrections == before.corrections or is_correction(before, after, author)
}
