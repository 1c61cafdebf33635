// What's waiting for the person who is signed in.
import ../../src/chores { Chore, ChoreKind }

table request_for(kind: ChoreKind) -> Str {
  :weigh_ingots    => "Weigh the ingots from"
  :weigh_castings  => "Weigh the castings from"
  :chase_weights   => "Chase the weights for"
  :finish_weighing => "Finish weighing"
  :finish_for_crew => "Finish the overdue weighing of"
  :inspect         => "Inspect"
  :sign_off        => "Sign off"
}

pub view ChoreList(waiting: List<Chore>) {
  if not waiting.is_empty() {
    <div class="row chores">
      <strong>"Waiting for you"</strong>
      for i, chore in waiting key i {
        <a class="button small" href="/melts/{chore.number}">
          "{request_for(chore.kind)} melt {chore.number} ({chore.crew_name})"
        </a>
      }
    </div>
  }
}
