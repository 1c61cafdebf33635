// Every crew. The technician also makes and changes them here.
import avatar { Avatar }
import icons { Icon }
import ../../src/crews { ListedCrew }
import ./crew_forms { CrewEditor, NewCrewForm }
import ./layout { Shell }

view CrewsScreen() at "/crews" in Shell {
  live list = await Server.crews.list()
  var is_adding = false

  <title>"Crews"</title>
  <header>
    <hgroup>
      <h1>"Crews"</h1>
      <p>
        "The technician puts people on crews. A crew weighs its own castings, and never inspects them."
      </p>
    </hgroup>
    if @list.may_manage {
      <button class="primary" on.click={@is_adding = true}>
        <Icon name={icons.plus}/>"New crew"
      </button>
    }
  </header>
  if @list.crews.is_empty() { <p class="empty">"There are no crews yet."</p> }
  <div class="cards">
    for crew in @list.crews { <CrewCard crew={crew} may_manage={@list.may_manage}/> }
  </div>
  if @is_adding { <NewCrewForm on.close={@is_adding = false}/> }
}

view CrewCard(crew: ListedCrew, may_manage: Bool) {
  var is_editing = false

  <article class="card stack crew">
    <div class="row">
      <h2><a href="/crews/{crew.id}">{crew.details.name}</a></h2>
      if crew.details.is_retired { <span class="badge">"Retired"</span> }
      if may_manage {
        <button
          class="ghost small end"
          aria-label="Edit {crew.details.name}"
          on.click={@is_editing = true}
        >
          "Edit"
        </button>
      }
    </div>
    <Members names={crew.member_names}/>
    if @is_editing { <CrewEditor crew={crew} on.close={@is_editing = false}/> }
  </article>
}

pub view Members(names: List<Text>) {
  if names.is_empty() { <p class="muted">"Nobody is on this crew."</p> }
  <div class="row members">
    for i, name in names key i {
      <div class="row"><Avatar name={name}/><span class="member">{name}</span></div>
    }
  </div>
}
