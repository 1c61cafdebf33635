// Every crew. The technician also makes and changes them here.
import ../../src/crews
import ./layout { Field, Shell }

view CrewsScreen() at "/" in Shell {
  live list = await Server.crews.list()

  <title>"Crews"</title>
  <h1>"Crews"</h1>
  if @list.crews.is_empty() { <p class="empty">"There are no crews yet."</p> }
  for crew in @list.crews { <article class="card crew"><h2>{crew.name}</h2></article> }
  if @list.may_manage {
    <form
      on.submit={
        _ = await Server.crews.add(form)
        form.reset()
      }
    >
      <Field label="Crew name" name="name" required/>
      <button class="primary">"Add crew"</button>
    </form>
  }
}
