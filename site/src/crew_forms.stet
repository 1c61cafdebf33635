// The technician's forms for a crew.
import editing { Draft }
import widgets/combobox
import ../../src/crews { CrewDetails, ListedCrew }
import ../../src/people
import ./form_parts { FormButtons, FormDialog, PickList }
import ./layout { Field }

pub view NewCrewForm(on.close) {
  var draft = Draft<CrewDetails>.blank()

  <FormDialog title="Start a crew" on.close={on.close()}>
    <form
      edits={edit @draft}
      key={1}
      on.submit={
        _ = await Server.crews.add(form)
        on.close()
      }
    >
      <CrewFields crew={edit @draft}/>
      <FormButtons on.cancel={on.close()}/>
    </form>
  </FormDialog>
}

pub view CrewEditor(crew: ListedCrew, on.close) {
  var draft = Draft.of(crew.details)

  <FormDialog title="Change this crew" on.close={on.close()}>
    <form
      edits={edit @draft}
      key={crew.id}
      on.submit={
        await Server.crews.update(crew.id, form)
        on.close()
      }
    >
      <CrewFields crew={edit @draft}/>
      <label>
        <input type="checkbox" checked={edit @draft.is_retired}/>"Retired from the standings"
      </label>
      <FormButtons on.cancel={on.close()}/>
    </form>
  </FormDialog>
}

view CrewFields(edit crew: Draft<CrewDetails>) {
  live accounts = Server.people.list()

  // Two students may share a name, so each is offered with their address.
  live everyone = (@accounts else []).map(person => combobox.Option {
    value: person.id,
    label: "{person.name} ({person.email})",
  })

  <Field label="Crew name" value={edit @crew.name} required autofocus/>
  <div>
    <label for="members">"Members"</label>
    <PickList
      id="members"
      picked={edit @crew.member_ids}
      options={@everyone}
      no_options="Nobody by that name has joined."
    />
  </div>
}
