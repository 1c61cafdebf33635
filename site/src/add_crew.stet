// Adding a crew that was left off a melt.
import text_search
import widgets/combobox
import ../../src/crews
import ../../src/ledger { Sheet }
import ../../src/melts
import ./form_parts { FormButtons, FormDialog }

// A lead who would be refused still gets the button, so that they can learn why.
pub view AddCrewButton(sheet: Sheet) {
  var is_adding = false

  permission = sheet.may.add_crew else return

  if not sheet.is_void { <button on.click={@is_adding = true}>"Add a crew"</button> }
  if @is_adding {
    <FormDialog title="Add a crew to melt {sheet.number}" on.close={@is_adding = false}>
      if permission is :refused(why) {
        <div class="stack">
          <p>{why}</p>
          <footer><button on.click={@is_adding = false}>"Close"</button></footer>
        </div>
      } else {
        <AddCrewForm sheet={sheet} on.close={@is_adding = false}/>
      }
    </FormDialog>
  }
}

view AddCrewForm(sheet: Sheet, on.close) {
  var search = ""
  live list = Server.crews.list()
  live options = (@list?.crews else [])
    .filter(crew => not crew.details.is_retired and sheet.parts.all(it => it.crew_id != crew.id))
    .map(crew => combobox.Option { value: crew.id, label: crew.details.name })

  <form
    on.submit={
      // allow(unchecked-edit): this only adds a crew, and its field starts blank.
      await Server.melts.add_crew(sheet.number, form)
      on.close()
    }
  >
    <div class="alert warning">
      "A crew can't be taken off again, so check that it's the right one."
    </div>
    <div>
      <label for="added-crew">"Crew that was left off"</label>
      <combobox.SearchableSelect
        id="added-crew"
        name="crew_id"
        options={@options.filter(option => text_search.contains(option.label, @search))}
        no_options="There's no such active crew outside this melt."
        not_an_option="Pick an active crew that isn't in this melt."
        placeholder="Choose a crew"
        required
        autofocus
        on.search={@search = value}
      />
      <small class="muted">
        "It starts with nothing weighed. Nobody bears the loss until every crew has finished."
      </small>
    </div>
    <FormButtons accept="Add crew" on.cancel={on.close()}/>
  </form>
}
