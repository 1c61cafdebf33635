// The furnace lead's forms.
import editing { Draft }
import locale
import router
import widgets/combobox
import ../../share/figures { Reason }
import ../../src/crews { ListedCrew }
import ../../src/ledger { Sheet }
import ../../src/melts
import ./form_parts { FormButtons, FormDialog, PickList, ReasonField, WeightField }
import ./layout { Field }

const ingots_hint = "Leave the ingots blank until they're weighed, or enter 0 if nothing was left."

pub view NewMeltForm(on.close) {
  var today = locale.local_date(Clock.now())
  var crew_ids = Draft<List<Text>>.blank()
  live list = Server.crews.list()

  <FormDialog title="New melt" on.close={on.close()}>
    <form
      edits={edit @crew_ids}
      key={1}
      on.submit={
        // allow(unchecked-edit): this only adds a melt, and suggests today's date.
        number = await Server.melts.record(form)
        router.push("/melts/{number}")
      }
    >
      if @list is some(list) and list.crews.all(crew => crew.details.is_retired) {
        <p class="alert">"The technician has to make a crew first."</p>
      }
      <CrewPicker crew_ids={edit @crew_ids} listed={@list?.crews else []}/>
      <Field label="Poured on" name="poured_on" type="date" value={@today} required/>
      <div class="pair">
        <WeightField label="Bronze melted" name="melted" required/>
        <WeightField label="Leftover ingots" name="ingots"/>
      </div>
      <small class="muted">{ingots_hint}</small>
      <Field label="Note" name="note" placeholder="Alloy, temperature, anything unusual"/>
      <FormButtons on.cancel={on.close()}/>
    </form>
  </FormDialog>
}

view CrewPicker(edit crew_ids: Draft<List<Text>>, listed: List<ListedCrew>) {
  // A crew that retires after it's picked stays in the field, so that it can be taken out.
  live options = listed
    .filter(crew => not crew.details.is_retired or (@crew_ids.value() else []).has(crew.id))
    .map(crew => combobox.Option { value: crew.id, label: crew.details.name })

  <div>
    <label for="crews">"Poured by"</label>
    <PickList
      id="crews"
      picked={edit @crew_ids}
      options={@options}
      no_options="No active crew has that name."
      autofocus
    />
    <small class="muted">
      "Pick each crew that shares the crucible, up to eight. One can be added later, but none can be taken off."
    </small>
  </div>
}

pub view FurnaceEditor(sheet: Sheet, on.close) {
  var draft = Draft.of(sheet.figures.furnace)
  live is_locked = sheet.may.replace_furnace_weights is :refused(_)
  live ingots_are_locked = @is_locked and sheet.figures.furnace.ingots is not none

  <FormDialog title="Furnace figures for melt {sheet.number}" on.close={on.close()}>
    <form
      edits={edit @draft}
      key={sheet.number}
      on.submit={
        await Server.melts.update(sheet.number, form)
        on.close()
      }
    >
      <div class="pair">
        <WeightField
          label="Bronze melted"
          value={edit @draft.melted}
          readonly={@is_locked}
          required
        />
        <WeightField
          label="Leftover ingots"
          value={edit @draft.ingots}
          readonly={@ingots_are_locked}
          autofocus
        />
      </div>
      if sheet.may.replace_furnace_weights is :refused(why) { <small class="muted">{why}</small> }
      if not sheet.is_settled and not @ingots_are_locked {
        <small class="muted">{ingots_hint}</small>
      }
      <Field label="Poured on" type="date" value={edit @draft.poured_on} required/>
      <Field label="Note" value={edit @draft.note}/>
      <ReasonField permission={sheet.may.furnace}/>
      <FormButtons on.cancel={on.close()}/>
    </form>
  </FormDialog>
}

pub view DiscardForm(number: Int, on.discard: Reason, on.close) {
  fn discard(reason: Reason) { await on.discard(reason) }

  <FormDialog title="Discard melt {number}?" on.close={on.close()}>
    <form on.submit={await discard(form)}>
      <p>
        "Do this only if it was recorded by mistake. It will stay in the book as void, with your name and your reason, and nobody can bring it back."
      </p>
      <Field label="Reason for discarding it" name="reason" required autofocus autocomplete="off"/>
      <FormButtons accept="Discard" is_destructive={true} on.cancel={on.close()}/>
    </form>
  </FormDialog>
}
