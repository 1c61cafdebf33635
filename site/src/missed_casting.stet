// The technician's form for a casting that its crew missed.
import editing { Draft }
import ../../share/figures { Finding, Reason }
import ../../src/corrections { MissedCasting }
import ../../src/ledger { Sheet, ShownPart }
import ./finding_forms { FindingFields }
import ./form_parts { FormButtons, FormDialog, PartField, ReasonField }
import ./weighing_forms { WeighingFields }

pub view AddMissedCastingButton(sheet: Sheet) {
  live open_to_adding = sheet.parts.filter(part => part.may.add_missed is :correct)
  var is_adding = false

  if not @open_to_adding.is_empty() {
    <div><button class="small" on.click={@is_adding = true}>"Add a missed casting"</button></div>
  }
  if @is_adding {
    <MissedCastingForm sheet={sheet} parts={@open_to_adding} on.close={@is_adding = false}/>
  }
}

view MissedCastingForm(sheet: Sheet, parts: List<ShownPart>, on.close) {
  var draft =
    Draft<MissedCasting>.blank().preset((edit new) => new.finding.set(Finding { verdict: :passed }))

  fn add(missed: MissedCasting, part: Int, reason: Reason) {
    await Server.corrections.add_missed(sheet.number, part, missed, reason)
  }

  <FormDialog title="Missed casting" on.close={on.close()}>
    <form
      edits={edit @draft}
      key={sheet.number}
      on.submit={
        await add(form)
        on.close()
      }
    >
      <PartField parts={parts} is_shared={sheet.figures.is_shared()}/>
      <WeighingFields weighing={edit @draft.weighing}/>
      <FindingFields finding={edit @draft.finding}/>
      <ReasonField permission={:correct}/>
      <FormButtons on.cancel={on.close()}/>
    </form>
  </FormDialog>
}
