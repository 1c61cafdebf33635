// The crew's forms for a casting.
import editing { Draft }
import ../../share/figures { Weighing }
import ../../share/tally { tally_of }
import ../../src/castings
import ../../src/ledger { Permission, Sheet }
import ./form_parts { FormButtons, FormDialog, PartField, ReasonField, WeightField }
import ./layout { Field }
import ./wording { kg }

pub view NewCastingForm(sheet: Sheet, on.close) {
  live own_parts = sheet.parts.filter(part => part.may.weigh is :enter)
  var draft = Draft<Weighing>.blank()

  fn weigh(weighing: Weighing, part: Int) {
    _ = await Server.castings.weigh(sheet.number, part, weighing)
  }

  <FormDialog title="New casting" on.close={on.close()}>
    <form
      edits={edit @draft}
      key={sheet.number}
      on.submit={
        await weigh(form)
        on.close()
      }
    >
      <p class="muted">
        "{kg(tally_of(sheet.figures).loss)} of this melt is unaccounted for. Weigh every casting, even one that failed."
      </p>
      <PartField parts={@own_parts} is_shared={sheet.figures.is_shared()}/>
      <WeighingFields weighing={edit @draft}/>
      <FormButtons on.cancel={on.close()}/>
    </form>
  </FormDialog>
}

pub view WeighingEditor(
  number: Int,
  id: Text,
  weighing: Weighing,
  permission: Permission?,
  on.close,
) {
  var draft = Draft.of(weighing)

  <FormDialog title="Weights for {weighing.piece}" on.close={on.close()}>
    <form
      edits={edit @draft}
      key={id}
      on.submit={
        await Server.castings.reweigh(number, id, form)
        on.close()
      }
    >
      <WeighingFields weighing={edit @draft}/>
      <ReasonField permission={permission}/>
      <FormButtons on.cancel={on.close()}/>
    </form>
  </FormDialog>
}

pub view WeighingFields(edit weighing: Draft<Weighing>) {
  <Field label="Name of the piece" value={edit @weighing.piece} required autofocus/>
  <div class="pair">
    <WeightField label="Casting" value={edit @weighing.weight} required/>
    <WeightField label="Cut-off sprues" value={edit @weighing.sprues} required/>
  </div>
}
