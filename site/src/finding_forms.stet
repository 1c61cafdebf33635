// The inspector's forms for a casting.
import editing { Draft }
import ../../share/figures { Finding, Flaw, Weighing }
import ../../src/inspections
import ../../src/ledger { Permission }
import ./form_parts { FormButtons, FormDialog, ReasonField }
import ./layout { Field }
import ./wording { kg }

pub view NewFindingForm(weighing: Weighing, on.save: Finding, on.close) {
  var draft = Draft.of(Finding { verdict: :passed })

  <FormDialog title="Finding for {weighing.piece}" on.close={on.close()}>
    <form edits={edit @draft} key={1} on.submit={await on.save(form)}>
      <p class="muted">
        "The crew weighed it at {kg(weighing.weight)}, with {kg(weighing.sprues)} of sprues. Your finding locks those weights."
      </p>
      <FindingFields finding={edit @draft}/>
      <FormButtons on.cancel={on.close()}/>
    </form>
  </FormDialog>
}

pub view FindingEditor(
  number: Int,
  id: Text,
  piece: Text,
  finding: Finding,
  permission: Permission,
  on.close,
) {
  var draft = Draft.of(finding)

  <FormDialog title="Finding for {piece}" on.close={on.close()}>
    <form
      edits={edit @draft}
      key={id}
      on.submit={
        await Server.inspections.revise(number, id, form)
        on.close()
      }
    >
      <FindingFields finding={edit @draft}/>
      <ReasonField permission={permission}/>
      <FormButtons on.cancel={on.close()}/>
    </form>
  </FormDialog>
}

pub view FindingFields(edit finding: Draft<Finding>) {
  <fieldset>
    <legend>"Verdict"</legend>
    <div class="pair ticks">
      <label>
        <input type="radio" value="passed" checked={edit @finding.verdict}/>"Sound, or repaired"
      </label>
      <label>
        <input type="radio" value="failed" checked={edit @finding.verdict}/>"Beyond repair"
      </label>
    </div>
  </fieldset>
  <fieldset>
    <legend>"Flaws"</legend>
    <div class="pair ticks">
      for flaw in Flaw.all {
        <label>
          <input type="checkbox" value={flaw} checked={edit @finding.flaws}/>{flaw.label}
        </label>
      }
    </div>
  </fieldset>
  <Field
    label="Minutes of repair"
    inputmode="numeric"
    value={edit @finding.repair_minutes}
    required
  />
  <Field
    label="Note for the crew"
    value={edit @finding.note}
    placeholder="What would have prevented it?"
  />
}
