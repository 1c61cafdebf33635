// What a person may do to one casting.
import calls
import widgets/dialog
import ../../share/figures { Casting }
import ../../src/castings
import ../../src/inspections
import ../../src/ledger { PartPermissions }
import ./finding_forms { FindingEditor, NewFindingForm }
import ./weighing_forms { WeighingEditor }

pub view WeighingButtons(number: Int, id: Text, casting: Casting, may: PartPermissions) {
  live piece = casting.weighing.piece
  live permission = may.reweigh.get(id)
  live decision = calls.deciding_on(casting)
  var is_editing = false

  if @permission is not none {
    verb = if @permission is some(:correct) { "Correct weights" } else { "Edit weights" }
    <button class="small" aria-label="{verb} for {@piece}" on.click={@is_editing = true}>
      {verb}
    </button>
  }
  if @permission is some(:enter) {
    <button
      class="ghost small"
      aria-label="Remove {@piece}"
      on.click={
        detail = "Its metal will show as loss."
        if await dialog.confirm(
          "Remove {@piece}?",
          detail,
          accept: "Remove it",
          is_destructive: true,
        ) {
          await Server.castings.remove(number, id, @decision.seen)
        }
      }
    >
      "Remove"
    </button>
  }
  if @is_editing {
    <WeighingEditor
      number={number}
      id={id}
      weighing={casting.weighing}
      permission={@permission}
      on.close={@is_editing = false}
    />
  }
}

pub view FindingButtons(number: Int, id: Text, casting: Casting, may: PartPermissions) {
  live piece = casting.weighing.piece
  live decision = calls.deciding_on(casting)
  var is_inspecting = false
  var is_editing = false

  if casting.finding is none and may.inspect is :enter {
    <button class="primary small" aria-label="Inspect {@piece}" on.click={@is_inspecting = true}>
      "Inspect"
    </button>
  }
  if casting.finding is not none and may.reinspect is not :refused(_) {
    verb = if may.reinspect is :correct { "Correct finding" } else { "Edit finding" }
    <button class="small" aria-label="{verb} for {@piece}" on.click={@is_editing = true}>
      {verb}
    </button>
  }
  if @is_inspecting {
    <NewFindingForm
      weighing={casting.weighing}
      on.close={@is_inspecting = false}
      on.save={
        await Server.inspections.inspect(number, id, @decision.seen, value)
        @is_inspecting = false
      }
    />
  }
  if @is_editing and casting.finding is some(finding) {
    <FindingEditor
      number={number}
      id={id}
      piece={@piece}
      finding={finding}
      permission={may.reinspect}
      on.close={@is_editing = false}
    />
  }
}
