// What a person may do to one casting.
import calls
import widgets/dialog
import ../../share/figures { Casting }
import ../../src/castings
import ../../src/ledger { Permissions }
import ./weighing_forms { WeighingEditor }

pub view WeighingButtons(number: Int, id: Text, casting: Casting, may: Permissions) {
  live piece = casting.weighing.piece
  live permission = if casting.finding is none { may.weigh } else { may.reweigh_inspected }
  live decision = calls.deciding_on(casting)
  var is_editing = false

  if @permission is not :refused(_) {
    verb = if @permission is :correct { "Correct weights" } else { "Edit weights" }
    <button class="ghost small" aria-label="{verb} for {@piece}" on.click={@is_editing = true}>
      {verb}
    </button>
  }
  if @permission is :enter {
    <button
      class="ghost small"
      aria-label="Remove {@piece}"
      on.click={
        detail = "Its metal will show as loss."
        if await dialog.confirm(
          "Remove {@piece}?",
          detail,
          accept: "Remove it",
          is_destructive: true,
        ) {
          await Server.castings.remove(number, id, @decision.seen)
        }
      }
    >
      "Remove"
    </button>
  }
  if @is_editing {
    <WeighingEditor
      number={number}
      id={id}
      weighing={casting.weighing}
      permission={@permission}
      on.close={@is_editing = false}
    />
  }
}
