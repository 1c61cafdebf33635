// What the forms share. Each opens in a dialog, over the figures that it's about.
import editing { Draft }
import text_search
import widgets/combobox
import widgets/dialog
import ../../src/ledger { Permission, ShownPart }
import ./layout { Field }

// A stray click outside doesn't close this, since that would hide what has been typed.
pub view FormDialog(title: Str, on.close, children: view()) {
  <dialog.AlertDialog class="form-dialog" aria-label={title} on.close={on.close()}>
    <h2>{title}</h2>
    children()
  </dialog.AlertDialog>
}

pub view FormButtons(accept: Str = "Save", is_destructive: Bool = false, on.cancel) {
  <footer>
    <button type="button" on.click={on.cancel()}>"Cancel"</button>
    <button class={if is_destructive { "danger" } else { "primary" }}>
      {accept}
    </button>
  </footer>
}

pub view WeightField(label: Str, ...input) {
  <div><label>"{label} (kg)" <input inputmode="decimal" autocomplete="off" .../></label></div>
}

// A field for picking several of `options`. The form can't be sent while it holds text that hasn't
// been picked, since that looks as if it would be saved.
pub view PickList(
  edit picked: Draft<List<Text>>,
  options: List<combobox.Option>,
  no_options: Str,
  ...combobox.MultiSelect,
) {
  var search = ""
  live problem = "“{@search.trim()}” hasn't been picked. Pick it from the list, or clear it."
  live chosen =
    (@picked.value() else []).filter_map(id => options.first_where(option => option.value == id))

  <combobox.MultiSelect
    chosen={@chosen}
    options={options.filter(option => text_search.contains(option.label, @search))}
    no_options={no_options}
    form-part={edit @picked}
    form-problem={if not @search.is_blank() { @problem }}
    on.search={@search = value}
    on.change={@picked.set(value.map(option => option.value))}
    ...
  />
}

// Turns a form into a correction, if that's all that the person may make.
pub view ReasonField(permission: Permission?) {
  if permission is some(:correct) {
    <Field label="Reason for the correction" name="reason" required autocomplete="off"/>
    <small class="muted">"Everyone will see this beside the old figures."</small>
  }
}

// Asks whose casting it is, unless there's only one answer.
pub view PartField(parts: List<ShownPart>, is_shared: Bool) {
  // If these followed `parts`, a casting could change crew when the chosen one finished.
  var offered = parts

  if @offered is [only] {
    <input type="hidden" name="part" value="{only.index}"/>
    if is_shared {
      <p>"This casting is for " <strong>{only.crew_name}</strong> "."</p>
    }
  } else {
    <div>
      <label>
        "Whose casting is it?"
        <select name="part" required>
          <option value="">"Choose a crew"</option>
          for part in @offered { <option value="{part.index}">{part.crew_name}</option> }
        </select>
      </label>
    </div>
  }
}
