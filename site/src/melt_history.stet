// Who has done what to a melt.
import locale
import ../../share/figures { Kg, Weighing }
import ../../src/ledger { Deed, Sheet, ShownEntry, Weights }
import ./wording { kg }

fn describe(sheet: Sheet, deed: Deed) -> Text {
  match deed {
    :recorded => "recorded the melt"
    :added_crew(part) => "added {sheet.parts[part].crew_name}"
    :changed_furnace => "updated the furnace figures"
    :weighed(piece) => "weighed {piece}"
    :reweighed(piece) => "changed the entry for {piece}"
    :removed(piece) => "removed {piece}"
    :inspected(piece) => "inspected {piece}"
    :reinspected(piece) => "changed the finding for {piece}"
    :finished => "finished weighing"
    :reopened => "reopened the weighing"
    :signed_off => "signed it off"
    :discarded(reason) => "discarded the melt: “{reason}”"
  }
}

fn for_whom(sheet: Sheet, entry: ShownEntry) -> Text {
  is_for_whole_melt = entry.deed is :recorded | :changed_furnace | :added_crew(_) | :discarded(_)
  if is_for_whole_melt or not sheet.figures.is_shared() { return "" }

  // An entry from before melts had parts names none, and was for the only crew that there was.
  " for {sheet.parts[entry.part else 0].crew_name}"
}

// Has a line for each weight that was entered, changed or removed.
fn lines_for(weights: Weights) -> List<Text> {
  lines: List<Text?> = match weights {
    :furnace(was, now) => [
      change_of("Melted", was?.melted, now.melted),
      change_of("Ingots", was?.ingots, now.ingots),
    ]
    :casting(_, some(was), none) => ["Casting was {kg(was.weight)}", "Sprues were {kg(was.sprues)}"]
    :casting(_, was, now) => [
      // Without this, a casting's earlier entries couldn't be found.
      if was is some(first) and first.piece != now?.piece {
        "Renamed from {first.piece}"
      } else {
        none
      },
      change_of("Casting", was?.weight, now?.weight),
      change_of("Sprues", was?.sprues, now?.sprues),
    ]
  }

  lines.filter_map(line => line)
}

fn change_of(label: Str, was: Kg?, now: Kg?) -> Text? {
  match (was, now) {
    (none, some(second)) => "{label} {kg(second)}"
    (some(first), none) => "{label} {kg(first)} to unweighed"
    (some(first), some(second)) if first != second => "{label} {kg(first)} to {kg(second)}"
    else => none
  }
}

pub view Logbook(sheet: Sheet) {
  <section>
    <h2>"Logbook"</h2>
    <EntryList sheet={sheet} entries={sheet.log}/>
  </section>
}

// A removal also shows what `earlier` has under its casting's id.
pub view EntryList(
  sheet: Sheet,
  entries: List<ShownEntry>,
  earlier: Map<Text, List<Weighing>> = Map(),
) {
  <ol class="logbook">
    for i, entry in entries key i {
      <li>
        <span>
          <strong>{entry.author}</strong> " {describe(sheet, entry.deed)}{for_whom(sheet, entry)}"
        </span>
        if entry.weights is some(weights) {
          <div class="weights">{lines_for(weights).join(" · ")}</div>
        }
        if entry.weights is some(:casting(id, _, none)) and earlier.get(id) is some(weighings) {
          each_one = weighings.map(it => "{kg(it.weight)} with {kg(it.sprues)} of sprues")
          <div class="earlier">"It had been {each_one.join(", then ")}"</div>
        }
        <small class="muted">{locale.date_time(entry.at)}</small>
      </li>
    }
  </ol>
}
