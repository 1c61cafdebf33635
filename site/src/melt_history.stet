// Who has done what to a melt.
import locale
import ../../src/ledger { Deed, ShownEntry }

fn describe(deed: Deed) -> Text {
  match deed {
    :recorded => "recorded the melt"
    :changed_furnace => "updated the furnace figures"
    :weighed(piece) => "weighed {piece}"
    :reweighed(piece) => "changed the entry for {piece}"
    :removed(piece) => "removed {piece}"
    :inspected(piece) => "inspected {piece}"
    :reinspected(piece) => "changed the finding for {piece}"
    :signed_off => "signed it off"
  }
}

pub view Logbook(log: List<ShownEntry>) {
  <section>
    <h2>"Logbook"</h2>
    <ol class="logbook">
      for i, entry in log key i {
        <li>
          <span><strong>{entry.author}</strong> " {describe(entry.deed)}"</span>
          <small class="muted">{locale.date_time(entry.at)}</small>
        </li>
      }
    </ol>
  </section>
}
