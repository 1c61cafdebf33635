// A table of melts, for the whole foundry or for one crew.
import locale
import extra/data_table { DataTable, FilterOption }
import ../../share/stage { Stage }
import ../../src/ledger { MeltRow }
import ./wording { kg, points_or_dash }

pub view MeltTable(rows: List<MeltRow>, is_one_crew: Bool = false) {
  live stages = Stage.all.map(it => FilterOption { value: it.name, label: it.label })
  live columns = [
    data_table.column("number", "Melt", width: 88),
    data_table.column(
      "crews",
      "Crew",
      filter: not is_one_crew,
      hidden: is_one_crew,
      cell_class: "wrap",
    ),
    data_table.column("poured_on", "Pour day"),
    data_table.column("pieces", "Pieces", cell_class: "wrap"),
    data_table.column("poured", "Poured"),
    data_table.column("points", "Score"),
    data_table.column("stage", "Status", options: @stages),
  ]
  live table = data_table.table(rows, row => "{row.number}", @columns, default_sort: "-number")

  <DataTable table={@table} label="Melts" empty="No melts have been recorded yet.">
    view cell(row, field) {
      match field {
        "number" => <a class="row-link" href="/melts/{row.number}">"Melt {row.number}"</a>
        "crews" => "{row.crews.join(", ")}"
        "poured_on" => "{locale.date(row.poured_on)}"
        "poured" => "{kg(row.poured)}"
        "points" => <strong>{points_or_dash(row.points)}</strong>
        "stage" => <Status reached={row.stage} is_corrected={row.is_corrected}/>
        else => "{@table.cell_text(row, field)}"
      }
    }
  </DataTable>
}

pub view Status(reached: Stage, is_corrected: Bool = false) {
  <span
    class="status"
    class.success={reached is :settled}
    class.warning={reached is not :settled | :void}
  >
    {reached.label}
    if is_corrected { ", corrected" }
  </span>
}
