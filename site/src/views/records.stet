// The table of past summers.
import extra/data_table
import widgets/dialog
import ../record_book { PastSummer }
import ./result { Name }

pub view Records(summers: List<PastSummer>, on.close) {
  live columns = [
    data_table.column("number", "Summer", width: 90, numeric: true),
    data_table.column("hearts", "Hearts", width: 100, numeric: true),
    data_table.column("failed_crops", "Failed crops", width: 130, numeric: true),
    data_table.column("storm", "Remembered for", width: 290),
    data_table.column("storm_units", "Units", width: 80, numeric: true),
    data_table.column("against", "Against", width: 190, cell_class: "wrap"),
  ]
  live table = data_table.table(
    summers,
    summer => "{summer.number}",
    @columns,
    default_sort: "-hearts",
    is_paged: false,
  )

  <dialog.Dialog aria-label="Record book" style.width="60rem" on.close={on.close()}>
    <h2>"The parish record book"</h2>
    if summers.is_empty() {
      <p>"Finish a summer, and it will be written here, storm and all."</p>
    } else {
      <data_table.Table
        table={@table}
        label="Past summers"
        style.max-height="60vh"
        style.overflow-wrap="anywhere"
      >
        view cell(summer, field) {
          if field == "against" and summer.against_in_parts() is some((name, rest)) {
            <span><Name text={name}/>{rest}</span>
          } else {
            "{@table.cell_text(summer, field)}"
          }
        }
      </data_table.Table>
    }
    <button class="primary" on.click={on.close()}>"Back to the village"</button>
  </dialog.Dialog>
}
