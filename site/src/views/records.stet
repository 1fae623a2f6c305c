// The table of past summers.
import extra/data_table
import widgets/dialog
import ../record_book { PastSummer }

pub view Records(summers: List<PastSummer>, on.close) {
  live columns = [
    data_table.column("number", "Summer", numeric: true),
    data_table.column("hearts", "Hearts", numeric: true),
    data_table.column("failed_crops", "Failed crops", numeric: true),
    data_table.column("storm", "Remembered for"),
    data_table.column("storm_units", "Units", numeric: true),
  ]
  live table = data_table.table(
    summers,
    summer => "{summer.number}",
    @columns,
    default_sort: "-hearts",
    is_paged: false,
  )

  <dialog.Dialog aria-label="Record book" style.width="44rem" on.close={on.close()}>
    <h2>"The parish record book"</h2>
    if summers.is_empty() {
      <p>"Finish a summer, and it will be written here, storm and all."</p>
    } else {
      <data_table.Table table={@table} label="Past summers" style.max-height="60vh"/>
    }
    <button class="primary" on.click={on.close()}>"Back to the village"</button>
  </dialog.Dialog>
}
