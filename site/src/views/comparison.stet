// Two summers side by side: each day, then the last night, and then their storms.
import fields
import icons { Icon }
import extra/data_table
import widgets/dialog
import ../legend { storm_name }
import ../rules/almanac { last_night }
import ../rules/rival { Contest }
import ../rules/summer { Summer }
import ../words { rival_name }
import ./marks { CardChip }
import ./result { Result }

// The days and the last night have the rows of their own numbers, and the storms come after them.
data Row { number: Int }
Row is fields.Fields

const storm_row = last_night + 1
const rows = List.filled_by(storm_row + 1, number => Row { number })

pub view Comparison(contest: Contest, on.close) {
  live columns = [
    column("day", "Day"),
    column("mine", "You"),
    column("theirs", rival_name(contest.rival, is_first_word: true)),
  ]

  // As one page, the rows are all drawn, and can be as tall as they need.
  live table = data_table.table(rows, row => "{row.number}", @columns, data_table.Query {
    page_size: rows.size,
  })

  live parting_day = contest.parting_day()

  <dialog.Dialog class="comparison" aria-label="Compare summers" on.close={on.close()}>
    <h2 tabindex="-1" autofocus><Result contest={contest}/></h2>
    <data_table.Table
      table={@table}
      label="Both summers"
      cards={false}
      tabindex="0"
      style.max-height="62vh"
    >
      view cell(row, field) {
        match field {
          "day" => <RowName row={row} is_parting={@parting_day == row.number}/>
          "mine" => <Entry summer={contest.mine} row={row}/>
          else => <Entry summer={contest.theirs} row={row}/>
        }
      }
    </data_table.Table>
    <button class="primary" on.click={on.close()}>"Back to the village"</button>
  </dialog.Dialog>
}

fn column(field: Str, label: Str) -> data_table.Column {
  data_table.column(field, label, cell_class: "wrap", has_data: false)
}

view RowName(row: Row, is_parting: Bool) {
  <b class="row-name">
    if row.number == storm_row {
      "Storm"
    } else if row.number == last_night {
      "Last night"
    } else {
      "{row.number + 1} July"
    }
  </b>
  if is_parting { <mark>"First different choice"</mark> }
}

view Entry(summer: Summer, row: Row) {
  if row.number == storm_row {
    if summer.greatest_storm() is some(storm) { <b>{storm_name(summer, storm)}</b> }
  } else {
    hearts = summer.as_of(row.number).tally().hearts
    <div class="entry">
      <Weather summer={summer} day={row.number}/>
      <span class="so-far">{hearts.with_noun("heart", "hearts")}</span>
      for garden in summer.crops_lost_on(row.number) key garden.planting.bed {
        <span class="lost">"Lost the {garden.planting.crop.name}"</span>
      }
    </div>
  }
}

view Weather(summer: Summer, day: Int) {
  <span class="weather">
    if summer.diary.get(day) is some(played) {
      <CardChip card={played.card}/>
      <span class="made-{played.choice.name}">
        if played.choice == :umbrella {
          <Icon name={icons.umbrella}/>"Umbrella"
        } else {
          "Accepted"
        }
      </span>
    } else if summer.card_showing() is some(last_rain) {
      <CardChip card={last_rain}/>
    } else {
      "No rain"
    }
  </span>
}
