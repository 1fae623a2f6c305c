// What's kept of each summer that was played to its end.
import fields
import json { Json }
import ./legend { storm_name }
import ./rules/rival { Contest }
import ./rules/summer { Storm, Summer }
import ./words { rival_name, shown_name }

// `against` is blank in the lines that were written before there were rivals. `id` stands for the
// deal and the choices, and the earliest lines have none.
pub data PastSummer {
  number: Int,
  hearts: Int,
  failed_crops: Int,
  storm: Text,
  storm_units: Int,
  against: Text = "",
  id: Text? = none,
}

pub PastSummer is Json
pub PastSummer is fields.Fields

pub data RecordBook { summers: List<PastSummer> = [] }
pub RecordBook is Json

pub fn RecordBook.add(edit self, id: Str, contest: Contest) {
  // A summer that's in the book is never added again.
  spec is_new = every line in old @summers { line.id != id }
  claim if not is_new { identical(self, old self) }

  // Otherwise the book gains one line, with this summer's own figures, and keeps all that it had.
  claim if is_new {
    @summers.size == old @summers.size + 1 and @summers[..old @summers.size] == old @summers
  }

  claim if is_new and @summers.last() is some(added) {
    added.id == id
      and added.hearts == contest.mine.tally().hearts
      and added.failed_crops == contest.mine.tally().failed_crops
      and added.storm_units == contest.mine.greatest_storm()?.units
      and added.against == "{rival_name(contest.rival)}, {contest.theirs.tally().hearts}"
  }

  if @summers.any(line => line.id == id) { return }
  tally = contest.mine.tally()
  storm = storm_of(contest.mine)
  @summers.push(PastSummer {
    number: @summers.size + 1,
    hearts: tally.hearts,
    failed_crops: tally.failed_crops,
    storm: storm_name(contest.mine, storm),
    storm_units: storm.units,
    against: against_for(contest),
    id,
  })
}

// Whether a line from before there were ids has this summer's figures.
pub fn RecordBook.has_line_without_id(self, summer: Summer) -> Bool {
  tally = summer.tally()
  storm = storm_of(summer)
  name = storm_name(summer, storm)
  @summers.any(line => {
    line.id is none
      and (line.hearts, line.failed_crops) == (tally.hearts, tally.failed_crops)
      and (line.storm, line.storm_units) == (name, storm.units)
  })
}

fn storm_of(summer: Summer) -> Storm {
  summer.greatest_storm() else panic("all the rain has fallen by the end of a summer")
}

// A line's rival is stored, and sorted, as one text: the name, a comma and the hearts.
fn against_for(contest: Contest) -> Text {
  "{rival_name(contest.rival)}, {contest.theirs.tally().hearts}"
}

// Cuts that text into the name to show and the rest, since a name has to be drawn by itself. A name
// may have commas of its own, and in an earlier version's line, direction controls too.
pub fn PastSummer.against_in_parts(self) -> (Text, Text)? {
  (name, hearts) = @against.cut_last(',')
  (shown_name(name), ",{try hearts}")
}
