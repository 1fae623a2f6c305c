// What's kept of each summer that was played to its end.
import fields
import json { Json }
import ./legend { storm_name }
import ./rules/rival { Contest }
import ./words { rival_name }

// `against` is blank in the lines that were written before there were rivals.
pub data PastSummer {
  number: Int,
  hearts: Int,
  failed_crops: Int,
  storm: Text,
  storm_units: Int,
  against: Text = "",
}

pub PastSummer is Json
pub PastSummer is fields.Fields

pub data RecordBook { summers: List<PastSummer> = [] }
pub RecordBook is Json

pub fn RecordBook.add(edit self, contest: Contest) {
  // The book gains one line, with this summer's own figures, and keeps all that it had.
  claim @summers.size == old @summers.size + 1 and @summers[..old @summers.size] == old @summers
  claim if @summers.last() is some(added) {
    added.hearts == contest.mine.tally().hearts
      and added.failed_crops == contest.mine.tally().failed_crops
      and added.storm_units == contest.mine.greatest_storm()?.units
      and added.against == "{rival_name(contest.rival)}, {contest.theirs.tally().hearts}"
  }

  summer = contest.mine
  tally = summer.tally()
  storm = summer.greatest_storm() else panic("all the rain has fallen by the end of a summer")
  @summers.push(PastSummer {
    number: @summers.size + 1,
    hearts: tally.hearts,
    failed_crops: tally.failed_crops,
    storm: storm_name(summer, storm),
    storm_units: storm.units,
    against: "{rival_name(contest.rival)}, {contest.theirs.tally().hearts}",
  })
}
