// Who the rival is, and who won.
import ../rules/rival { Contest, Rival }
import ../words { rival_name }

// Without the <bdi>, a name that's written from right to left would reorder the scores beside it.
pub view Name(text: Str) {
  <bdi>{text}</bdi>
}

pub view RivalName(rival: Rival, is_first_word: Bool = false) {
  <Name text={rival_name(rival, is_first_word: is_first_word)}/>
}

pub view Result(contest: Contest) {
  (mine, theirs) = (contest.mine.tally().hearts, contest.theirs.tally().hearts)

  if mine > theirs {
    "You beat " <RivalName rival={contest.rival}/> ", {mine} to {theirs}"
  } else if mine < theirs {
    <RivalName rival={contest.rival} is_first_word={true}/> " beat you, {theirs} to {mine}"
  } else {
    "You and " <RivalName rival={contest.rival}/> " tied on {mine}"
  }
}
