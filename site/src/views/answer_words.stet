import ../current
import ../rules/answer { Answer }
import ../words { verb }

pub view AnswerWords(given: Answer) {
  <b>{current.titles[given.first]}</b>" {verb(given)}"
  <InheritedMark given={given}/>
  " "<b>{current.titles[given.second]}</b>
}

// Says so if nobody gave this answer.
pub view InheritedMark(given: Answer) {
  if given.is_inherited { <small class="muted">" (through a removed idea)"</small> }
}
