import ../rules/answer { Answer }
import ../session
import ../words { verb }

pub view AnswerWords(given: Answer) {
  <b>{session.titles[given.first]}</b>" {verb(given)}"
  <InheritedMark given={given}/>
  " "<b>{session.titles[given.second]}</b>
}

// Says so if nobody gave this answer.
pub view InheritedMark(given: Answer) {
  if given.is_inherited { <small class="muted">" (through a removed idea)"</small> }
}
