import widgets/menus { Menu, MenuItem }
import ../actions
import ../current
import ../rules/answer { Answer }
import ../words { sentence }

// The ways to change an answer.
pub view AnswerMenu(given: Answer) {
  <Menu class="small" aria-label="Change: {sentence(given, current.titles)}">
    view label() { "Change" }
    if given.is_tie { <PutFirst first={given.first} second={given.second}/> }
    <PutFirst first={given.second} second={given.first}/>
    if not given.is_tie {
      <MenuItem
        on.click={actions.revise(Answer { first: given.first, second: given.second, is_tie: true })}
      >
        "Make them equal"
      </MenuItem>
    }
    <MenuItem on.click={actions.withdraw(given)}>"Withdraw this answer"</MenuItem>
  </Menu>
}

view PutFirst(first: Size, second: Size) {
  <MenuItem on.click={actions.revise(Answer { first, second })}>
    "Put “{current.titles[first]}” first"
  </MenuItem>
}
