import widgets/menus { Menu, MenuItem }
import ../rules/answer { Answer }
import ../session
import ../words { sentence }

// The ways to change an answer.
pub view AnswerMenu(given: Answer) {
  <Menu class="small" aria-label="Change: {sentence(given, session.titles)}">
    view label() { "Change" }
    <MenuItem on.click={session.withdraw(given)}>"Withdraw this answer"</MenuItem>
  </Menu>
}
