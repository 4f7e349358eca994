import ./session
import ./views/setup { Setup }
import ./views/workspace { Workspace }

view Page() {
  <div>
    if session.titles.is_empty() { <Setup/> } else { <Workspace/> }
  </div>
}
