// The screen where the ranking is worked out.
import ./unranked { Unranked }

pub view Workspace() {
  <main class="flow">
    <section class="sheet"><Unranked/></section>
  </main>
}
