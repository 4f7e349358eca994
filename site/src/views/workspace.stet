// The screen where the ranking is worked out.
import ../current
import ../session
import ./board { Board }
import ./circle { CircleDialog }
import ./details { Details }
import ./duel { Duel }
import ./finish { Finish }
import ./idea_sheet { IdeaSheet }
import ./release_panel { ReleasePanel }
import ./toolbar { Toolbar }

pub view Workspace() {
  <div class="workspace">
    <Toolbar/>
    <main>
      <div class="stage">
        if current.turn is some(turn) { <Duel turn={turn}/> } else { <Finish/> }
      </div>
      <div class="results">
        <ReleasePanel/>
        <section class="sheet" aria-label="Ranking"><Board/></section>
      </div>
      <section class="sheet details"><Details/></section>
    </main>
    if session.opened_idea is some(idea) { <IdeaSheet key={idea} idea={idea}/> }
    if session.revision is some(revision) { <CircleDialog revision={revision}/> }
  </div>
}
