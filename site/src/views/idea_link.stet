import ../session

// An idea's title, which opens its sheet.
pub view IdeaLink(idea: Size) {
  <button class="plain title" aria-haspopup="dialog" on.click={session.open_idea(idea)}>
    {session.titles[idea]}
  </button>
}
