# Which Comes First

A backlog ranker that asks about two ideas at a time. It skips the answers that it can work out, and spends its questions on the top of the list. The top ten of sixty ideas takes about 103 questions, out of 1,770 possible pairs. Given sizes and a capacity, it also shows what fits in the next release.

It's one web page with no server, written in Stet. Stet's pages are experimental, and this one has only been tried in Chromium.

## Using it

1. Paste up to 300 ideas, one on each line, and say how many top places matter. Sizes and a capacity are optional.
2. Pick left, right or equal, by pointer or with the keys ←, → and =. Press Later, or L, to put off a hard pair.
3. Copy the ranking, or download it as CSV.

Starting a list shows its first question. While neither of the question's titles is on the screen, no key answers it or puts it off. The key brings the question into view instead. That goes for ←, →, = and L, and for Enter or Space on one of the question's buttons.

An idea is ranked when its place is certain: your answers put it before, after or equal to every other idea. Until then it's unranked, with the range of places that it could take, and a top place that nobody holds is "Still open". The copied text and the CSV say the same as the page.

You can add ideas at any time, and they're slotted into the order. So that this doesn't blank the order, an idea whose place was certain then stays **pencilled in**, with a dashed outline and how far it may fall. That lasts while it could still make the top, and the only ideas that it's in no order with are ones added since. It outlasts a reload, and Undo and Redo bring it back. An idea that no answer mentions is always unranked, unless it's the only one.

You can change or withdraw any answer under **Answers**. Open an idea to see which answers put it where it is, and to overrule, rename or remove it. If a change makes a circle, the page draws the circle and asks which link to drop.

The list is saved in the browser, where it outlasts a crash, and is shared by its tabs. A change is refused, with a message, if another tab has changed the list since this one showed it, or since it asked whether to erase it. That message is only for a change that you tried. Undo goes back as far as the last reload or change in another tab, up to 300 steps.

Ideas that you've typed but not yet added outlast a reload, and go when the tab is closed. A new title is kept only once you press Rename.

### What fits in the release

An idea may have a **size**, from 1 to 999 points. Set or clear it on the idea's sheet, or end a pasted line with a tab or "|" and then the size. A repeated title adds no idea, but its size replaces the earlier one, so estimates can be pasted over a ranked list, even a full one. A paste with no new idea pencils nothing in.

What follows a pasted line's last tab or "|", spaces aside, is an **estimate** if it's "?", or digits with any full stops or commas. An estimate is never part of the title. One that isn't a valid size, such as 0.5 or 1000, gives no size and leaves any earlier size alone, and the box says how many it can't use.

Pasting has these limits, and each can make a second idea out of one that's already there:

- Any other ending, such as "XL" or "3 days", is part of the title.
- A spreadsheet's cell with a line break in it becomes two ideas.
- The CSV puts a ' before some titles, such as "24/7" and "@mentions", so that a spreadsheet leaves them alone. That ' stays if they're pasted back.

The release may have a **capacity**, from 1 to 99,999 points. In a finished ranking, an idea fits when its size, with those of all the ideas before it or equal to it, comes to no more than that. While there's a capacity, each idea has one mark, which gives it no place:

- **No size,** or **Too big** if its size alone exceeds the capacity. These are passed over: they take no room and block nothing.
- **Fits** if it fits however the ranking is finished, **Won't fit** if it never does, and otherwise **May fit**.

The top places are settled first. The questions then go on for as long as some idea may fit. Each includes one that may, and none that's passed over. With three places and sixty ideas of one size, a release of ten takes about 102 questions in all, and one of thirty about 190.

Sizes and the capacity are saved, shared and undone like any other change, and a paste is one change. Each copied line ends with its size and mark in brackets, and the CSV has them in its Size and Release columns.

### Putting off a hard pair

**Later** puts the pair off, and the page asks about another: one for the top until that's settled, and then one for the release. The pair waits while you answer five more questions, and is then the next question, with a note that you'd put it off. Pressing Later doesn't count towards the five.

Several pairs can wait at once. Of those that are due, the one that has waited longest goes first, and if there's nothing else to ask, the one that has waited longest comes back early. Putting a pair off again starts its wait afresh. Later is disabled when the pair on show is the only one left to ask. Going round a pair takes a few more questions: the top ten of sixty takes about 125 if you put off one in ten.

Later is above the two ideas, so that it stays where it is while their cards grow to show long titles in full. Equal stays put too, and on a phone it's also above them.

Later isn't an answer, or a step for Undo. A held key or the second click of a double click puts nothing off. Waiting pairs belong to the tab, and aren't saved. A reload, Undo, Redo, or any change to the list other than answering a question in this tab forgets them.

### Running it

    stet run --watch    # serves the page, and needs Node 22.15 or later
    stet test           # runs the tests
    stet prove          # proves the claims
    stet release        # writes the site to site/dist

## The rules that it keeps

The proofs hold for every list and any answers, and their claims are in site/src/rules/. They stop at the page's edge. That each control calls the right rule, and that the page draws and stores what the rules work out, is only tested.

**The ranking agrees with every answer in force.** It's proved that those answers never contradict each other, that each answer's winner has a higher place than its loser, and that equal ideas share a place. For an idea that isn't settled, that means the best place that it could take. It's also proved that however the ranking is finished, each idea ends up within its range of places, which runs from just after the ideas known to come before it to just after all that could. (order.stet, standing.stet, ranking.stet, places.stet)

**A pair whose order follows from the answers is never asked.** That's proved, and an order follows just when a chain of answers leads from one idea to the other. It's also proved that until the top is settled, both ideas in each question could still make the top. The top is settled once every idea that could be in it has a certain place. (question.stet, deciding.stet, later.stet, order.stet, chain.stet)

**The ideas marked "Fits" never add up to more than the capacity.** That's proved, and so is their total. It's also proved that each idea has just the mark given under "What fits in the release", over every way to finish the ranking, with or without ties. So one that may fit really can go either way. (release.stet)

**Answering more questions never changes a "Fits" or a "Won't fit".** It's proved that only a "May fit" can change, while the ideas, sizes and capacity stay the same and no answer is taken back. (release.stet)

**The questions stop just when the top is settled and no idea is marked "May fit".** That's proved, with a capacity or without, and whatever has been put off. It's also proved that each question for the release includes an idea that may fit and none that's passed over, and that with nothing put off, a capacity changes none of the top's questions. (deciding.stet, later.stet)

**A pair that's been put off isn't asked during its wait while there's another question to ask.** That's proved, but until the top is settled, only the top's questions count. So a pair can come back early, or Later can be disabled, while there are still questions to come for the release. With questions counted in that way, these are proved too:

- After five answers the pair is the next question, if it still needs asking, unless one that has waited longer goes first.
- It comes back early only if all the other questions are waiting too, and it has waited longest.
- Later is disabled just when there's no other pair to ask, and otherwise brings a different one.
- With nothing put off, the questions are the usual ones.

That an answer keeps the waiting pairs, and that any other change forgets them, is only tested. (later.stet, pool.stet)

**Putting a pair off changes no answer, place or mark.** It's proved that Later saves nothing. That the answers, places and marks on the page stay as they were is only tested. (session.stet)

**Ideas that haven't been put in order are unranked, and each idea appears exactly once.** It's proved that the board and the unranked list together hold each idea once, that the answers put the ranked ones in just the order that they're listed in, and that an idea whose place is certain is never unranked. One that no answer mentions is unranked, unless it's the only one. The board has every top place that a tie hasn't used up, and marks an idea's place as settled just when it's certain. (ranking.stet, places.stet)

**No idea is given a place unless that place is certain, or only ideas added since it was certain could change it.** When you add ideas, the page notes whose places are certain. It's proved that it notes just those, and that no other change to the list alters the notes, except that a removed idea's goes with it. It's also proved that an idea is pencilled in just when the conditions under "Using it" hold, and that further answers can move it only against ideas added since its note was made. (backlog.stet, certainty.stet, ranking.stet)

**A revision that makes a circle shows a real one.** It's proved that there's a circle to show just when the new answer contradicts the others. It has at least three links, which join up and aren't all ties. The first is the new answer, and the rest are answers in force that haven't been dropped. Replacing an answer or dropping a link removes only what was said about that pair, and each drop leaves fewer answers, so the circles run out. The chain that explains an order on an idea's sheet is proved real in the same way. (revision.stet, chain.stet)

**A change loses nothing that it isn't about.** It's proved that adding ideas loses no idea or answer, and that an answer, a revision, a new title, size, capacity or number of places changes only its own part of the list. A paste changes no size but those that were read from it. After a removal, the other ideas keep their titles, their sizes, the answers among them, and just the order that they had. The copy that's made for saving or for Undo holds the whole list, and always opens again. Getting that copy into the browser's storage and back is only tested. (backlog.stet, removal.stet)

**"Start a new list" asks before it erases.** It's proved that it erases only after you've said yes to a question. That it's the right question, and that nothing else wipes the list, is only tested. (app.stet)

Three of these proofs rest on Stet's experimental model of a page: that erasing asks first, that Later saves nothing, and that the board is given its ideas in order of place.

### What's checked as it runs

A change is stopped if it names an idea that isn't there, takes the list past 300 ideas, answers a question about a pair that's already known, starts a list over one that has ideas, or would replace a list that the person hasn't seen. A save is refused if it has a circle, too many ideas, a size or capacity out of range, or sizes that don't match its ideas in number, or if it names an idea that's missing.

### What's only tested

- All that the page draws, copies, downloads and stores, and that each control calls the right rule with the right values. That includes Undo, Later, giving up a revision, and sharing between tabs. session.tests plays generated sessions, and checks the board, the unranked list, the question, each circle and the CSV against the answers that the page lists. Those sessions have no sizes, and the page's sizes and marks are tested by examples.
- That every kind of change outlasts a crash. saving.tests imitates one, by taking back what was stored.
- That no key acts on a question that's out of sight, that a new list shows its question, that no title moves Later or Equal, and that the table of answers fits. These are measured in Chromium, in windows of several sizes.
- That the message about a refused change shows just when one was tried and refused. saving.tests generates what other tabs and crashes might store.
- That a circle, or a chain that explains an order, is the shortest one.
- How few questions are asked, and which pair is asked in place of one that's put off.
- That a list saved by an earlier version still opens. One from the first version starts with nothing pencilled in. An earlier version that saves a list drops its sizes and capacity, so reload any old tabs.
- Reading a pasted list, a size or a capacity, and the counts of pairs, places and marks. That includes keeping estimates out of titles, which paste.tests tries on generated rows.
- That every call ends. The proofs are about calls that return.
- That the page doesn't panic. That's proved only of the rules that add or remove ideas, withdraw an answer, rank, give the marks, choose a question, find a circle and finish a revision.

## Where the brief was silent

- **A pencilled idea has the best place that it could take.** A new idea that has beaten it pushes it down at once, though that one may itself be unranked for a few more questions. A revised answer can move it too.
- **"Added since" counts from the latest addition at which the idea's place was certain.** If you settle A, B and C, add and settle D, add E, and then withdraw the order of C and D, both are unranked.
- **The pencil comes back whenever its conditions hold again,** such as when you withdraw an answer about the new idea, answer a withdrawn pair again, or ask for more places.
- **A place that was certain in a short list is pencilled in like any other.** If you add five ideas to a list of one, and that one loses its first question, it's 2nd and may fall to 6th.
- **Below the top,** an idea is ranked only while its place is certain.
- **Equal ideas share a place,** as in 1, 2, 2, 4, and a tie for the last top place keeps them all. What's equal to equal is equal, so a tie can be part of a circle.
- **A revision is all or nothing.** If it makes several circles, they're shown in turn. Dropping the new answer, or giving up, brings back the old answer and any links dropped on the way.
- **Removing an idea keeps what it taught.** If A came before it and it came before B, then "A comes before B" is kept. A kept answer is listed as "through a removed idea", and can be changed like any answer. One may be listed even though it follows from others.
- **A repeated title is left out,** whatever its case, spacing or invisible marks.
- **The second click of a double click answers nothing.** Any quick clicks after that do.
- **A pasted line with a size and no title is left out,** like a blank line. A spreadsheet's row of totals is one.
- **Only the last tab or "|" counts,** so "A | 3 | 5" is "A | 3" with 5 points. Empty cells after a size count as spaces.
- **A title that was saved as "Dark mode | 5" stays a title,** and so does one that's typed as a new title. The same goes for "Search | 0.5".
- **A paste that would change nothing can't be added,** as when all its sizes are already there.
- **A size or a capacity is kept once you press Set or Enter.** A blank field clears it, and "1,200" reads as 1200.
- **Starting a new list clears the capacity.**
- **An idea that won't fit can still be asked about,** against one that may, since it could push that one out.
- **A pair doesn't come back once it's needless.** That's when its order follows from other answers, or it no longer bears on the top or the release. So the questions can stop while a pair is still put off.
- **A pair that now matters only to the release waits until the top is settled,** even if that takes more than five answers.
- **The release's questions don't fill in for the top's.** If the pair on show is the only one left for the top, Later is disabled. If the top's other pairs are all waiting, one comes back early.
- **Answering a pair that has come back counts** towards the five of those that still wait.
- **A change in another tab forgets the waiting pairs,** even an answer. A revision that you give up doesn't, and nor does setting a size to what it already was.

The owner has accepted those. These are new:

- **A title is on the screen if more than 8 pixels of its height are,** since less shows no letter that could be read. A click or a tap on a button counts wherever the titles are.
- **= and L bring a hidden question into view from the tabs too,** since they'd otherwise answer it or put it off. The arrows there just move between the tabs.
- **A list that arrives from another tab, or after a crash, shows its question too,** if it takes the place of the form.
- **While there's a question, the page can always be scrolled a little,** so that shorter titles can't make it jump and move Later.
- **An estimate has at least one digit, or is a single "?", and has no space inside it.** So "...", "??" and "1 000" are part of the title. "2.0" is an estimate that can't be used.
- **An estimate with no title isn't counted** among those that can't be used, since its line is left out like a blank one.

## The code

- site/src/rules/ has the rules, with no vars or views. Start with order.stet. question.stet explains how pairs are chosen for the top, deciding.stet for the release, and later.stet while some are put off. The longer lemmas are in its proofs/ folder.
- site/src/session.stet has the state, and every change to it.
- site/src/sight.stet decides whether the question is on the screen. A page test that answers by key runs in Chromium, since that needs a layout.
- site/src/views/ has the views, with their styles and page tests beside them.

It uses Stet's look, icons, data_table, undo, dialog, toasts, tabs, menus, tooltips, shortcuts and combobox. These parts might have fitted, and were left:

- **extra/sortable,** since dragging a row would give many answers at once without saying so.
- **extra/data_table for the ranked and unranked lists,** since their order is their meaning, and a search or a page would hide ideas that have to show. The answers do use it.
- **extra/zoomable,** since the drawing of a circle fits its dialog, and its links are listed beside it.
- **uploads,** since a list is pasted.
