# Which Comes First

This page ranks a backlog by asking about two ideas at a time. It skips the answers that it can work out, and spends its questions on the top of the list. Given sizes and a capacity, it also shows what fits in the next release.

It's one web page with no server, written in Stet. Stet's pages are experimental, and this one has only been tried in Chromium.

## Running it

Run this in the project's folder, and open the address that it prints. It needs Node 22.15 or later.

    stet run --watch

`stet test` runs the tests, some of which need Chromium. `stet prove` proves the claims, and `stet release` writes the site to site/dist.

### An example

Paste this list, ask for 2 top places, set the release capacity to 12, and press **Start comparing**.

    Dark mode | 3
    Work offline | 8
    Calendar sync | 5
    Export to PDF | 2

The page asks about four of the six pairs. Pick the idea that's in bold.

1. Dark mode or **Work offline**
2. **Calendar sync** or Export to PDF
3. **Work offline** or Calendar sync
4. **Dark mode** or Calendar sync

Then press **Copy the ranking**, which copies this text.

    1. Work offline [8 points, Fits]
    2. Dark mode [3 points, Fits]
    3. Calendar sync [5 points, Won't fit]
    4. Export to PDF [2 points, Won't fit]

## The page's rules

### Pasting ideas

A list holds up to 300 ideas. Paste one on each line, at the start or at any time with **Add ideas**. Blank lines are left out, and so is a repeated title, whatever its case, spacing or invisible marks. A paste that would change nothing can't be added.

What follows a line's last tab or "|", spaces aside, is an **estimate** if it's a single "?", or at least one digit with any full stops or commas. Empty cells after it count as spaces. An estimate is never part of the title, so "A | 3 | 5" is "A | 3" with 5 points.

- An estimate that's a valid size becomes the idea's size. A repeated title's size replaces the earlier one, so estimates can be pasted over a ranked list, even a full one.
- Any other estimate, such as 0.5, 2.0 or 1000, leaves the size alone, and the box says how many it can't use.
- A line with an estimate and no title, such as a spreadsheet's row of totals, is left out and isn't counted.
- Only a paste is read in this way. A title that's typed on an idea's sheet, or was saved as "Dark mode | 5" or "Search | 0.5", stays as it is.

Pasting has three limits, and each can make a second idea out of one that's already there.

- Any other ending, such as "XL", "3 days", "...", "??" or "1 000", is part of the title.
- A spreadsheet's cell with a line break in it becomes two ideas.
- The CSV puts a ' before some titles, such as "24/7" and "@mentions", so that a spreadsheet leaves them alone. That ' stays if they're pasted back.

### Answering questions

Pick left, right or equal, by pointer or with the keys ←, → and =. A pair whose order follows from your answers is never asked.

The top places are settled first, and both ideas in each of those questions could still make the top. The top is settled once every idea that could be in it has a certain place. The questions then go on for as long as some idea may fit in the release. Each of those includes an idea that may fit, and none that's passed over. The other may be one that won't fit, since it could push the first one out.

The top ten of sixty ideas takes about 103 questions, out of 1,770 possible pairs. With three places and sixty ideas of one size, a release of ten takes about 102 in all, and one of thirty about 190.

### Putting off a hard pair

**Later,** or the key L, puts a pair off, and the page asks about another. The pair waits while you answer five more questions, and is then the next question, with a note that you'd put it off. Going round a pair takes a few more questions: the top ten of sixty takes about 125 if you put off one in ten.

- Later isn't an answer, so it doesn't count towards the five, and isn't a step for Undo. Answering a pair that has come back does count for those that still wait.
- Several pairs can wait at once. Of those that are due, the one that has waited longest goes first. If there's nothing else to ask, the one that has waited longest comes back early. Putting a pair off again starts its wait afresh.
- Later is disabled when the pair on show is the only one left to ask.
- Until the top is settled, only the top's questions count. So a pair can come back early, or Later can be disabled, while there are still questions to come for the release. A pair that now matters only to the release waits for the top, even if that takes more than five answers.
- A pair doesn't come back once its order follows from other answers, or it no longer bears on the top or the release. So the questions can stop while a pair is still put off.
- Waiting pairs belong to the tab, and aren't saved. They're forgotten at a reload, Undo, Redo, or any change to the list but an answer to a question in this tab. Giving up a revision, or setting a size to what it already was, isn't a change.

### Guarding against slips

A held key or the second click of a double click neither answers a question nor puts it off. Any quick clicks after that do.

While neither title is on the screen, a key that would answer or put off the question brings it into view instead. That goes for Enter or Space on one of the question's buttons too, and for = and L among the tabs, where the arrows just move between the tabs. A title is on the screen if more than 8 pixels of its height are. A click or a tap counts wherever the titles are.

A list that takes the form's place shows its first question, whether you started it or it came from another tab or after a crash.

The cards grow to show long titles in full, but Later and Equal stay where they are. Later is above the cards, and on a phone Equal is too. While there's a question, the page can always be scrolled a little, so that shorter titles can't make it jump.

### Places

An idea is **ranked** when its place is certain, which means that your answers put it before, after or equal to every other idea. Until then it's **unranked,** with the range of places that it could take, and a top place that nobody holds is "Still open". An idea that no answer mentions is always unranked, unless it's the only one.

Equal ideas share a place, as in 1, 2, 2, 4, and a tie for the last top place keeps them all. What's equal to equal is equal.

New ideas are slotted into the order. So that this doesn't blank it, an idea whose place was certain stays **pencilled in,** with a dashed outline and how far it may fall. That lasts while it could still make the top, and the only ideas that it's in no order with are ones added since.

- A pencilled idea has the best place that it could take. A new idea that beats it pushes it down at once, even while that one is unranked. A revised answer can move it too.
- "Added since" counts from the latest addition at which the idea's place was certain. If you settle A, B and C, add and settle D, add E, and then withdraw the order of C and D, both are unranked. A paste with no new idea isn't an addition.
- The pencil outlasts a reload, and Undo and Redo bring it back. It also comes back whenever its conditions hold again, such as when you withdraw an answer about the new idea, answer a withdrawn pair again, or ask for more places.
- A short list is no exception. If you add five ideas to a list of one, and that one loses its first question, it's 2nd and may fall to 6th.

### Changing your mind

You can change or withdraw any answer under **Answers**. Open an idea to see which answers put it where it is, and to overrule, rename or remove it. Enter under "How does it compare with…" takes the first match, even if you've typed another idea's whole title. A new title is kept only once you press Rename.

If a revision makes a circle, the page draws it and asks which link to drop. A tie can be part of a circle, and several circles are shown in turn. Dropping the new answer, or giving up, brings back the old answer and any links dropped on the way.

Removing an idea keeps what it taught. If A came before it and it came before B, then "A comes before B" is kept. Such an answer is listed as "through a removed idea", even if it follows from others, and can be changed like any answer.

Undo goes back as far as the last reload or change in another tab, up to 300 steps, and a paste is one step. **Start a new list** asks before it erases the list, and clears the capacity too.

### The release

An idea may have a **size,** from 1 to 999 points, which you can also set on its sheet. The release may have a **capacity,** from 1 to 99,999 points. Either is kept once you press Set or Enter, and is then saved, shared and undone like any other change. A blank field clears it, and "1,200" reads as 1200.

In a finished ranking, an idea fits when its size, with those of all the ideas before it or equal to it, comes to no more than the capacity. While there's a capacity, each idea has one mark, which gives it no place.

- It's marked **No size** if it has none, or **Too big** if its size alone exceeds the capacity. These ideas are passed over, so they take no room and block nothing.
- It's marked **Fits** if it fits however the ranking is finished, **Won't fit** if it never does, and otherwise **May fit**.

### Saving and sharing

You can copy the ranking or download it as CSV, and both say the same as the page. Each copied line ends with any size and mark in brackets, and the CSV has them in its Size and Release columns.

The list is saved in the browser, and is shared by its tabs. A change is refused, with a message, if another tab has changed the list since this one showed it, or since it asked whether to erase it. That message is only for a change that you tried. Ideas that you've typed but not yet added outlast a reload, and go when the tab is closed.

The list outlasts a crash, since the page keeps a spare copy. A damaged save is reported, but isn't mended from that copy.

A list that an earlier version saved still opens, and one from the first version starts with nothing pencilled in. An earlier version that saves a list drops its sizes and capacity, so reload any old tabs.

## What's proved

These hold for every list and any answers, on every call that returns. The files that are named have the claims, and all but the last two are in site/src/rules/.

- **The ranking agrees with every answer in force.** Those answers never contradict each other, each winner has a higher place than its loser, and equal ideas share a place. For an idea that isn't settled, that means the best place that it could take. However the ranking is finished, each idea ends up within its range, which runs from just after the ideas known to come before it to just after all that could. (order.stet, standing.stet, ranking.stet, places.stet)
- **Each idea appears exactly once,** on the board or in the unranked list. The answers put the ranked ones in just the order that they're listed in. The board has every top place that a tie hasn't used up, and marks a place as settled just when it's certain. (ranking.stet, places.stet)
- **An idea is ranked or pencilled in just when "Places" says so.** When you add ideas, the page notes just those whose places are certain. No other change alters the notes, except that a removed idea's goes with it. Further answers can move a pencilled idea only against ideas added since its note was made. (backlog.stet, certainty.stet, ranking.stet)
- **Only the pairs that "Answering questions" allows are asked,** where an order follows just when a chain of answers leads from one idea to the other. The questions stop just when the top is settled and no idea may fit, whatever has been put off. With nothing put off, a capacity changes none of the top's questions. (order.stet, chain.stet, question.stet, knockout.stet, deciding.stet, later.stet)
- **A waiting pair isn't asked while there's another question, and comes back after five answers,** in the order and with the exceptions under "Putting off a hard pair". Later is disabled just when there's no other pair to ask, and otherwise brings a different one. With nothing put off, the questions are the usual ones. (later.stet, pool.stet)
- **Each idea has just the mark that "The release" gives it,** over every way to finish the ranking, with or without ties. So one that may fit really can go either way. The total is that of the ideas marked "Fits", and is never more than the capacity. Further answers can change only a "May fit", while the ideas, sizes and capacity stay the same and no answer is taken back. (release.stet)
- **A circle is shown just when a revision contradicts the other answers, and it's a real one.** It has at least three links, which join up and aren't all ties. The first is the new answer, and the rest are answers in force that haven't been dropped. Replacing an answer or dropping a link removes only what was said about that pair, and each drop leaves fewer answers, so the circles run out. The chain that explains an order on an idea's sheet is real too. (revision.stet, chain.stet)
- **A change loses nothing that it isn't about.** Adding ideas loses no idea or answer, and a paste changes no size but those that were read from it. An answer, a revision, or a new title, size, capacity or number of places changes only its own part of the list. After a removal, the other ideas keep their titles, their sizes, the answers among them, and just the order that they had. The copy that's made for saving or for Undo holds the whole list, and always opens again. (backlog.stet, removal.stet)
- **Later saves nothing, and "Start a new list" erases only after you've said yes to a question.** (actions.stet, app.stet)

Those last two proofs rest on Stet's experimental model of a page, and so does the proof that the board is given its ideas in order of place.

## What's checked as it runs

A change is stopped if it names an idea that isn't there, takes the list past its limit, answers a question about a pair that's already known, starts a list over one that has ideas, or would replace a list that the person hasn't seen. A save counts as damaged if it has a circle, too many ideas, a size or capacity out of range, or sizes that don't match its ideas in number, or if it names an idea that's missing.

## What's only tested

The proofs stop at the page's edge, so the rest is only tested.

- Tests check all that the page draws, copies, downloads and stores, and that each control calls the right rule with the right values. screen_model.tests plays generated sessions, and holds the board, the unranked list, the question, each circle and the CSV to the answers that the page lists. Those sessions have no sizes, so the page's sizes and marks are tested by examples.
- Tests check Undo, giving up a revision, and which changes forget the waiting pairs. They also check that Later leaves the answers, places and marks on the page as they were, that erasing asks the right question, and that nothing else wipes the list.
- saving.tests checks sharing between tabs and opening old saves, and imitates a crash after every kind of change. It also generates what other tabs and crashes might store, to see that the message about a refused change shows just when it should.
- Tests check the rules under "Guarding against slips", and that the table of answers fits its box. Whatever depends on layout is measured in Chromium, in windows of several sizes.
- Reading a pasted list, a size or a capacity is tested, partly on generated rows. So are the counts of a paste's changes, and of pairs, places and marks.
- Tests check how few questions are asked, which pair is asked in place of one that's put off, and that a circle or a chain is the shortest one.
- That every call ends, and that the page doesn't panic, are only tested. It's proved, though, that the rules don't panic when they add or remove ideas, withdraw an answer, rank, give the marks, choose a question, find a circle or finish a revision.

## The code

Everything is in site/src/. A file's tests are beside it, and a subject that spans several files has its own, such as pencil.tests. The page tests share steps.tests, and the rules' tests share rules/examples.tests.

- rules/ has the rules, with no vars or views. Start with order.stet, and then question.stet, which says how a question is chosen. The longer lemmas are in its proofs/ folder.
- actions.stet has what a person can do to the list, and current.stet has what the views work out from it.
- saving.stet keeps the list in the browser, history.stet keeps the steps for Undo, and draft.stet keeps the ideas that are being typed. session.stet has the rest of a tab's state, and says what each kind of change forgets.
- commands.stet has the keys. presses.stet decides whether a key or a click was meant, and asks sight.stet whether the question is on the screen. That needs a layout, so a test that answers by key runs in Chromium, and one that only has to get through the questions should click.
- report.stet writes the text and the CSV, and sharing.stet hands them over.
- views/ has the views and their styles.

The page uses Stet's look, icons, data_table, undo, dialog, toasts, tabs, menus, tooltips, shortcuts and combobox. Four parts that might have fitted were left.

- extra/sortable was left because dragging a row would give many answers at once without saying so.
- extra/data_table shows the answers, but not the ranked and unranked lists. Their order is their meaning, and a search or a page would hide ideas that have to show.
- extra/zoomable was left because the drawing of a circle fits its dialog, and its links are listed beside it.
- uploads was left because a list is pasted.
