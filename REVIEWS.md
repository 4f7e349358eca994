# Reviews

## 2027-01-08, of 53c3f54

Two small bugs. Neither breaks a proved rule or a rule of Later.

### What I tried

All of it was on the built page, in Chromium.

- 105 random sessions of 90 steps, held to a separate model of the places, marks, waits and Undo. They answered, pressed Later, pasted, removed, withdrew, broke circles, and changed the top and the capacity. The page always agreed.
- Whole sessions of sixty ideas: shuffled, sorted, reversed and full of ties, with and without Later and a release. The top ten took at most 103 questions, or 140 with about half of them put off.
- Ranking all of 300 ideas, and then Undo, a removal and a run of circles. No step that I timed took over 0.14 s. A paste of 30,000 lines is refused in a second.
- Killing the browser just after an answer or an erase, closing a tab at once, two tabs, a frozen tab, Back, a full store, and an earlier version of the page. Only a full store, which is reported, and the earlier version (below) lost anything.
- Held keys, Caps Lock, keys behind a sheet, double clicks on the main controls, and double taps on a phone's screen.
- Pasting from a spreadsheet, Markdown and a nested list, titles that look alike, and formulas in the CSV.

### Bugs

**1. Scrolling the table of answers with → gives an answer to a question that's out of sight.**

- Input: make the window 960 by 700. Paste A to P with 16 places, and press ← twenty times. Open Answers, and scroll down until the table is at the top of the window. It's too wide for its box, so its Change buttons are cut off, as they are at widths from about 930 to 990. Click a row, which gives the table the focus, and press → to see the rest of it.
- Right: the table scrolls, or fits in the first place, and there are still 20 answers. She hasn't chosen between any two ideas, and the page already keeps the arrows from answering among the tabs and in menus.
- Seen: the table doesn't scroll, and "E comes before D" is saved as her 21st answer. The question and the line that reports an answer are both off the screen, and no message shows. The ranking follows that answer until she finds it.

**2. A removal lists a kept answer that follows from the others.** This one does little harm, since the order is right.

- Input: paste A, B, C and D with four places, and pick A, C, A and B. Remove C, and open Answers.
- Right: two rows, "A comes before B" and "B comes before D". README.md says that a kept order is listed "unless that follows from other answers", and A before D follows from those two.
- Seen: a third row, "A comes before (through a removed idea) D". The owner has accepted "how kept answers are listed", so she may prefer to change README.md's sentence.

### For the owner to decide

These are as README.md or an earlier ticket says, but could hurt.

- **The release's questions don't fill in for the top's, so a hard pair can still block her.** Paste A to D, each of 3 points, with one place and a capacity of 6. Put off A and B, and pick C and then A. A and B come back after two answers with Later disabled, though B and C are still to be asked for the release. Does that count as "another question to ask"?
- **Going back to a version from before sizes drops them all, and the capacity, with no warning.** I opened a sized list in the page of 57424ab, and one answer did it. The old text stays in the browser's storage as "backlog.replaced", but no control brings it back. A tab of that version that was already open did no harm: its save was refused, with a message.
- **An estimate that isn't a whole number makes a second idea.** Over a list of Search, Export and Tags, paste those three with a tab and then 0.5, 3 and ?. The box says "2 ideas, 1 size to change", and "Search 0.5" and "Tags ?" are added, to be ranked beside Search and Tags.
- **A spreadsheet's cell with a line break in it becomes two ideas.** "Dark mode", a break, and "for phones", with a size of 5, gives `"Dark mode` with no size and `for phones"` with 5 points.
