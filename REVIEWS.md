# Reviews

## 2027-01-08, of 62524de

Two small bugs. Neither loses anything or breaks a proved rule. The code hasn't changed since the review below, so its two bugs still stand, and I looked where it didn't.

### What I tried

All but the counts of questions was on the built page, in Chromium.

- Starting a list on nine sizes of screen. Long titles, menus and a circle on a phone.
- Enter and Space held on a button, keys with modifiers, and keys behind a sheet whose focused button has just gone. Double clicks whose second half lands on Drop or on "Remove this idea". None did anything unasked.
- 120 random steps in the table of answers, searching, sorting, paging, revising and undoing. Each row's menu always changed that row's answer.
- Titles with markup, right-to-left text and control characters, through a reload. Pasting the CSV's titles back in.
- Killing the browser three times running, reopening several tabs at once, blocked storage, and a save that's cut short.
- Counting the questions for 125 releases from sixty ideas, with even, mixed, lopsided and missing sizes. The most was 277, where ranking all sixty took 283. Adding 1, 10 or 30 ideas to a ranked list took no more than I'd expect.
- 300 equal ideas with long titles, and removing the one that tied them together. No step that I timed took over 0.3 s.

### Bugs

**1. On a phone, "Start comparing" leaves the first question off the screen.**

- Input: on a screen of 375 by 667, scroll down to "Try a sample list" and tap it. Then tap "Start comparing". A pasted list does the same.
- Right: the first question is in view, since comparing is what she asked to start.
- Seen: the page stays scrolled down by 520 pixels. It shows the capacity, five places that are "Still open" and "You answered 0 pairs". Both ideas, Equal and Later are above the screen, and nothing says to scroll up. Neither title was in view on any of the six phone screens that I tried, up to 390 by 844.

**2. After a crash, a second tab can report that a change was refused, when none was made.** This one does little harm, since every answer comes back.

- Input: paste A to H with eight places, and answer twice. Wait seven seconds, answer three more, and kill the browser. Start it again, with the page in two or three tabs at once.
- Right: each tab has the five answers, and no warning, as when just one is opened.
- Seen: each has the five answers, but one says "The list has changed in another tab, so that wasn't done." She hasn't touched it, so it reads as if her work wasn't recovered. It depends on timing: I saw it in one of four tries with two tabs, and four of four with three.

### For the owner to decide

- **A long title moves Later, and puts an answer where it was.** At 1280 by 800, paste "Dark mode", "Work offline", a user story of 118 characters and "Calendar sync". Click the word Later, and a second or two afterwards click the same spot. Later has moved down 100 pixels, so that click answers for the story. The page does report the answer, and Undo takes it back.
- **Some titles don't survive a trip through the CSV.** It writes "24/7" and "@mentions" with a ' in front, so that a spreadsheet leaves them alone. If they're pasted back like that with estimates, "'24/7" and "'@mentions" are added as new ideas, and the originals get no size.
- **A damaged save isn't mended from the spare copy.** I cut the saved list short by hand. The page said that it couldn't be read, though the spare was whole, and starting a new list then overwrote the spare. I found no way for the page to do such damage itself.
- **Enter can swap the idea that's being compared.** Rank "Search filters", "Search" and "Tags", open Tags, and type "Search" under "How does it compare with…". The sheet explains Search, but Enter changes that to "Search filters".

## 2027-01-08, of 53c3f54

Two small bugs. Neither breaks a proved rule or a rule of Later.

### What I tried

All of it was on the built page, in Chromium.

- 105 random sessions of 90 steps, held to a separate model of the places, marks, waits and Undo. They answered, pressed Later, pasted, removed, withdrew, broke circles, and changed the top and the capacity. The page always agreed.
- Whole sessions of sixty ideas: shuffled, sorted, reversed and full of ties, with and without Later and a release. The top ten took at most 103 questions, or 140 with about half of them put off.
- Ranking all of 300 ideas, and then Undo, a removal and a run of circles. No step that I timed took over 0.14 s. A paste of 30,000 lines is refused in a second.
- Killing the browser just after an answer or an erase, closing a tab at once, two tabs, a frozen tab, Back, a full store, and an earlier version of the page. Only a full store, which is reported, and the earlier version (below) lost anything.
- Held keys, Caps Lock, keys behind a sheet, double clicks on the main controls, and double taps on a phone's screen.
- Pasting from a spreadsheet, Markdown and a nested list, titles that look alike, and formulas in the CSV.

### Bugs

**1. Scrolling the table of answers with → gives an answer to a question that's out of sight.**

- Input: make the window 960 by 700. Paste A to P with 16 places, and press ← twenty times. Open Answers, and scroll down until the table is at the top of the window. It's too wide for its box, so its Change buttons are cut off, as they are at widths from about 930 to 990. Click a row, which gives the table the focus, and press → to see the rest of it.
- Right: the table scrolls, or fits in the first place, and there are still 20 answers. She hasn't chosen between any two ideas, and the page already keeps the arrows from answering among the tabs and in menus.
- Seen: the table doesn't scroll, and "E comes before D" is saved as her 21st answer. The question and the line that reports an answer are both off the screen, and no message shows. The ranking follows that answer until she finds it.

**2. A removal lists a kept answer that follows from the others.** This one does little harm, since the order is right.

- Input: paste A, B, C and D with four places, and pick A, C, A and B. Remove C, and open Answers.
- Right: two rows, "A comes before B" and "B comes before D". README.md says that a kept order is listed "unless that follows from other answers", and A before D follows from those two.
- Seen: a third row, "A comes before (through a removed idea) D". The owner has accepted "how kept answers are listed", so she may prefer to change README.md's sentence.

### For the owner to decide

These are as README.md or an earlier ticket says, but could hurt.

- **The release's questions don't fill in for the top's, so a hard pair can still block her.** Paste A to D, each of 3 points, with one place and a capacity of 6. Put off A and B, and pick C and then A. A and B come back after two answers with Later disabled, though B and C are still to be asked for the release. Does that count as "another question to ask"?
- **Going back to a version from before sizes drops them all, and the capacity, with no warning.** I opened a sized list in the page of 57424ab, and one answer did it. The old text stays in the browser's storage as "backlog.replaced", but no control brings it back. A tab of that version that was already open did no harm: its save was refused, with a message.
- **An estimate that isn't a whole number makes a second idea.** Over a list of Search, Export and Tags, paste those three with a tab and then 0.5, 3 and ?. The box says "2 ideas, 1 size to change", and "Search 0.5" and "Tags ?" are added, to be ranked beside Search and Tags.
- **A spreadsheet's cell with a line break in it becomes two ideas.** "Dark mode", a break, and "for phones", with a size of 5, gives `"Dark mode` with no size and `for phones"` with 5 points.
