# Reviews

## 8 January 2027, of a27df83

Three bugs were found. None loses saved work, or breaks a proved rule.

Every case below was seen on the built page, in Chromium, and starts from the same plan. It begins on Monday 1 March 2027, and works Monday to Friday. Design (3 days) leads to Build (5) and Manual (2), and both lead to Ship (2). It's saved as the original.

### Bugs

**1. With the chart scrolled to its right end, a short drag to the left runs away.**

- Input: open the plan in a window of 1280 by 800, where a day is 28 pixels wide. Type 20 as Ship's working days, so that it ends on 7 April. Scroll the chart as far right as it goes. Drag the end of Ship's bar 28 pixels to the left, and let go.
- Right answer: Ship is 19 days long and ends on 6 April, since its end was dragged by one day. The same one-day drag gives that after "Fit", or with the chart scrolled 60 pixels short of its end.
- What it did: the bar went on shrinking under a still pointer, and the chart scrolled back to its start. Ship was saved as **4 days** long, ending on 16 March, with no message. Letting go at once gave 6 days. Undo brings it back.
- Moving a bar does it too. With Ship's start typed as 22 April, a drag of one day put it on 19 April, and not 21 April. In the sample, with "Ready to open" put off to 26 February, a drag of one day took it all the way back to 2 February.

**2. A delay is blamed on a link that hasn't changed, and that the task didn't wait for.**

- Input: set the status date to 2 March. Mark Design as under way from 1 March with 1 day left, and Build from 2 March with 4. Make this plan the original, in which Build runs from 2 to 9 March. Set the status date to 10 March. Tick Design as 1 to 3 March, Manual as 4 to 5 March, and Build as 3 to 10 March.
- Right answer: the finish is 1 day late because Build's actual start is a day later, as in "The actual start of “Build” was changed" +1. No link was touched, and Build still began before Design ended. README.md says that the causes "name only what really changed".
- What it did: it listed **"“Build” now waits for “Design”" +2** and "“Build” was done without waiting" −1, which contradict each other. The list of late tasks gives the first as the only reason for Build and Ship.
- Clearing Build's progress, straight after saving that original, also gives "“Build” now waits for “Design”" +2. Nothing says that its actual start was cleared.

**3. Correcting an actual start changes the last day that a tick offers.** This one is small.

- Input: set the status date to 5 March. Tick Design as 1 to 3 March, and mark Build as under way from 4 March with 3 days left. Set the status date to 12 March. A tick of Build now offers 4 to 10 March, so cancel it. Change just Build's actual start, to 5 March, and tick it again.
- Right answer: 5 to 10 March. README.md counts the days left "from the status date at which they were entered", and they were entered on 5 March.
- What it did: it offered 5 to **12 March**. Accepting that records two days that nobody reported.

### For the owner to decide

These follow README.md, but could hurt or mislead.

- **A stretch of a task that's under way can't be put back.** With the status date at 4 March, Design ticked, and Build under way from 4 March with 4 days left, save the original and stretch Build by 2 days. The finish is 2 days late and “Build” "got longer", but it has no button. Once Undo is gone, it has to be rebuilt by eye.
- **Merely starting a held task gives it the button, and that delays it.** Hold Manual to 15 March in the original. Report that it began on 4 March, with 1 day left at that date. It ends on 5 March. Put back, it's paused until 15 March, and the message mentions only what it keeps.
- **A hold on days left comes back as a hold on the whole task.** In the original, Build has been under way since 4 March, and resumes on 15 March for 2 days. Clear its progress and put it back. All 5 days now start on 15 March, and a plan that was 3 days early is 3 days late, with no message.
- **Dragging a task that's under way reads "got longer",** though its days left are the same, since the pause counts as its length.
- **A fixed date far past the finish has no flag to be seen.** Give Ship "must finish by" 29 April. The chart ends before that, and doesn't scroll there.

### What was tried, and held

- 150 random plans, with all four kinds of link, holidays, odd weeks, holds, fixed dates and progress, were opened on the page. All 903 rows' dates, slack, chain and broken dates agreed with a separate brute-force scheduler. So did whether the picked task had the button, and 57 presses of it, each followed by Undo.
- About 740,000 delays were traced through random edits, with tasks put back and new originals saved along the way. None panicked, and all added up. The 60,000 final projects were each written out and read back unchanged.
- Leaving a half-typed field by a click or a drag, numbers out of range, Delete in fields and dialogs, canceling a tick, a put-back that would make a loop, and reordering with Undo and Redo.
- Replacing the project and getting it back by Undo and from a file, a file cut short, a second tab, and full storage.
- Names that look like formulas or markup, in the spreadsheet. Time zones at both ends of the day, and a phone's width.
- 200 tasks, 396 links and 150 holidays over eight years. It opened in about 2 seconds, and no edit took more than 0.7.

## 8 January 2027, a second review, of fcc6338

The code hasn't changed since the review above, so its three bugs stand. This one looked elsewhere, and found two more, of which the first is a relative of bug 2. Neither loses saved work, or breaks a proved rule.

Every case was seen on the built page, in Chromium, and starts from the same plan as above.

### Bugs

**4. Unticking a task is blamed on a link that hasn't changed.**

- Input: with no status date, tick Build, which records 4 to 10 March. Type 5 as Design's working days. Make this plan the original. Then untick Build, and change nothing else. It moves to 8 to 12 March, and the finish is 2 days late.
- Right answer: "“Build” was reopened" +2. README.md says that a task can start later "by being unticked after the original had it finished", that this "has a line that says so", and that the causes "name only what really changed". The link from Design is the same in both plans.
- What it did: the only cause, for the finish and for both late tasks, was **"“Build” now waits for “Design”" +2**. Nothing mentions the untick.
- With a status date of 5 March, tick Design as 1 to 3 March and Manual as 2 to 5 March, make that the original, and untick Manual. Its causes are "“Manual” now waits for “Design”" +2 and "“Manual” hasn't started" +2.
- Bug 2 gives the same wrong line for a task that was under way in the original. This needs only a task that was finished there, sooner than its links allowed, so check a fix against both.

**5. Turning a tablet throws away what's being typed.** This one is small.

- Input: in a window of 1180 by 820, pick Build, and type 9 as its working days, without pressing Enter. Make the window 820 by 1180, as turning a tablet does.
- Right answer: the field still has 9, or Build is 9 days long. README.md says that such a field "is saved when you press Enter, or leave it or the page". Going from 1280 to 900 pixels wide keeps the entry.
- What it did: the field lost the focus and went back to **5**, with no message and nothing to undo. Build was still 5 days long after a reload.
- A task's name, its start and the status date are lost in the same way. It happens in either direction, when the details panel moves between the side and the foot of the page. Going from 1280 to 853 pixels wide, as zooming to 150% would, does it too.

### For the owner to decide

- **Changing the kind of a fixed date replaces the date.** Give Ship "must finish by" 10 March, which is broken by 2 days. On the list of kinds, press Up and then Down, so that it reads "Must finish by" again. The date is now 12 March, and the summary says "1 of 1 kept", with no message.
- **A phone on its side shows no bars.** At 844 by 390 with a status date, the chart is 40 pixels high, which is less than its ruler. Without one, part of the first bar shows. Dragging the divider to the foot makes room for two rows, until the page is reloaded. A window of 640 by 400 is no better.
- **A saved project that can't be read is replaced without a question.** "New project" doesn't ask then. The warning and its download button go, and Undo doesn't bring them back. README.md does say to download the text first.

### What was tried, and held

- 400,000 random trials of one edit after saving an original, with the causes sorted by the kind of edit and an example of each read by hand. Then 1,200,000 trials of longer histories, with the lines checked against what differs between the two plans. That's how bug 4 was found.
- About 2,800 random clicks, keys, drags and resizes on the page, with keys pressed in mid-drag. Nothing threw an error. In all 31 runs, undoing everything gave the first project, and redoing it all and reloading gave the last.
- Double clicks on buttons that are replaced by another, Delete held down, Undo behind a question, and the browser's own date picker. Drags by touch, taps on a bar's end, and drags beside the chart's right edge when it isn't scrolled to its end.
- Lengths such as "1.5", "1e1" and "5d", and names with a NUL, half an emoji or only invisible characters. Searching the table, slips below zero in the spreadsheet, and five other browser languages.
- Files that are empty, doubled, in UTF-16 or begin with a byte order mark, that repeat a task's id or have very large ids, and the same file twice.
- The date changing while storage is full and a change is unsaved. The change stayed on the page.
- A chain of 200 tasks with every link changed, with half its tasks deleted, and in a shuffled order. The slowest opened in under 5 seconds, and an edit took about 2.
