# Reviews

## 8 January 2027, of a27df83

Three bugs were found. None loses saved work, or breaks a proved rule.

Every case below was seen on the built page, in Chromium, and starts from the same plan. It begins on Monday 1 March 2027, and works Monday to Friday. Design (3 days) leads to Build (5) and Manual (2), and both lead to Ship (2). It's saved as the original.

### Bugs

**1. With the chart scrolled to its right end, a short drag to the left runs away.**

- Input: open the plan in a window of 1280 by 800, where a day is 28 pixels wide. Type 20 as Ship's working days, so that it ends on 7 April. Scroll the chart as far right as it goes. Drag the end of Ship's bar 28 pixels to the left, and let go.
- Right answer: Ship is 19 days long and ends on 6 April, since its end was dragged by one day. The same one-day drag gives that after "Fit", or with the chart scrolled 60 pixels short of its end.
- What it did: the bar went on shrinking under a still pointer, and the chart scrolled back to its start. Ship was saved as **4 days** long, ending on 16 March, with no message. Letting go at once gave 6 days. Undo brings it back.
- Moving a bar does it too. With Ship's start typed as 22 April, a drag of one day put it on 19 April, and not 21 April. In the sample, with "Ready to open" put off to 26 February, a drag of one day took it all the way back to 2 February.

**2. A delay is blamed on a link that hasn't changed, and that the task didn't wait for.**

- Input: set the status date to 2 March. Mark Design as under way from 1 March with 1 day left, and Build from 2 March with 4. Make this plan the original, in which Build runs from 2 to 9 March. Set the status date to 10 March. Tick Design as 1 to 3 March, Manual as 4 to 5 March, and Build as 3 to 10 March.
- Right answer: the finish is 1 day late because Build's actual start is a day later, as in "The actual start of “Build” was changed" +1. No link was touched, and Build still began before Design ended. README.md says that the causes "name only what really changed".
- What it did: it listed **"“Build” now waits for “Design”" +2** and "“Build” was done without waiting" −1, which contradict each other. The list of late tasks gives the first as the only reason for Build and Ship.
- Clearing Build's progress, straight after saving that original, also gives "“Build” now waits for “Design”" +2. Nothing says that its actual start was cleared.

**3. Correcting an actual start changes the last day that a tick offers.** This one is small.

- Input: set the status date to 5 March. Tick Design as 1 to 3 March, and mark Build as under way from 4 March with 3 days left. Set the status date to 12 March. A tick of Build now offers 4 to 10 March, so cancel it. Change just Build's actual start, to 5 March, and tick it again.
- Right answer: 5 to 10 March. README.md counts the days left "from the status date at which they were entered", and they were entered on 5 March.
- What it did: it offered 5 to **12 March**. Accepting that records two days that nobody reported.

### For the owner to decide

These follow README.md, but could hurt or mislead.

- **A stretch of a task that's under way can't be put back.** With the status date at 4 March, Design ticked, and Build under way from 4 March with 4 days left, save the original and stretch Build by 2 days. The finish is 2 days late and “Build” "got longer", but it has no button. Once Undo is gone, it has to be rebuilt by eye.
- **Merely starting a held task gives it the button, and that delays it.** Hold Manual to 15 March in the original. Report that it began on 4 March, with 1 day left at that date. It ends on 5 March. Put back, it's paused until 15 March, and the message mentions only what it keeps.
- **A hold on days left comes back as a hold on the whole task.** In the original, Build has been under way since 4 March, and resumes on 15 March for 2 days. Clear its progress and put it back. All 5 days now start on 15 March, and a plan that was 3 days early is 3 days late, with no message.
- **Dragging a task that's under way reads "got longer",** though its days left are the same, since the pause counts as its length.
- **A fixed date far past the finish has no flag to be seen.** Give Ship "must finish by" 29 April. The chart ends before that, and doesn't scroll there.

### What was tried, and held

- 150 random plans, with all four kinds of link, holidays, odd weeks, holds, fixed dates and progress, were opened on the page. All 903 rows' dates, slack, chain and broken dates agreed with a separate brute-force scheduler. So did whether the picked task had the button, and 57 presses of it, each followed by Undo.
- About 740,000 delays were traced through random edits, with tasks put back and new originals saved along the way. None panicked, and all added up. The 60,000 final projects were each written out and read back unchanged.
- Leaving a half-typed field by a click or a drag, numbers out of range, Delete in fields and dialogs, canceling a tick, a put-back that would make a loop, and reordering with Undo and Redo.
- Replacing the project and getting it back by Undo and from a file, a file cut short, a second tab, and full storage.
- Names that look like formulas or markup, in the spreadsheet. Time zones at both ends of the day, and a phone's width.
- 200 tasks, 396 links and 150 holidays over eight years. It opened in about 2 seconds, and no edit took more than 0.7.
