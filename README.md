# Project Bars and Slack

This is a web page for planning a project. You enter tasks and link them, and it draws them as bars that push one another along working days. It shows which tasks control the finish, and how many days each of the others can slip, which is its slack. Once you've saved the plan as the original, it also shows how late you are, and why.

The page runs in the browser and keeps your project there, with no server. It's written in Stet, whose pages are experimental, and it has only been tried in Chromium.

## Running it

You need Stet, and Node 22.15 or later. Run this in the project's folder, and open http://127.0.0.1:8080. The page opens on a sample project.

    stet run --watch

`stet test --scripts` runs the tests, some of them in Chromium, and `stet prove` proves the claims. `stet release` writes the finished site to `site/dist`.

## An example

1. **Start a project.** Choose "New project" from the Project menu. Under Calendar, set "Project start" to Monday 1 March 2027.
2. **Add four tasks.** Under the list, type each one's name and working days, and press Enter: Design 3, Build 5, Manual 2 and Ship 2.
3. **Link them.** Click Build in the list. In "Add a task to wait for", type Design and press Enter. In the same way, have Manual wait for Design, and Ship for both Build and Manual. The finish now reads "Fri, Mar 12, 2027".
4. **Read the slack.** Design, Build and Ship are orange, because they control the finish. Manual has hatching after its bar, and reads "3 days slack".
5. **Save the original.** Under Delays, press "Save as the original". It now lies under the bars in gray.
6. **Delay a task.** Click Manual, set its "Start" to 11 March, and press Enter. That's 5 working days later, so it pushes Ship. The finish reads "Tue, Mar 16, 2027" and "2 working days late".
7. **Read the cause.** Go back to Delays, which lists this under "Why the finish is late":

   | Cause | Days |
   |-|-|
   | “Manual” starts later than it had to | +5 |
   | Slack took up some of it | −3 |
   | Working days late | 2 |

You can also drag a bar to move it, its right end to stretch it, or a dot beside it onto another task to link the two. The arrow keys move and stretch it too, and `?` lists the keys. A picked task's panel has its fixed date, and the ends and waits of its links. Calendar has the working week, the holidays and the status date. Tick a task when it's finished.

## The rules

These five must always hold.

1. **Slack is exact.** Delaying a task by its shown slack never moves the finish. One more working day always does, unless a fixed date is reported broken.
2. **A link that would make a loop is refused,** and the page spells out the loop. A loop is any route of links from a task back to itself, whichever ends they join.
3. **Finished tasks never move,** even if the calendar, the project's start, the status date or their links change.
4. **No work that's still to do lies on or before the status date.**
5. **An actual start changes only when you change it.**

The rest say what the page does where the brief, SPEC.md, is silent.

### Dates and holds

- A task starts as soon as its links, its hold, its fixed start, the project's start and any status date allow. Today's date pushes nothing.
- A length of 0 makes a milestone, which falls at the end of its day. So one that waits for a task to start on 4 March is dated 3 March.
- **A task is held** where it's dragged to, if that's later than it had to be. One that's pushed by its finish is held where it was when it's stretched, and shortening it doesn't undo that. Links can still push a held task on, and it keeps its hold if they then stop it from going back.
- **A hold goes** when you release the task, drag it back, start it, tick it with actual dates, or enter a sooner fixed start before it has started. A hold on a task that's under way is on just its days left. It outlasts a correction, and goes when the progress is cleared.
- A planned length or a wait is at most 365 working days, a project runs for at most ten years, and the dates that you enter are from 2000 to 2099. There's no limit on the number of tasks. A real plan has up to 200, and drags get jerky at about that size.

### Fixed dates

- A fixed date is "must start on" or "must finish by". Links and drags can push a task past it, and it's then reported broken. So is a fixed start on a day off.
- Slack stops short of breaking a fixed date, or of missing a broken one by more. So a task can have no slack and yet not control the finish.
- **A fixed date is settled** once its day is recorded: either kind on a finished task, and "must start on" on one that's under way. It then changes no task's dates or slack, nor which tasks control the finish. It still counts, and is broken if the recorded day is after it, when its flag turns red.
- A settled date is missed by the present calendar's working days after it, up to and including the recorded day, and by at least one. The status then reads "Finished, missed its date by 3 days", or "1 day slack, missed its date by 1 day". The summary names the worst broken date that isn't settled, or failing that the worst that is.
- A kind of fixed date that's new to a task begins where the task is. Going back to a kind brings back the date that it last had, even by way of "No fixed date", until another task is picked or the page is reloaded. Choosing a kind never releases a hold, so choosing another and going straight back leaves the plan as it was.

### Progress

- **Without a status date,** a tick records the dates that a task has then, and never changes how many fixed dates are broken, or by how much. Unticking it lets it move again. The other rules here need a status date.
- **The status date** can be any date, and never moves by itself. Progress is as of its end, and open milestones come after it too. It can't be cleared, or put before the actual start of a task that's under way, and the refusal names the first such task in the list. Finished tasks don't restrict it, and may lie after it. An original keeps the status date and the progress that it was saved with.
- **A task is under way** once it has an actual start and 1 to 365 working days left. A milestone can't be. Its bar runs from the actual start to the end of its days left, and that's its length. Clearing its progress brings back its planned length.
- Its days left behave like a task of that length, so its links, its hold and the project's start all push them, and its slack is theirs. Links from its start count from the actual start. A later status date leaves the days left as they were entered.
- **A tick** asks for the actual first and last days, or a milestone's one day. The task's length becomes the working days that they cover, even if that's more than 365. Unticking leaves it not started, with that length, or with 365 days if it took longer.
- A tick offers the days that the task would have if the status date were still the original's, which may have had none, but no day after the present one. For one that's under way, those are its actual start and the end of its days left.
- Those days left count from the status date at which you last entered them, or from the original's if that was saved later. You enter them, even as the same number, by typing them, by pressing Enter in their field, or by stretching the bar. Correcting the actual start or moving the status date doesn't, so a tick may offer a last day that's sooner than the bar's.
- An actual date has to be a working day, no later than the status date, and a last day no sooner than the first. It may be sooner than links or the project's start allow. An actual start that has since become a day off can stay.
- The table and the spreadsheet give a task's progress as "Finished", "4 days left", "Should have started" if only the status date keeps it from being sooner, or else "Not started". The task list marks the middle two.

### Putting a task back

- "Put back as in the original", in a picked task's panel, gives it the length and the fixed date that it has there, or none where it has none. It gets the original's hold if it's under way in both plans or in neither, and otherwise none. It waits for just the tasks that it waited for there, with the same ends and waits.
- Nothing else changes, not even its name, its row or the links out of it, so it may still not lie on its gray bar. It's one change, for saving and for Undo.
- A link from a task that has since been deleted is left out, and a message names that task as the original does. If a link would make a loop, nothing is put back, and no other task's link is removed to make way.
- The button is shown for an unfinished task that's in the original, when any of those things differs, apart from a link that would be left out.
- Progress is never put back, so a task isn't ticked or started again. One that's under way keeps its actual start and its days left, even if a stretch set those, and a message says so. Its planned length shows once its progress is cleared. If it's a milestone in the original, it's refused until then.

### How a delay is traced

The causes of a delay add up to it, and name only what really changed. They come from comparing the plan with its original, so the order of the edits doesn't matter.

- **The route.** A delay is traced back along the links that push the task now. If two routes push it equally, one is shown. It stops at a task that isn't late. Earlier deletions and links get the credit for no more days than that task is ahead, and any others are its "head start".
- **A task's own days** are the working days by which it starts later than both its original start, if it has one, and the day on which its links and the project's start would now put it. The rest is traced back as if it stood on the later of those.
- Own days read "has a later fixed start" up to such a start. If the task hasn't started, they then read "hasn't started" up to and including the status date, or "hasn't been reached" for a milestone. The others read "starts later than it had to", or "started" once it has. No line says that a task was moved, since a stretch that holds it, or a new working day before it, can look just like a drag.
- **A task that has started** is traced in the same way, by its whole bar. If it started sooner than that later day, it "was done without waiting" for the difference, or "started without waiting" if it's under way. But if one of its links, or the project's start, still puts it just where it is, it's traced to that.
- **If a link puts a task's days left just where they are,** the trace follows that link, even if the status date or a hold would put them there too. They're compared with its original length, or with the days that it had left in the original: fewer are a "head start", and more are "got longer". A link to its finish passes the delay straight on. A delay that leaves by an actual start has nothing to do with the days left.
- **"Got longer" and "got shorter"** say what happened to a task's length, which includes any pause. A line also says if a task starts later because it got shorter while it's pushed by its finish, became a milestone, was unticked, or had its actual start changed or cleared.
- **"Now waits for"** is said only of a link that the original doesn't have, between those two ends. If the original had a task finished or under way ahead of a link that's still there, the days of that lead which it has lost go to the untick or the actual start. Those that it has kept are no change, and have no line.
- **Slack** is the days that the original left between a task and its links, and before the finish. They're counted first, even if the task that they ran beside has been deleted. For a task that was under way in the original, they're measured to its days left, and no route from those leaves by its actual start. Days that other work was going to take anyway, as when a new task is linked beside an old one or overlaps its follower, read "runs alongside other work".
- **Days won back** by deleting a task, or by removing or changing a link, have a line that names that cut. The list of late tasks shows these lines too, under what cost days. Tasks that were deleted in a row share a line, which includes their links.
- A cut wins back at most the days by which its two sides have come closer. But where the trace leads into the same task that it did, deleted tasks can win back all that they took, and a link all that's left. If several routes were cut, one gets the credit, from its last cut back.
- **"There are more days off",** or fewer, counts the working days lost or gained between the original's dates for the two ends of the trace. So a new holiday may be a cause even if it's before the project's new start, which is then charged with a day less. A milestone's own day counts too, if a date holds it there. If a new link leads back to something that used to come later, the line says that those days do or don't count as late.
- A finished task keeps its dates when the days off during it change. Those days come off that line, from the last such task back, and any more have a line that names the task. If it's then unticked, they go under "was reopened".

### The chart

- A drag goes just as far as the pointer does, wherever the chart is scrolled, and never changes a task by more days than the pointer has crossed. Holding it at the chart's edge scrolls. The chart gets no narrower until you let go.
- The bar of a task that's under way is drawn as done up to the status date, and as a pause over any working days from there to its days left.
- The chart widens to mark the status date, unless it would then span more than ten years. The summary always shows it.
- The labels at the chart's foot, "Finish", "Today" and "Status date", are drawn in front of the bars, and never over one another.

### Saving

- The browser keeps one project, and asks before replacing it, unless it can't be read. You can save the project as a file, open one, or export a spreadsheet.
- A field with no button is saved when you press Enter, or leave it or the page, but not if the details panel moves first.
- Undo goes back up to 200 changes, until the page is reloaded or another tab changes the project. A tab that has missed such a change refuses its next one, and catches up.
- If the browser can't save a change, as when its storage is full, the page keeps it, and a warning points to "Save to a file". If another tab saves meanwhile, this one keeps its own changes on the page, and can't save them in the browser any more, since that would erase the other's.
- Until a later change is saved in the browser, the browser asks before the page is reloaded, closed or left, even if you've dismissed the warning or saved a file. That covers a field that's still being typed. Some browsers can't ask, as when a phone closes a tab in the background.
- If the saved project can't be read, even one that an earlier version saved, a warning says so, and the page shows the sample, or an earlier version's project if it can read that. The warning's button downloads the saved text, unchanged, and changes nothing. Use it first, since the warning goes once a change is saved.

## Known limits

- What's being typed is lost when the details panel moves between the side and the foot, as when a tablet is turned.
- A phone on its side may have no room for the bars.
- The flag of a fixed date far past the finish is off the chart.
- Dragging a task that's under way reads "got longer", since the pause counts as its length.
- "New project" doesn't ask while the saved project is unreadable, and the warning's download then goes.

## What's proved

What's in this list is proved for every plan, of the scheduling code in `site/src/rules`. It covers the five rules that must always hold, though not the wording of a refusal. That the page calls it rightly and draws its answers, and that a delay's causes are the right ones, is only tested.

- **Slack.** Moving a task later by up to its shown slack changes neither the finish date nor how far any fixed date is missed. Any longer move makes the finish later, or breaks a fixed date, or misses a broken one by more. An unfinished task is marked as controlling the finish just when moving it a day later makes the finish later. This is about moving a task, or its days left, and not about making it longer (`promises.stet`).
- **The finish and the hatching.** The finish date is the last day of the bar that ends last. The hatching after a bar covers as many working days as its slack (`schedule.stet`).
- **Fixed dates.** One is reported broken just when a bar, finished or not, starts after its fixed start or ends after it's due. It's missed by the working days that the bar is past it, and by at least one. The worst is the most missed of those that can still be acted on, or of the rest if there are none (`schedule.stet`, `schedule_proofs.stet`).
- **Bars.** Work that's still to do begins and ends on working days, and covers as many as the task's length, or its days left. It begins as soon as its links, its hold, the project's start and the status date allow, and its fixed start too if it hasn't started. A link from an actual start counts from there (`schedule_proofs.stet`, `network.stet`, `tasks.stet`).
- **Under way.** Such a task's bar begins on its actual start, and its length is all the working days that the bar covers. Its actual start changes only if you enter, correct or clear its progress, tick it or delete it. Entering its days left records the status date. The days and that date change only if you enter the days again, stretch it, clear its progress, tick it or delete it. Its fixed start affects no task's dates or slack (`schedule_proofs.stet`, `plan.stet`, `plan/reports.stet`, `promises.stet`).
- **The status date.** It's never before the actual start of a task that's under way, and it can't be cleared while there's such a task. Any other status date is accepted, and changes nothing else that you entered (`plan.stet`, `plan/reports.stet`).
- **Actual dates.** Progress and actual dates are accepted just when they keep the rules under "Progress", and are recorded as you gave them. A refusal changes nothing. A task that's ticked with actual dates is as long as the working days that they cover (`plan/reports.stet`, `plan/ticks.stet`).
- **Moving.** An unfinished task can be moved by any number of working days, unless it would start after 2099. It lands just that far away, or as early as it can go if that's later. If it stays where it was, nothing changes. A drag across some days asks for no more working days than that, and never the other way. Counting the days that the pointer crossed is only tested (`promises.stet`, `nudges.stet`).
- **Ticking.** Without a status date, any unfinished task in a plan of up to ten years can be ticked. That moves no task, and doesn't change how far any fixed date is missed (`promises.stet`).
- **Finished tasks.** A finished task stays on its recorded dates until you untick or delete it. Its fixed date, kept or missed, affects no task's dates or slack, nor which tasks control the finish (`plan.stet`, `promises.stet`).
- **Putting back.** The task gets the original's planned length and fixed date, and just the original's links into it, less those from deleted tasks. It gets the original's hold if it's under way in both plans or in neither, and otherwise none. Everything else in the plan stays, including the task's name, row, actual start and days left (`plan/putting_back.stet`, `links.stet`).
- **When a task can be put back.** There's something to put back just when the task is unfinished, is in the original, and differs in one of those ways. If the plan is still the original, marking a task as under way or clearing its progress gives it nothing to put back. Where there's something, it's refused only for a loop, or for being under way when the original has it as a milestone. A refusal changes nothing. The deleted tasks that it waited for are all found, and no others (`plan/putting_back.stet`, `promises.stet`).
- **Edits keep to themselves.** Editing a task's name, length, dates or progress changes nothing that you entered for another, nor the links, the calendar, the project's start or the status date. Deleting a task takes just it and its links, removing a link takes just that link, and reordering loses nothing. A fixed date that you enter keeps a task's hold, unless the task hasn't started and must now start sooner than that (`plan/`).
- **Kinds of fixed date.** Choosing a kind changes nothing that you entered but that task's fixed date. If the date that it had is noted, going straight back leaves the plan as it was. That the page notes it, and for how long, is only tested (`plan/fixed_dates.stet`, `fixed_kinds.stet`).
- **Loops.** A plan's links never have a loop. A link between two tasks is refused only if it would make one, or if its two ends are linked already. A refused link changes nothing (`links.stet`, `plan/linking.stet`).
- **Delays.** The slip of a task, or of the finish, is the working days from its original last day to its present one, by the present calendar. It has causes just when that's above zero, and their days add up to it. That they're the right causes isn't proved (`delays.stet`).
- **Working days.** Counting them never skips a working day, and never counts a day off (`calendar.stet`).

The proofs stop in these places:

- **Other refusals.** The page may refuse a change that's called accepted above: if the project would run for over ten years, or if another tab has changed it.
- **Whole plans.** Undo, Redo and opening a project put one plan in place of another, so what's proved of edits doesn't cover them. They can change a finished task's dates, or an actual start.
- **Causes.** Adding up doesn't show that a line names the right change, or has the right share. A line such as "runs alongside other work" takes the saved days that no other line accounts for.

## What's checked at run time

- The page refuses any change, even a move, after which the plan and its original would span more than ten years (3,660 days).
- A file or a saved project isn't opened if it has a loop, a link to a missing task, a number out of range, or a longer span than that. Nor is a file that repeats a link, or that would give a new task the id of one in the original.

## What's only tested

- That the rules never panic or run for ever.
- Which weekday a date is. On generated plans, the bars' dates are also compared with a slow scheduler's.
- That putting a task back is one step for Undo, and what its messages say. On generated plans, it's also compared with relinking the task by hand. It can't change the original, which it's only given to read.
- Which days a tick offers, what counts as entering days left on the page, which tasks "Should have started", which task a refusal names, and that older projects still open.
- How a drag or a typed date becomes a move, that a drag keeps up with the pointer in a chart that's scrolled, where a stretched bar lands, and that a task which is dragged back is released.
- Which causes a delay has, and the days of each. On generated plans, every figure and the route are compared with a slow model's (`slow_causes.tests`), which allows any of the routes that tie. That model follows the rules above, so other tests go by the dates alone: one drag or one holiday is the whole cause, an untick or a new actual start costs days only in that task's name, and ticking without a status date, a later holiday or an unrelated task changes no cause. A task that's under way, and that no link holds back, has the causes that it would if it were finished. "Longer", "shorter", "later", "sooner", "more", "fewer" and "now waits for" are checked against the two plans, and a task that "starts later than it had to" has to be able to start that much sooner, with a bar of as many working days, once it's released and unticked.
- All that the page draws and does: which task and days it hands the rules, bars, which arrows are marked, figures, the list of late tasks, dragging, forms, Undo, saving, asking before unsaved work is left, and files. Page tests read these back, and compare them with answers that were worked out by hand. One of them follows the example above.
- What takes a real browser. `test/labels.py` checks that no line shows through a label, `test/foot_labels.py` that nothing covers those at the chart's foot, `test/crash.py` that the last changes outlast a killed browser, and `test/stay.py` that unsaved ones are still there if you're asked and stay.

## The code

It's all in `site/src`.

- `rules/` has the scheduling and its proofs, with no vars or views. Start at `plan.stet`, whose edits are in `plan/`. `schedule.stet` gives a plan its dates, and `delays.stet` traces its delays.
- Every change goes through `editor.stet`. `saving.stet` keeps the project in the browser, and `history.stet` keeps the steps for Undo.
- `shown.stet` has the dates to draw, even during a drag, and `selection.stet` has the picked task. `chart/` and `panel/` draw them.

The page uses Stet's look, icons, uploads, data_table, sortable (its `dragging` moves the bars too), panes and undo, and the dialog, toasts, tabs, menus, tooltips, shortcuts and combobox widgets. It leaves two parts that might have fitted. `extra/zoomable` scales a whole picture, where this chart has to widen its days and keep its rows and text as they are. `MultiSelect` shows chips, which have no room for a link's two ends and its wait.
