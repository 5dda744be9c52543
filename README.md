# Project Bars and Slack

A project chart where linked tasks push one another along working days. It shows which tasks control the finish, how far each of the others can slip, how late the plan is against its original, and why. It runs in the browser with no server, and opens on a sample project.

It's written in Stet. Stet's pages are experimental, and this one has only been tried in Chromium.

    stet run --watch    # serves it at http://127.0.0.1:8080, and needs Node 22.15 or later
    stet prove          # proves the claims
    stet test           # runs the tests, some of them in Chromium
    stet release        # writes the site to site/dist

## Using it

- **Add a task** under the list, with its length in working days. A length of 0 makes a milestone.
- **Drag a bar** to move it, its right end to stretch it, or a dot beside it onto another task to link the two. The arrow keys move and stretch it too, and `?` lists the keys.
- **Pick a task** to give it a fixed date, or to say which ends a link joins and how long it waits.
- **Orange bars** control the finish. The hatching after any other bar is its slack.
- **Delays** saves the original plan, which then lies under the bars in gray, and lists the causes of each delay. **Calendar** has the project's start, the working week and the holidays.
- **Put back as in the original,** in a picked task's panel, takes back what you've tried out on that one task.
- **Tick a task** when it's finished.
- **Set a status date** under Calendar to report progress. A tick then asks for the actual dates, and a picked task takes an actual start and its days left.

The browser keeps one project, and asks before replacing it, unless it can't be read. A field with no button is saved when you press Enter, or leave it or the page, but not if the details panel moves first. You can save the project as a file, open one, or export a spreadsheet. Undo goes back up to 200 changes, until the page is reloaded or another tab changes the project. A tab that has missed such a change refuses its next one, and catches up.

If the browser can't save a change, as when its storage is full, the page keeps the change, and a warning points to "Save to a file". Until a later change is saved in the browser, the browser asks before the page is reloaded, closed or left, even if you've dismissed the warning or saved a file. That covers a field that's still being typed. Some browsers can't ask, as when a phone closes a tab in the background. If another tab saves meanwhile, this one keeps its own changes on the page, and can't save them in the browser any more, since that would erase the other's.

If the saved project can't be read, even one that an earlier version saved, a warning says so, and the page shows the sample, or an earlier version's project if it can read that. The warning's button downloads the saved text, unchanged, and changes nothing. Use it before you change anything, since the warning goes once a change is saved.

## The rules

1. **Slack is exact.** Delaying a task by its shown slack never moves the finish. One more working day always does, unless a fixed date is reported broken.
2. **A link that would make a loop is refused,** and the page spells out the loop.
3. **Finished tasks never move,** even if the calendar, the project's start, the status date or their links change.
4. **No work that's still to do lies on or before the status date.**
5. **An actual start changes only when you change it.**

Where the brief is silent, the page goes by these:

- A task starts as soon as its links, its fixed start, the project's start and any status date allow. One that's dragged later is held there, until it's released or dragged back. Links can still push it on, and it keeps its hold if they then stop it from going back.
- A drag goes just as far as the pointer does, wherever the chart is scrolled, and never changes a task by more days than the pointer has crossed. Holding it at the chart's edge scrolls. The chart gets no narrower until you let go.
- Stretching a task that's pushed by its finish holds it where it was. Shortening a bar doesn't release it.
- A fixed date is "must start on" or "must finish by". Links and drags can push a task past it, and the date is then reported broken. A fixed start that you enter releases a task only if it was held later than that. A fixed start on a day off is broken too.
- A kind of fixed date that's new to a task begins where the task is. While the task stays picked, going back to a kind brings back the date that it last had, even by way of "No fixed date". Choosing a kind never releases a hold, so choosing another and going straight back leaves the plan as it was. The dates are forgotten once another task is picked, or the page is reloaded.
- Slack stops short of breaking a fixed date, or of missing a broken one by more. So a task can have no slack and yet not control the finish.
- Without a status date, ticking a task records the dates that it has then, and never changes how many fixed dates are broken, or by how much. Unticking it lets it move again. Today's date pushes nothing.
- A finished task's fixed date still counts, and it keeps its flag, in red if it's broken. It's broken if the recorded first day is after "must start on", or the recorded last day is after "must finish by". It's missed by the present calendar's working days after the date, up to and including that recorded day, and by at least one. The status then reads "Finished, missed its date by 3 days".
- A finished task's missed date changes no task's dates or slack, nor which tasks control the finish.
- The summary names the worst broken date that can still be acted on, or failing that the worst of those whose day has been recorded.
- A loop is any route of links from a task back to itself, whichever ends they join.
- A milestone falls at the end of its day, even one that waits for a task's start. If that task starts on 4 March, the milestone is dated 3 March.
- A planned length or a wait is at most 365 working days, a project runs for at most ten years, and the dates that you enter are from 2000 to 2099.
- The labels at the foot of the chart, "Finish", "Today" and "Status date", are drawn in front of the bars, and never over one another.
- There's no limit on the number of tasks. A real plan has up to 200, and drags get jerky at about that size.

## Progress

Progress is as of the end of the status date, which can be any date and never moves by itself. All work that's still to do comes after it, open milestones too. Without one, nothing here applies.

- The original keeps its dates. One that's saved later keeps the status date and the progress that it had then.
- The chart widens to mark the status date, unless it would then span more than ten years. The summary always shows it.
- **A task is under way** once it has an actual start and 1 to 365 working days left. A milestone can't be. Its bar runs from the actual start to the end of its days left, and that's its length. The bar is drawn as done up to the status date, and as a pause over any working days from there to its days left.
- Its days left behave like a task of that length, so its links, its hold and the project's start all push them, and its slack is theirs. Links from its start count from the actual start. A later status date leaves the days left as they were entered.
- Starting a task releases its hold. A later drag holds just its days left. That hold outlasts a correction, and goes when its entries are cleared. Clearing them also brings back its planned length.
- Its "must start on" counts as a finished task's does. It's judged by the actual start, holds up nothing, and is named in the summary only after the dates that can still be acted on. The status then reads "1 day slack, missed its date by 1 day". Its "must finish by" is still an unfinished task's.
- The status date can't be cleared, or put before the actual start of a task that's under way. The refusal names the first such task in the list. Finished tasks don't restrict it, and keep their dates even if those are after it.
- **A tick** asks for the actual first and last days, or a milestone's one day, and releases any hold. The task's length becomes the working days that they cover, even if that's more than 365. Unticking leaves it not started, with that length, or with 365 days if it took longer.
- A tick offers the days that the task would have if the status date were still the original's, which may have had none, but no day after the present one. For one that's under way, those are its actual start and the end of its days left.
- Those days left count from the status date at which you last entered them, even as the same number. You enter them by typing them, by pressing Enter in their field, or by stretching the bar. If the original was saved after that, they count from its status date.
- Correcting the actual start doesn't enter them, and nor does moving the status date. So a tick may offer a last day that's sooner than the bar's. If the days left still stand at a new status date, enter them again.
- An actual date has to be a working day, no later than the status date, and a last day no sooner than the first. It may be sooner than links or the project's start allow. An actual start that has since become a day off can stay as it is.
- **Progress,** in the table and the spreadsheet, reads "Finished", "4 days left", "Should have started" if only the status date keeps the task from being sooner, or else "Not started". The task list marks the middle two.

## Putting a task back

- The task gets the length, the hold and the fixed date that it has in the original, or none where it has none there. It waits for just the tasks that it waited for there, with the same ends and waits.
- The original's hold comes back only if the task is under way in both plans, or in neither. Otherwise it's put back with no hold, and the button goes by the same rule.
- Its name, its row, the links out of it, the rest of the plan and the original all stay. It's scheduled as usual, so it may still not lie on its gray bar. It's one change, for saving and for Undo.
- A link from a task that has since been deleted is left out, and a message names that task as the original does.
- The button is shown for an unfinished task that's in the original, when any of those things differs. A link that would be left out doesn't count. A finished task never moves, so it has no button until it's unticked.
- If a link would make a loop, nothing is put back, and the page spells out the loop. No other task's link is removed to make way.
- Progress is never put back. A task that the original had finished or under way isn't ticked or started again. One that's under way now keeps its actual start and its days left, and a message says so. Those are a report, and the plan can't tell a report from a stretch. It gets its planned length, which shows once its progress is cleared. If it's a milestone in the original, it's refused until its progress is cleared.

## How a delay is traced

The causes of a delay add up to it, and name only what really changed. They come from comparing the plan with its original, so the order of the edits doesn't matter.

- A delay is traced back along the links that push the task now, as far as something that isn't late. If two routes push it equally, one is shown.
- Take the day on which a task's links and the project's start would now put it, or its original start if that's later. (A new task has no original start.) Only the working days by which it starts after that day are its own: "has a later fixed start" up to such a start, and "starts later than it had to" for the others, or "started later than it had to" once it has started. The rest is traced back as if it stood on that day.
- That goes for finished tasks too. One that started before that day "was done without waiting" for the difference. But if one of its links, or the project's start, still puts it just where it is, it's traced to that.
- An unstarted task's own days, up to and including the status date, read "hasn't started", or "hasn't been reached" for a milestone. A later fixed start keeps its share, so those are the days after that.
- A task that's under way is traced like a finished one, by its whole bar, but it "started without waiting" and is never called done.
- If a link puts its days left just where they are, though, the trace follows that link, even if the status date or a hold would put them there too, as it does for a task that hasn't started. They're compared with its original length: fewer are a "head start", and more are "got longer". A link to its finish passes the delay straight on, as for any task. A delay that leaves by its actual start has nothing to do with its days left.
- If it was under way in the original too, those days are compared with the days that it had left then, since its whole bar would blame a link that hadn't changed. If it's late because that actual start has been changed or cleared, a line may say so.
- "Got longer" and "got shorter" say what happened to a task's length, which includes any pause in a task that's under way. One that's pushed by its finish starts later when it gets shorter, and its line says so.
- A task can also start later by becoming a milestone, or by being unticked after the original had it finished. Each has a line that says so.
- "Now waits for" is said only of a link that the original doesn't have, between those two ends. If the original had a task finished or under way ahead of a link that's still there, the days of that lead which it has lost read "was reopened", or say that its actual start was changed or cleared. The days by which it's still ahead, up to that lead, are no change, and have no line.
- Days that the original left between a task and its links are slack, and so are those that it had to spare before the finish. They're counted first, even if the task that they ran beside has been deleted.
- Days won back by deleting a task, or by removing or changing a link, have a line that names it. The list of late tasks shows these lines too, under what cost days.
- Such a cut wins back at most the days by which its two sides have come closer. But where the trace leads into the same task that it did, deleted tasks can win back all that they took, and a link all that's left.
- Where a delay falls on days that other work was going to take anyway, as when a new task is linked beside an old one or overlaps its follower, it "runs alongside other work".
- "There are more days off", or fewer, counts the working days that have been lost or gained between the original's dates for the two ends of the trace. A milestone's own day counts too, if a date holds it there. If a new link leads back to something that used to come later, the line says that those days do or don't count as late.
- A finished task keeps its dates when the days off during it change. Those days come off that line, from the last such task back, and any more have a line that names the task. If it's then unticked, they go under "was reopened".

There are limits to what a comparison can tell:

- Tasks that were deleted in a row share one line. A deleted task's line includes its links, since it can't be told whether they were removed first.
- A task that was under way in the original had its slack measured to its days left, and no route from those days leaves by its actual start.
- If several routes of the original were cut, one gets the credit, and along it the last cut is credited first.
- A trace stops at a task that isn't late, so the deletions and links before that are credited with no more days than it's ahead. Any other days that it's ahead are its "head start".
- Days off are counted at the original's dates. So a new holiday may be a cause even if it's before the project's new start, and that start is then charged with a day less.
- A plan can't always show whether there was a drag, so no line says that a task was moved. A stretch or a change of calendar can lead to "starts later than it had to" too: a task that's pushed by its finish is held once it's stretched, and a day off before a finished task may become a working day.

## Known limits

- What's being typed is lost when the details panel moves between the side and the foot, as when a tablet is turned.
- A phone on its side may have no room for the bars.
- The flag of a fixed date far past the finish is off the chart.
- Dragging a task that's under way reads "got longer", since the pause counts as its length.
- "New project" doesn't ask while the saved project is unreadable, and the warning's download then goes.

## What's proved

These hold for every plan. They're about the rules that the page calls, and the list after them says where the proofs stop. The files are in `site/src/rules`.

- **Slack.** Moving a task later by up to its shown slack changes neither the finish date nor how far any fixed date is missed. Any longer move makes the finish later, or breaks a fixed date, or misses a broken one by more. An unfinished task is marked as controlling the finish just when moving it a day later makes the finish later. This is about moving a task, or its days left, and not about making it longer (`promises.stet`).
- **The finish and the hatching.** The finish date is the last day of the bar that ends last. The hatching after a bar covers as many working days as its slack (`schedule.stet`).
- **Fixed dates.** One is reported broken just when a bar, finished or not, starts after its fixed start or ends after it's due. It's missed by the working days that the bar is past it, and by at least one. The worst is the most missed of those that can still be acted on, or of the rest if there are none (`schedule.stet`, `schedule_proofs.stet`).
- **Bars.** Work that's still to do begins and ends on working days, and covers as many as the task's length, or its days left. It begins as soon as its links, its hold, the project's start and the status date allow, and its fixed start too if it hasn't started. A link from an actual start counts from there (`schedule_proofs.stet`, `network.stet`, `tasks.stet`).
- **Under way.** Such a task's bar begins on its actual start, and its length is all the working days that the bar covers. Its actual start changes only if you enter, correct or clear its progress, tick it or delete it. Entering its days left records the status date. The days and that date change only if you enter the days again, stretch it, clear its progress, tick it or delete it. Its fixed start affects no task's dates or slack (`schedule_proofs.stet`, `plan.stet`, `promises.stet`).
- **The status date.** It's never before the actual start of a task that's under way, and it can't be cleared while there's such a task. Any other status date is accepted, and changes nothing else that you entered (`plan.stet`).
- **Actual dates.** Progress and actual dates are accepted just when they keep the rules under "Progress", and are recorded as you gave them. A refusal changes nothing. A task that's ticked with actual dates is as long as the working days that they cover (`plan.stet`).
- **Moving.** An unfinished task can be moved by any number of working days, unless it would start after 2099. It lands just that far away, or as early as it can go if that's later. If it stays where it was, nothing changes. A drag across some days asks for no more working days than that, and never the other way. Counting the days that the pointer crossed is only tested (`promises.stet`, `nudges.stet`).
- **Ticking.** Without a status date, any unfinished task in a plan of up to ten years can be ticked. That moves no task, and doesn't change how far any fixed date is missed (`promises.stet`).
- **Finished tasks.** A finished task stays on its recorded dates until you untick or delete it. Its fixed date, kept or missed, affects no task's dates or slack, nor which tasks control the finish (`plan.stet`, `promises.stet`).
- **Putting back.** The task gets the original's planned length and fixed date, and just the original's links into it, less those from deleted tasks. It gets the original's hold if it's under way in both plans or in neither, and otherwise none. Everything else in the plan stays, including the task's name, row, actual start and days left (`plan.stet`, `links.stet`).
- **When a task can be put back.** There's something to put back just when the task is unfinished, is in the original, and differs in one of those ways. If the plan is still the original, marking a task as under way or clearing its progress gives it nothing to put back. Where there's something, it's refused only for a loop, or for being under way when the original has it as a milestone. A refusal changes nothing. The deleted tasks that it waited for are all found, and no others (`plan.stet`, `promises.stet`).
- **Edits keep to themselves.** Editing a task's name, length, dates or progress changes nothing that you entered for another, nor the links, the calendar, the project's start or the status date. Deleting a task takes just it and its links, removing a link takes just that link, and reordering loses nothing. A fixed date that you enter keeps a task's hold, unless the task hasn't started and must now start sooner than that (`plan.stet`).
- **Kinds of fixed date.** Choosing a kind changes nothing that you entered but that task's fixed date. If the date that it had is noted, going straight back leaves the plan as it was. That the page notes it, and for how long, is only tested (`plan.stet`, `fixed_kinds.stet`).
- **Loops.** A plan's links never have a loop. A link between two tasks is refused only if it would make one, or if its two ends are linked already. A refused link changes nothing (`links.stet`, `plan.stet`).
- **Delays.** The slip of a task, or of the finish, is the working days from its original last day to its present one, by the present calendar. It has causes just when that's above zero, and their days add up to it. That they're the right causes isn't proved (`delays.stet`).
- **Working days.** Counting them never skips a working day, and never counts a day off (`calendar.stet`).

The proofs stop in these places:

- **The page.** That it hands the rules the right task and days, and draws what they answer, is only tested. That includes which arrows are marked, and how the late tasks are listed.
- **Other refusals.** The page may refuse a change that's called accepted above: if the project would run for over ten years, or if another tab has changed it.
- **Whole plans.** Undo, Redo and opening a project put one plan in place of another, so what's proved of edits doesn't cover them. They can change a finished task's dates, or an actual start.
- **Causes.** Adding up doesn't show that a line names the right change, or has the right share. A line such as "runs alongside other work" takes the saved days that no other line accounts for.
- **Crashes.** That the rules never panic or run for ever is only tested.

## What's checked at run time

- The page refuses any change, even a move, after which the plan and its original would span more than ten years (3,660 days).
- A file or a saved project isn't opened if it has a loop, a link to a missing task, a number out of range, or a longer span than that. Nor is a file that repeats a link, or that would give a new task the id of one in the original.

## What's only tested

- Which weekday a date is. On generated plans, the bars' dates are also compared with a slow scheduler's.
- That putting a task back is one step for Undo, and what its messages say. On generated plans, it's also compared with relinking the task by hand. It can't change the original, which it's only given to read.
- Which days a tick offers, what counts as entering days left on the page, which tasks "Should have started", which task a refusal names, and that older projects still open.
- How a drag or a typed date becomes a move, that a drag keeps up with the pointer in a chart that's scrolled, where a stretched bar lands, and that a task which is dragged back is released.
- Which causes a delay has, and the days of each. On generated plans, every figure and the route are compared with a slow model's (`slow_causes.tests`), which allows any of the routes that tie. That model follows the rules above, so other tests go by the dates alone: one drag or one holiday is the whole cause, an untick or a new actual start costs days only in that task's name, and ticking without a status date, a later holiday or an unrelated task changes no cause. A task that's under way, and that no link holds back, has the causes that it would if it were finished. "Longer", "shorter", "later", "sooner", "more", "fewer" and "now waits for" are checked against the two plans, and a task that "starts later than it had to" has to be able to start that much sooner, with a bar of as many working days, once it's released and unticked.
- All that the page draws and does: bars, arrows, figures, dragging, forms, Undo, saving, asking before unsaved work is left, and files. Page tests read these back, and compare them with answers that were worked out by hand. `test/labels.py`, which `stet test --scripts` runs, checks that no line shows through a label, `test/foot_labels.py` that nothing covers those at the chart's foot, `test/crash.py` that the last changes outlast a killed browser, and `test/stay.py` that unsaved ones are still there if you're asked and stay.

## The code

In `site/src`, `rules/` has the scheduling and its proofs, with no vars or views. `editor.stet` holds the open project, and every change goes through it. `chart/` and `panel/` draw it.

The page uses Stet's look, icons, uploads, data_table, sortable (its `dragging` moves the bars too), panes and undo, and the dialog, toasts, tabs, menus, tooltips, shortcuts and combobox widgets. It leaves two parts that might have fitted. `extra/zoomable` scales a whole picture, where this chart has to widen its days and keep its rows and text as they are. `MultiSelect` shows chips, which have no room for a link's two ends and its wait.
