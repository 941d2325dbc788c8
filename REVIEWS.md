# Reviews

## 2027-01-09, of 2d6e970: no bug found
I typed into the built program on a terminal, and read its screen and its files.

### What I tried
- **Moving on and joining rows.** 556 drawn plans, with about 3,100 moves among changes of a loan's length and accepted suggestions, quitting and reopening after each. I compared them with a model of my own, written from NOTES.md, that follows single copies. The checkouts, lines and expirations on the screen agreed. No move changed a later month, what's left of the budget, or a copy's checkouts or loan, and each kind became one row.
- **Suggestions.** In about 690 searches on those plans, none went over the budget, had a copy that could be dropped or bought later, or left out a copy that it could afford and that would save a day. I timed over 1,000 more, with up to 90,000 waiting for a title. None crashed, and Esc stops the work.
- **Forms and keys.** Odd dates, amounts and counts; titles with quotes, formulas, wide letters and pasted control characters; a paste into the table; 60 runs of 300 random keys; and screens from 1×1 to 300×80. Every plan that was saved opened again.
- **Files.** Plans that were empty, cut short, or had unknown or repeated fields; one deleted while open, one in a missing folder and one behind a link; two programs on one plan; the order list aimed at the plan; and a pipe for input. Nothing that I typed was lost without a message.
- **Older builds.** A plan that was moved on by the build before joining shows the same screen now. That build refuses a joined plan that it can't read in full.

### For the owner to decide
These follow the notes, but could hurt a user. The worst is first.

1. **Correcting a joined row can invent checkouts, with no warning.** Take a title with 200 waiting and 10 requests a month, buy one 26-checkout copy in each month of 2027, and move on twelve times. The row is "own 12 copies", "8–24 uses left each, 12 out", which is 193 checkouts. Press `e` and change the copies to 11. It's now "24 uses left each", which is 264 checkouts with none out, and those still waiting fall from 147 to 123. So taking a copy away shortens the line. The ticket asks for `e` to work as on any carried row, but those used to differ by about one checkout, and README.md's monthly routine tells you to make this edit. The form shows only the 24, and there's no longer a way to correct one of the copies. Should it keep the others' checkouts, or warn?
2. **Owned copies that you type are taken to be on the shelf,** though a title with a waiting list usually has them all out. With 1 waiting and one copy until 2027-01-10, January's forecast is a wait of 0 days and nobody still waiting. If that copy is really out until the 15th, the reader is never served. README.md says so, but no form can enter a due date.
3. **A month can be closed without its order list ever being written.** `m` says that the purchases will leave the list, and only `u` in the same run brings them back. After quitting, the plan has Spent and the owned rows, but not what was bought at what price.
4. **Suggestions are made for months that have passed.** A plan that begins in March 2026, opened in January 2027, suggests buying in March 2026 and counts the days saved from then. Nothing on the screen says that the plan is behind.
5. **A search can take much longer than README.md's times suggest,** when the budget is nearly enough to end the waiting. Over five years, 200 titles with 33 to 100 requests a month at first and $1.4 million took about 3 minutes, where buying greedily took 78 seconds. Three titles with about 15,000 requests a month each and $9 million took 4 minutes, against 58 seconds. Both are within the five times that the notes allow, and were timed with other searches running. The screen shows no progress meanwhile.

## 2027-01-09, of 3221baa: no bug found
A second review of the same code, which looked where the first didn't. I typed into the built program on a terminal.

### What I tried
- **The numbers that the first review didn't compare.** On 260 drawn plans I made about 6,000 changes: purchases, requests, owned copies, terms, last days, settings, suggestions and moves. After each, a model of my own that follows single copies agreed with the screen on the average waits, the checkouts unused and at end, a cell's comparison and "One more", and the suggestions' total saving. The order list then matched the table, and undo retraced each run.
- **Changing only the budget,** on about 600 small plans with 9 to 11 budgets each. Just once did more money save fewer days, by 1.7%.
- **Time.** About 1,280 searches stayed within the notes' limit. I timed the slower ones against a build that only buys greedily. Two years of searching and moving on each month, on five plans, slowed no search past a few seconds at the months that I sampled. With 2,000 titles, twelve moves took 3.5 seconds and edits were instant.
- **The terminal.** Typing ahead through several forms, the mouse, resizing inside a form, odd time zones, and Ctrl-Z just after a change and then closing the terminal. The change was saved each time.
- **Files and edges.** An order list aimed at a folder, a pipe or a full device; a plan with a byte-order mark or private permissions; titles such as "11/22/63" and "007"; the largest costs; and moving on in 2999.

### For the owner to decide
These break no rule in the spec or the notes, but could hurt a user. The worst is first. The first review's five still stand.

1. **When the budget can end all waiting, the suggestions can spend much more than that takes.** Start a plan with $1,000. Add a title with 100 waiting and no new requests, sold at $4 per use and at $27.50 for 26 checkouts. `s` suggests 94 uses and 6 copies for **$541**, which leaves 150 checkouts that nobody asks for. With a budget of $400 it suggests 100 uses for **$400**. Both save the same 73,100 days and leave nobody waiting. Of 489 drawn plans with ample money, 32 spent over 10% more than the program itself did for the same saving on a smaller budget, and the worst 55% more. Should the cheaper of two equally good lists win?
2. **A window that's been left open can write an order list that's out of date, with no warning.** Open one plan in two terminals. In the first, close January and quit. In the second, `w` and `y` write January's purchases to orders.csv, though the plan now has them as bought, so they could be ordered twice. That window says that the file has changed only after an edit.
3. **Work that can't be saved is hard to get back.** After an edit in that second window, no key saves under another name, and `q` quits without asking. The only copy of the edits is the plan that's printed, which for 200 titles was about 6,900 lines, more than many terminals keep.
4. **The first review's slow searches reach 7 minutes, with less money than README.md's example.** README.md says that 2,000 titles over five years take 18 seconds with $200 each and 42 with $10,000, and that more money takes longer. Mine had up to 150 waiting and 20 requests a month each. They took 11 seconds with $200 each, and 424 with $1,000, which is four times greedy. For 200 such titles, $200, $1,000 and $10,000 each took 1, 31 and 7 seconds.
5. **A series' titles can't be told apart in the suggestions.** Three Harry Potter books are each listed as "Harry Potter and the…", even at 200 columns. You see which is which only after taking them.
6. **A click picks the row but not the month.** In the example, clicking April in the $60 row and typing 7 buys them in January, where the cursor was. The mouse isn't in the help, but it does move the cursor.
