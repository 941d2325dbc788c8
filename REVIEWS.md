# Reviews

## 2027-01-09, of 2d6e970: no bug found
I typed into the built program on a terminal, and read its screen and its files.

### What I tried
- **Moving on and joining rows.** 556 drawn plans, with about 3,100 moves among changes of a loan's length and accepted suggestions, quitting and reopening after each. I compared them with a model of my own, written from NOTES.md, that follows single copies. The checkouts, lines and expirations on the screen agreed. No move changed a later month, what's left of the budget, or a copy's checkouts or loan, and each kind became one row.
- **Suggestions.** In about 690 searches on those plans, none went over the budget, had a copy that could be dropped or bought later, or left out a copy that it could afford and that would save a day. I timed over 1,000 more, with up to 90,000 waiting for a title. None crashed, and Esc stops the work.
- **Forms and keys.** Odd dates, amounts and counts; titles with quotes, formulas, wide letters and pasted control characters; a paste into the table; 60 runs of 300 random keys; and screens from 1×1 to 300×80. Every plan that was saved opened again.
- **Files.** Plans that were empty, cut short, or had unknown or repeated fields; one deleted while open, one in a missing folder and one behind a link; two programs on one plan; the order list aimed at the plan; and a pipe for input. Nothing that I typed was lost without a message.
- **Older builds.** A plan that was moved on by the build before joining shows the same screen now. That build refuses a joined plan that it can't read in full.

### For the owner to decide
These follow the notes, but could hurt a user. The worst is first.

1. **Correcting a joined row can invent checkouts, with no warning.** Take a title with 200 waiting and 10 requests a month, buy one 26-checkout copy in each month of 2027, and move on twelve times. The row is "own 12 copies", "8–24 uses left each, 12 out", which is 193 checkouts. Press `e` and change the copies to 11. It's now "24 uses left each", which is 264 checkouts with none out, and those still waiting fall from 147 to 123. So taking a copy away shortens the line. The ticket asks for `e` to work as on any carried row, but those used to differ by about one checkout, and README.md's monthly routine tells you to make this edit. The form shows only the 24, and there's no longer a way to correct one of the copies. Should it keep the others' checkouts, or warn?
2. **Owned copies that you type are taken to be on the shelf,** though a title with a waiting list usually has them all out. With 1 waiting and one copy until 2027-01-10, January's forecast is a wait of 0 days and nobody still waiting. If that copy is really out until the 15th, the reader is never served. README.md says so, but no form can enter a due date.
3. **A month can be closed without its order list ever being written.** `m` says that the purchases will leave the list, and only `u` in the same run brings them back. After quitting, the plan has Spent and the owned rows, but not what was bought at what price.
4. **Suggestions are made for months that have passed.** A plan that begins in March 2026, opened in January 2027, suggests buying in March 2026 and counts the days saved from then. Nothing on the screen says that the plan is behind.
5. **A search can take much longer than README.md's times suggest,** when the budget is nearly enough to end the waiting. Over five years, 200 titles with 33 to 100 requests a month at first and $1.4 million took about 3 minutes, where buying greedily took 78 seconds. Three titles with about 15,000 requests a month each and $9 million took 4 minutes, against 58 seconds. Both are within the five times that the notes allow, and were timed with other searches running. The screen shows no progress meanwhile.
