# Notes

## Rules that always hold
These cover every copy and loan, whether I typed it, bought it or carried it over by a move.

1. No checkout starts on a license that hasn't arrived, has expired or has no checkouts left. A copy is never lent to two readers at once, and nobody waits while a copy is free.
2. Readers are served in the order that they asked, and never before they asked. Each one is either served or counted as still waiting when the forecast ends.
3. Suggested purchases never cost more than the remaining budget. Taking them adds exactly the copies listed, and never moves, removes or changes what I typed.
4. No suggested copy could be bought in a later month, on the same license, without readers waiting longer. A later cell that's full doesn't count.
5. Suggestions do at least as well as pay per use, wherever a title is sold that way and the cells have room. If what's left of the budget would pay for a checkout for every reader, they leave no waiting at all. Whatever the budget, a title's suggestions never cost more than the fewest checkouts on its cheapest pay-per-use license that would leave it no waiting.
6. The order list has exactly the purchases in the table.
7. The order list never takes the plan's file. It isn't written if another program has changed that file, or if the file is there but can't be read. I'm then told why, and any earlier list stays as it is.
8. What I typed is saved, or I'm told that it wasn't. A plan that an earlier version saved opens with the same rows and answers.
9. Moving on never changes the future, and joining rows never adds or loses a copy, a checkout or a loan. In every month that both forecasts cover, each title has the same checkouts, line at month's end and copies expiring. What's left of the budget is the same to the cent.
10. Correcting a row's number of copies never changes the checkouts or the loan of a copy that stays.

## Other rules

### The forecast
- Waiting is every day that every reader spends on a list, up to the forecast's end. So one reader's 100 days weigh the same as 100 readers' one day.
- Readers who are on the list now count their wait from the forecast's first day, and are part of its first month's average. That's so after a move too, and days on the shelf also count from the new first day.
- A month's new requests are spread evenly over it. There are none before the first month that has a number.
- A purchase's months count from the first of the month that it's bought in, whether it's lent or not.
- Every loan that starts in the forecast lasts the plan's loan length, 21 days at first, even if it starts on a license's last day. The copy goes to the next reader on the day that it's due, and nobody returns early, renews or leaves the list.
- Copies with no limit on checkouts are lent first, then metered ones, and pay per use last. Within each kind, the soonest to expire goes first, then the earliest to arrive, and then the highest in the table. Owned copies count as arriving on the first day, even if they're out then.
- Since that order never looks ahead, a purchase can now and then make the waits longer. Its cell then shows a saving below zero.
- Within a cell or a row of owned copies, the free copy with the most checkouts left is lent first. In a joined row, this goes for each of the rows that it was made from, and the highest of those is used up first. Copies that I add to it take turns with those of the lowest.
- A pay-per-use purchase sets money aside for that many checkouts, from its month on. Any number can be out at once, and all of them count against the budget even if they aren't used.
- A metered license's checkouts are unused if it expires with them. Unmetered copies have one unused checkout for each loan's length that they spend on the shelf. The copies in one cell or one row add their days together, so a joined row can count a few more than its separate rows did.

### Suggestions and orders
- Typed purchases may go over the budget, and the table shows by how much. The order list still has them all and warns of it, and the month can still be closed.
- Suggestions keep spending while a copy saves even one day. Of two lists that leave the same waiting, the cheaper is suggested.
- Suggestions never leave more waiting than buying greedily does. A search may take five times as long as that, or two seconds if that's more.
- A suggestion's days saved suppose that the ones listed above it are bought. A cell's compare the plan with and without that cell.
- The order list is meant for a spreadsheet, so it begins with a byte-order mark, and an ISBN, or a title that looks like a formula, gets a ' in front.

### Moving on
- Each cell that was bought becomes one row of owned copies with its license's last day, below the title's other owned rows and in the table's order. Pay-per-use checkouts that weren't used stay pay per use.
- Each copy keeps the checkouts that the forecast left it. One that has expired or has none left is dropped, even if it's on loan, and so is a row with no copies left.
- A copy that's carried over on loan stays out until the date that it's due, whatever I then do to the first month or a loan's length. One that's due on the first day is free. No form asks for due dates.
- Last, a title's owned rows of the same kind become one, in the place of the highest, whether I typed or bought them. A kind is a last day, or none, and whether checkouts are limited. Pay per use is a kind of its own. Only a move joins rows.
- If the rows of one kind come to more than 99,999 copies or pay-per-use checkouts, not counting those that were dropped, they all stay apart and the move goes ahead.
- A move that would pass a limit is refused at `y`, with the reason.

### Correcting a row of owned copies
- The form shows the most checkouts that any of the row's copies has. That number isn't a change, even if I type it again. While the copies' checkouts differ, the form gives their range.
- With fewer copies, a row drops those with the fewest checkouts left, then those that are free soonest, and then those that are lent last. Added copies are free, and have the form's checkouts.
- A new number of checkouts, or a blank, goes to every copy, after any change to the number of copies. The copies that stay keep their loans and their lending order, whichever fields are changed.
- A pay-per-use row's form asks only for its checkouts. It takes 0, and the row then stays until it's removed or the plan moves on.

### Settings and the plan's file
- A forecast has up to 60 months, a count is at most 99,999, and a price is from $0.01 to $99,999.99.
- Spent changes only by a move or in `b`. Changing the first month in `b` closes no month, and doesn't update waiting lists or owned copies. If a purchase comes before the new first month, `b` names its title and month, and points to `m`.
- A form shows what the plan has, zero included. Only a new plan, which has no file yet, opens the budget's form by itself, and only there is the budget blank.
- A new plan begins in this month, by the computer's time zone. After that, today's date is ignored, so a plan gives the same answers on any day, and months that have passed are suggested and ordered for like any others until they're closed.
- A plan's file that has only been removed, or saved again with the same contents, doesn't count as changed by another program.
- A plan that still can't be saved when the program ends is printed, and the exit code is 1 unless a signal ended the program.
- Undo goes back to the start of the run.

### The screen
- The top line shows Spent unless it's zero, and leaves out the program's name when it wouldn't fit with it. If it's still too long, it wraps.
- Checkouts "at end" are shown for all titles in the totals and the suggestions' comparison, and for one title in its details and a cell's comparison. They're left out when there are none, before or after.
- The counts in the totals and the comparisons have commas in their thousands, but an average wait has none.
- A click on a row ends the number that I was typing, and never changes the plan or which months are on the screen. One on the headings or the details does nothing.
- The lists of `s`, `w` and `m` show a title of up to 120 characters whole, at 80 columns or more. The box grows as far as the screen allows, and a title that still doesn't fit its column has its numbers on the line below it.
