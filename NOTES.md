# Notes

## Open questions
- When are copies that I add to a joined row lent? The ticket doesn't say. They take turns with those from the lowest of the rows that it was made from, as they would in a row that was never joined.
- Should the order list be written if the plan's file is there but can't be read? Nothing then shows that it hasn't changed, so rule 17 wins: the list is refused, with the reason.

## Rules that always hold
1. No checkout starts on a license that hasn't arrived, has expired or has no checkouts left.
2. Readers are served in the order that they asked, and never before they asked.
3. A copy is never lent to two readers at once, and nobody waits while a copy is free.
4. Every reader is either served or counted as still waiting when the forecast ends.
5. Suggested purchases never cost more than the remaining budget, and never move or remove what I typed. Taking them adds exactly the copies listed, and changes nothing else.
6. No suggested copy could be bought in a later month, on the same license, without readers waiting longer. A later cell that's full doesn't count.
7. The order list has exactly the purchases in the table.
8. What I typed is saved, or I'm told that it wasn't.
9. If what's left of the budget would pay for a pay-per-use checkout for every reader, and the cells have room for them, the suggestions leave no waiting at all.
10. Writing the order list never takes the plan's file.
11. Moving on never changes the future. In every month that both forecasts cover, each title has the same checkouts, line at month's end and copies expiring. What's left of the budget is the same to the cent.
12. The rules for lending and for suggestions hold for carried copies and loans too.
13. Joining rows never adds or loses a copy, a checkout or a loan.
14. A plan that an earlier version saved opens with the same rows and answers.
15. Correcting a row's number of copies never changes the checkouts or the loan of a copy that stays.
16. A title's suggestions never cost more than the fewest checkouts on its cheapest pay-per-use license that would leave it no waiting, if it has one and the cells have room.
17. No order list is written from a plan whose file another program has changed.

## Other rules
- Waiting is every day that every reader spends on a list, up to the forecast's end. So one reader's 100 days weigh the same as 100 readers' one day.
- What's left of the budget is the budget less Spent and Planned. Spent changes only by a move or in `b`, and is shown unless it's zero.
- The top line leaves out the program's name when it wouldn't fit with it. If it's still too long, it wraps.
- Typed purchases may go over the budget, and the table shows by how much. Only suggestions are held to it.
- Owned copies that I type are free on the forecast's first day. One that's carried over on loan stays out until the date that it's due, whatever I then do to the first month or a loan's length. No form asks for due dates.
- A purchase arrives on the first of its month, and its months count from then, whether it's lent or not.
- Every loan that starts in the forecast lasts the plan's loan length, 21 days at first. The copy goes to the next reader on the day that it's due, and nobody returns early, renews or leaves the list.
- A loan that starts on a license's last day runs to its end.
- Readers who are on the list now count their wait from the forecast's first day, and are part of its first month's average.
- A month's new requests are spread evenly over it. There are none before the first month that has a number.
- Copies with no limit on checkouts are lent first, then metered ones, and pay per use last. Within each kind, the soonest to expire goes first, then the earliest to arrive, and then the highest in the table. Owned copies count as arriving on the first day, even if they're out then.
- Within a cell or a row of owned copies, the free copy with the most checkouts left is lent first. So a row's copies differ by at most one checkout, unless loans were shortened while some were out. In a joined row, this goes for each of the rows that it was made from, and the highest of those is still lent first.
- Since that order never looks ahead, a purchase can now and then make the waits longer. Its cell then shows a saving below zero.
- A pay-per-use purchase sets money aside for that many checkouts, from its month on. Any number can be out at once, and all of them count against the budget even if they aren't used.
- A metered license's checkouts are unused if it expires with them. Unmetered copies have one unused checkout for each loan's length that they spend on the shelf. The copies in one cell, or one row of owned copies, add their days together.
- Checkouts that are left when the forecast ends aren't unused, since they could still be lent. They're shown apart, as "at end": for all titles in the totals and the suggestions' comparison, and for one title in its details and a cell's comparison. They're left out when there are none, before or after.
- The counts in the totals and the comparisons have commas in their thousands. An average wait is written as it is in the table, with none.
- Suggestions keep spending while a copy saves even one day. Of two lists that leave the same waiting, the cheaper is suggested, though the search needn't find the cheapest.
- Suggestions needn't be the very best, but never leave more waiting than buying greedily does. A search may take five times as long as that, or two seconds if that's more.
- A suggestion's days saved suppose that the ones listed above it are bought. A cell's compare the plan with and without that cell.
- `b` can't move or shorten the forecast so that a purchase falls outside it, or begin it in or before a closed month. If a purchase comes before the new first month, it names the title and month, and points to `m`. Changing the first month in `b` closes no month, and doesn't update waiting lists or owned copies.
- A forecast has up to 60 months, a count is at most 99,999, and a price is from $0.01 to $99,999.99.
- The order list has every purchase, even over the budget, which it warns of. It's meant for a spreadsheet, so an ISBN, or a title that looks like a formula, gets a ' in front.
- If another program changes the plan's file, it isn't overwritten, and `w` leaves any earlier order list as it is. A file that has only been removed, or saved again with the same contents, doesn't count as changed. A plan that still can't be saved at the end is printed, and the exit code is 1 unless a signal ended the program.
- A form shows what the plan has, zero included. Only a new plan, which has no file yet, opens the budget's form by itself, and only there is the budget blank.
- A new plan begins in this month, by the computer's time zone. After that, today's date is ignored, so a plan gives the same answers on any day, and months that have passed are suggested and ordered for like any others until they're closed.
- A click on a row ends the number that I was typing, and never changes the plan or which months are on the screen. One on the headings or the details does nothing.
- The lists of `s`, `w` and `m` show a title of up to 120 characters whole, at 80 columns or more. The box grows as far as the screen allows, and a title that still doesn't fit its column has its numbers on the line below it.
- Undo goes back to the start of the run.

### Moving on
- `m` and `y` close the first month. The forecast begins a month later and is as long as before, and the month's whole cost is added to Spent. Later purchases and new requests stay in their calendar months.
- Each waiting list becomes the line that was forecast for the month's end. Waits and days on the shelf count from the new first day.
- Each cell that was bought becomes one row of owned copies with its license's last day, below the title's other owned rows and in the table's order. Pay-per-use checkouts that weren't used stay pay per use.
- Each copy keeps the checkouts that the forecast left it. One that has expired or has none left is dropped, even if it's on loan, and so is a row with no copies left. A copy that's due on the first day is free.
- Then a title's owned rows of the same kind become one, in the place of the highest. A kind is a last day, or none, and whether checkouts are limited. Pay per use is a kind of its own. Only a move joins rows.
- If the rows of one kind come to more than 99,999 copies or pay-per-use checkouts, not counting those that were dropped, they all stay apart and the move goes ahead.
- A joined row adds its copies' days on the shelf together, so it can count a few more checkouts as unused than its separate rows did.
- A move is refused at `y` if it would take a waiting list, Spent or the first month past its limit. Being over the budget doesn't stop it.
- A carried row's form shows the most checkouts that any of its copies has. That number isn't a change, even if I type it again. While the copies' checkouts differ, the form gives their range.
- With fewer copies, a row drops those with the fewest checkouts left, then those that are free soonest, and then those that are lent last. Added copies are free, and have the form's checkouts.
- A new number of checkouts, or a blank, goes to every copy, after any change to the number of copies. The copies that stay keep their loans and their lending order, whichever fields are changed.
- A pay-per-use row's form asks only for its checkouts. It takes 0, and the row then stays until it's removed or the plan moves on.
