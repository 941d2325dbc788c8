# Notes

## Open questions
- Is "waiting" every day that every reader spends on a list? The program assumes so, and counts up to the forecast's last day. So one reader's 100 days weigh the same as 100 readers' one day.
- May typed purchases go over the budget? The program lets them, so that a librarian can try things, and shows by how much. Only suggestions are held to it.
- When are the copies that the library already owns due back? The program doesn't ask, and takes them all to be free on the first day. That can make a wait look up to one loan too short.

## Rules that always hold
1. No checkout starts on a license that hasn't arrived, has expired or has no checkouts left.
2. Readers are served in the order that they asked, and never before they asked.
3. A copy is never lent to two readers at once, and nobody waits while a copy is free.
4. Every reader is either served or counted as still waiting when the forecast ends.
5. Suggested purchases never cost more than the remaining budget.
6. The order list has exactly the purchases in the table.
7. What I typed is saved, or I'm told that it wasn't.
