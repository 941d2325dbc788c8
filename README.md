# Shorter Waits for Ebooks

A library's buying table, in the terminal. It plays each title's waiting list against licenses that expire by date or by use, and shows what each purchase does to readers' waits. It suggests where the rest of the budget would remove the most waiting, and writes an order list.

    stet build
    cp examples/branch.json plan.json
    tmp/main plan.json

Press `s` for suggestions and `y` to take them, and then `w` and `y` to write orders.csv. To start a plan of your own, name a file that doesn't exist yet. The plan is saved as it changes. `--orders FILE` puts the order list somewhere else. If another window or program has changed the plan's file, neither the plan nor the order list is written, so quit and reopen it.

## The table

    Shorter Waits   Budget $1,000.00   Planned $999.59   Left $0.41
    1 still waiting after Dec 2028   Avg wait 4+ days   90 unused   +75 at end
                             2027                                     ▸  Avg  Still
    Wait in days, asking in   Jan   Feb   Mar   Apr   May   Jun   Jul  wait in line
    The Salt Road               0     0     0     1     1     0     0      0      0
      new requests             14    14    14    14     7     7     7        84 now
      own 4 copies            until 2027-06-30
      $60 24 months             3     ·     ·     ·     ·     ·     ·       $180.00
      $4.50 pay per use        85     5     5     3     ·     ·     2       $472.50
    ── The Salt Road ───────────────────────────────────────────────────────────────
    Checkouts                  98    13    15    13     8     7     7
    In line at month's end      ·     1     ·     1     ·     ·     ·
    Copies expiring             ·     ·     ·     ·     ·     4     ·
    Checkouts unused            1     ·     ·     ·     1     4     ·
    Buying 3 for $180.00 saves 30,191 days of waiting. One more: 35.
    Average wait 137+ → 0 days, still waiting 79 → 0, unused 0 → 26

A title's row has the average wait of the readers who ask in each month. A `+` means that some of them are still in line when the forecast ends, so the real wait is longer. Type the copies to buy into a row with a price, and the forecast follows each digit. "Unused" counts the checkouts that are lost for good, and "at end" those that could still be lent when the forecast ends.

| Key | What it does |
|-|-|
| Arrows, Tab, Shift-Tab | Move by a cell, or by a title |
| A click | Go to that row and month. On a row's label or totals, it keeps the month |
| 0 to 9, `+`, `-`, Backspace, Delete | Set the copies to buy, or the new requests from that month on |
| `t` | Add a title and its waiting list |
| `o` | Add copies that the library owns |
| `l` | Add a license that's for sale, limited by months, checkouts, both or neither. One checkout with no months is pay per use |
| `e`, `x` | Edit or remove the row |
| `b` | Set the budget, the months to forecast, the length of a loan and what's been spent so far |
| `s` | Suggest purchases, each copy as late as it can be bought without more waiting. Esc stops it |
| `w` | Look over the order list, and write it |
| `m` | Close the first month, and move the plan on |
| `v` | Show just one row for each title |
| `u`, `?`, `q` | Undo, help, quit |

The forecast takes the owned copies that you type to be free on its first day. Some may really be out on loan, so a wait can look a loan too short, or much more if the copy expires before it's back. NOTES.md has the forecast's other assumptions.

## A month's routine
1. Before the month begins, type its purchases or take the suggestions, and write the order list with `w`. Order that month's lines.
2. When it's over, make its column match what you really bought. Press `m`, look over the purchases, and press `y`. One `u` takes that back.
3. Correct what differs from the forecast with `e` and `x`: the waiting lists, and the copies and checkouts that are left.
4. If the invoice differs, put the real total under "Spent so far" in `b`. For a new year, set the new budget there, and Spent to 0.

A move adds the month's cost to Spent, and what's left is the budget less Spent and Planned. The forecast begins a month later, with the lines that it expected. The month's purchases leave the order list and become owned copies, and those that have ended are dropped:

    own 2 copies            until 2028-12-31, 2 out
    own 3 copies            24–25 uses left each, 1 out
    own 6 checkouts         pay per use

A move also joins each title's owned rows of the same kind, in the place of the highest, whether you typed them or they came from purchases. Rows are of the same kind if they have the same last day, or neither has one, and either both or neither have a limit on checkouts. Pay-per-use rows are a kind of their own. Each copy keeps its checkouts and its due date, and those from the higher rows are still used up first. If one kind comes to more than 99,999 copies or pay-per-use checkouts, its rows all stay apart. Only a move joins rows, and `u` brings them back.

Copies that are "out" stay on loan until they're due. Correcting a row keeps those loans. If you lower its copies, the ones with the fewest checkouts left go first, and the rest stay as they are. Copies that you add are free, and a new number of checkouts goes to every copy. `b` can't go back to a closed month.

## How good the suggestions are
The search buys greedily, and then trades purchases for others that remove more waiting, or as much for less money. It can still miss the best plan. On 20,000 small drawn plans, it saved as much as trying every possibility did on all but four. **The worst share of the best saving was 96.5%,** or 389 days of 403. Larger plans have too many possibilities to try. The example is left with 1,747 of its 186,191 days of waiting, where 1,724 is the least that's been found.

It can miss the cheapest list too. On those 20,000 plans, no list did as well for less. On 10,000 others, each with one title and money to spare, it found the cheapest way to end the waiting on all but 12. **The worst cost 29% more than it had to,** or $16.71 where $12.92 would do. Whatever the budget, a title's suggestions cost no more than ending its waiting on its cheapest pay-per-use license, if it has one and the cells have room.

| Titles, with $200 for each | A search over two years | Over five years |
|-|-|-|
| 200 | 1 second | 2 seconds |
| 2,000 | 7 seconds | 18 seconds |

The example takes a tenth of a second. More money takes longer, even once nobody waits, since the search then looks for a cheaper list: $10,000 each for 2,000 titles over five years took two and a half minutes. The search stops after a set amount of work and not by the clock, so a plan gets the same suggestions on any computer.

## What's proved
The proofs cover the calculations below. Reading what you type, drawing the screen, and reading and writing files are only tested, apart from the one check before an order list is written. The proofs don't rule out a crash, or a calculation that never finishes.

**Lending**
- Every projected checkout is of a copy that's owned or bought, on a date when it can be lent. An owned copy can be lent through its last day, but not before it's due back. A purchase can be lent from the first of its month, for its number of months.
- The copies in a cell, or in a row of owned copies, never make more checkouts than they allow together, and no more of them are out than there are. Nobody waits while one of them could be lent. Copies that a move left with different checkouts or due dates are counted separately.
- Readers are served in the order that they asked, none before asking, and none is skipped or served twice. Each month's requests join the line within that month.

**Readers still waiting**
- Everyone who is on a list now or expected to ask is either served or counted as still waiting when the forecast ends.
- Each month's checkouts and the line at its end are counted from those same checkouts. A reader who is never served is counted under the month that they asked in.
- The table's forecasts are always those of the current plan. Its total still waiting covers every title, and so does the total for a plan with suggestions in it.

**Suggestions**
- The suggestions listed cost no more than the remaining budget, and the plan with them in it, together with Spent, comes to no more than the budget.
- That plan has exactly the listed copies added, all in the forecast's months. No typed purchase is moved or removed, and the settings, titles, waiting lists, requests, owned copies, prices and terms are unchanged.

**The order list**
- It has one line for each purchase in the table and no others, with that purchase's title, ISBN, month, license, quantity and price. The lines are in order of month, and add up to the cost of the table's purchases.
- It's written only after a fresh look at the plan's file has found it missing, or holding a version that this window has on record. That the record has just what the window read or saved is only tested. A change in the instant between that look and the write isn't noticed.

**Moving on**
- What's left of the budget is the same to the cent. The forecast begins a month later, with the same budget, length and loans' length.
- The closed month's purchases leave the table. Every other purchase stays in its month, and the titles, requests, prices and terms are unchanged.
- Each waiting list is the line that was forecast for the closed month's end.
- A move is refused if it would take a waiting list, Spent or the first month past its limit, and for no other reason.
- The step that joins rows adds and loses no copy. Each copy keeps its last day, its checkouts and its loan, and stays pay per use if it was.
- That step makes each kind one row, unless the kind has more than 99,999 copies. Which rows count as the same kind is only tested.

That you own the right copies after a move is not proved, since joining is only its last step. Turning the month's purchases into owned copies, taking off the checkouts that were used, carrying over the loans and dropping the copies that have ended are only tested.

**Correcting a row of owned copies**
- The row gets the number of copies and the last day that were entered. If its checkouts aren't changed too, every copy that stays keeps its checkouts, its loan and its place in the lending order.
- No correction adds a loan or moves its due date, and none ends a loan unless it takes copies away.

## What's only tested
- Which copies a correction drops, the checkouts of those that it adds, and that a new number of checkouts goes to every copy. Generated rows are corrected, and compared copy by copy with a model.
- The owned copies that the closed month leaves, with their checkouts and loans, the order of their rows, and that moving on never changes later months' checkouts, lines or expirations, even when it joins rows. Generated plans are moved on eight times, with the length of a loan sometimes changed in between. Each move is compared with the forecast before it, and copy by copy with the model.
- The days waited, the expirations and the unused checkouts, which day of its month a request comes on, which license or copy is lent first, and that no single copy goes over its own checkouts. On generated plans, the whole forecast is compared with a model that follows single readers and copies on its own calendar. Those plans begin in any month, and cross leap and century years.
- That the search suggests anything, since an empty list would meet the proofs, and how good its suggestions are. On each of 200 small plans, it saves at least 99% of what trying every possibility does. On a few kinds of plan, it does as well for its size with many more titles or readers. On 80 others, it leaves no more waiting than buying greedily did. The times above were measured by hand.
- What the suggestions cost, apart from fitting the budget. On generated plans with small and large budgets, no title costs more than the pay-per-use checkouts that the model needs to end its waiting. On each of 200 small plans, no list does as well for less.
- That nobody waits if the budget would pay for a pay-per-use checkout for every reader, and the cells have room.
- The days that each suggestion saves, and that no suggested copy could be bought in a later month without readers waiting longer. On generated plans, each one is tried in every later month.
- The text of the order list, which is compared field by field with the table on generated plans, and the order of its lines within a month.
- That the order list never takes the plan's file, even through links, and before the plan's first save. Also that it's still written if no other program has changed that file.
- The screen, including that it shows the waits, the readers still waiting, the checkouts unused and at end, the suggestions and the orders with their titles whole, and that `y` adds the suggestions that it shows.
- That a plan that was saved before rows were joined opens with the same rows and answers.
- The keys, the clicks, the forms, undo, and reading and saving the plan, including a full disk, a power cut, a closed terminal, being stopped during a search, and several copies of the program on one file.

## What's checked as it runs
Each entry is checked against its range when it's typed or read from the file. A file or a change of settings is refused if it would leave a purchase outside the forecast, or begin the forecast in or before a closed month. So is a file in which a row of owned copies disagrees with its own groups of copies, or has them out of their lending order.
