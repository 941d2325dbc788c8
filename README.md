# Shorter Waits for Ebooks

A library's buying table, in the terminal. It plays each title's waiting list against licenses that expire by date or by use, and shows what each purchase does to readers' waits. It suggests where the rest of the budget would remove the most waiting, and writes an order list.

    stet build
    cp examples/branch.json plan.json
    tmp/main plan.json

Press `s` for suggestions and `y` to take them, and then `w` and `y` to write orders.csv. To start a plan of your own, name a file that doesn't exist yet. The plan is saved as it changes. `--orders FILE` puts the order list somewhere else.

## The table

    Shorter Waits   Budget $1,000.00   Planned $998.88   Left $1.12
    7 still waiting after Dec 2028   Avg wait 9+ days   133 checkouts unused
                             2027                                     ▸  Avg  Still
    Wait in days, asking in   Jan   Feb   Mar   Apr   May   Jun   Jul  wait in line
    The Salt Road               6    21    21    19    12     1     0      7      0
      new requests             14    14    14    14     7     7     7        84 now
      own 4 copies            until 2027-06-30
      $60 24 months             6     ·     ·     ·     ·     ·     ·       $360.00
      $4.50 pay per use        63     6     ·     ·     ·     ·     ·       $310.50
    ── The Salt Road ───────────────────────────────────────────────────────────────
    Checkouts                  83    16    20    10    18     7     7
    In line at month's end     15    13     7    11     ·     ·     ·
    Copies expiring             ·     ·     ·     ·     ·     4     ·
    Checkouts unused            ·     ·     ·     ·     ·     3     3
    Buying 6 for $360.00 saves 53,001 days of waiting. One more: 548.
    Average wait 248+ → 7 days, still waiting 115 → 0, unused 0 → 94

A title's row has the average wait of the readers who ask in each month. A `+` means that some of them are still in line when the forecast ends, so the real wait is longer. Type the copies to buy into a row with a price, and the forecast follows each digit.

| Key | What it does |
|-|-|
| Arrows, Tab, Shift-Tab | Move by a cell, or by a title |
| 0 to 9, `+`, `-`, Backspace, Delete | Set the copies to buy, or the new requests from that month on |
| `t` | Add a title and its waiting list |
| `o` | Add copies that the library owns |
| `l` | Add a license that's for sale, limited by months, checkouts, both or neither. One checkout with no months is pay per use |
| `e`, `x` | Edit or remove the row |
| `b` | Set the budget, the months to forecast and the length of a loan |
| `s` | Suggest purchases, each copy as late as it can be bought without more waiting. This usually takes under a second for 200 titles over two years, and about ten for 2,000. Five years can take ten times as long. Esc stops it |
| `w` | Look over the order list, and write it |
| `v` | Show just one row for each title |
| `u`, `?`, `q` | Undo, help, quit |

The forecast takes the copies that the library owns to be free on its first day. Some may really be out on loan, so a wait can look a loan too short, or much more if the copy expires before it's back. NOTES.md has the forecast's other assumptions.

## What's proved
The proofs start from the plan as it's held in memory, with its months and dates, and stop at the numbers and lists that are handed to the screen or the file. They cover the calls that finish, and don't rule out a crash.

**Lending**
- Every projected checkout is of a copy that's owned or bought, on a real date within its term: through an owned copy's last day, or from a purchase's month for its number of calendar months.
- The copies in a cell, or in a row of owned copies, never make more checkouts than they allow together, and no more of them are out than there are. Nobody waits while one of them could be lent.
- Readers are served in the order that they asked, none before asking, and none is skipped or served twice. Each month's requests join the line within that month.

**Readers still waiting**
- Everyone who is on a list now or expected to ask is either served or counted as still waiting when the forecast ends.
- Each month's checkouts and the line at its end are counted from those same checkouts. A reader who is never served is counted under the month that they asked in.
- The table's forecasts are always those of the current plan. Its total still waiting covers every title, and so does the total for a plan with suggestions in it.

**Suggestions**
- The suggestions listed cost no more than the remaining budget, and the plan with them in it costs no more than the budget.
- That plan has exactly the listed copies added, all in the forecast's months. No typed purchase is moved or removed, and the settings, titles, waiting lists, requests, owned copies, prices and terms are unchanged.

**The order list**
- It has one line for each purchase in the table and no others, with that purchase's title, ISBN, month, license, quantity and price. The lines are in order of month, and add up to the cost of the table's purchases.

## What's only tested
- The days waited, the expirations and the unused checkouts, which day of its month a request comes on, which license is lent first, and that no single copy goes over its own checkouts. On generated plans, the whole forecast is compared with a model that follows single readers and copies on its own calendar. Those plans begin in any month, and cross leap and century years.
- That the search suggests anything, since an empty list would meet the proofs, and how good its suggestions are. It's greedy and can miss the best plan. Over 100 small plans, it saves at least 99% of the waiting that trying every possibility does, but on a single one it can save little more than half. NOTES.md has examples.
- The days that each suggestion saves, and that no suggested copy could be bought in a later month without readers waiting longer. On generated plans, each one is tried in every later month.
- The text of the order list, which is compared field by field with the table on generated plans, and the order of its lines within a month.
- The screen, including that it shows the waits, the readers still waiting, the unused checkouts, the suggestions and the orders, and that `y` adds the suggestions that it shows.
- The keys, the forms, undo, and reading and saving the plan, including a full disk, a power cut, a closed terminal, being stopped during a search, and several copies of the program on one file.

## What's checked as it runs
Each entry is checked against its range when it's typed or read from the file. A file or a change of settings is refused if it would leave a purchase outside the forecast.
