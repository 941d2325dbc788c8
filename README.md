# Shorter Waits for Ebooks

This program helps a librarian decide which ebook licenses to buy, and when. Some copies last two years, some allow a fixed number of checkouts, and some are paid for at each use. You enter each title's waiting list and the requests that you expect, and a table in the terminal shows what each purchase would do to readers' waits. The program also suggests where the rest of the budget would remove the most waiting, and writes an order list.

## Try the example
Run these from this folder. The pictures below are of a terminal with 80 columns and 24 rows.

    stet build
    cp examples/branch.json plan.json
    tmp/main plan.json

Nothing has been bought yet, so the waits are long. The top of the screen looks like this:

    Shorter Waits   Budget $1,000.00   Planned $0.00   Left $1,000.00
    352 still waiting after Dec 2028   Avg wait 417+ days   31 unused
                             2027                                     ▸  Avg  Still
    Wait in days, asking in   Jan   Feb   Mar   Apr   May   Jun   Jul  wait in line
    The Salt Road            491+  686+  657+  627+  596+  565+  535+   476+    184┃
      new requests             14    14    14    14     7     7     7        84 now┃
      own 4 copies            until 2027-06-30                                     ┃
      $60 24 months             ·     ·     ·     ·     ·     ·     ·              ┃
      $4.50 pay per use         ·     ·     ·     ·     ·     ·     ·              ┃

Press `s` to see the suggested purchases, and `y` to take them. Then press Down three times, to reach the $60 license:

    Shorter Waits   Budget $1,000.00   Planned $999.59   Left $0.41
    1 still waiting after Dec 2028   Avg wait 4+ days   90 unused   +75 at end
                             2027                                     ▸  Avg  Still
    Wait in days, asking in   Jan   Feb   Mar   Apr   May   Jun   Jul  wait in line
    The Salt Road               0     0     0     1     1     0     0      0      0┃
      new requests             14    14    14    14     7     7     7        84 now┃
      own 4 copies            until 2027-06-30                                     ┃
      $60 24 months             3     ·     ·     ·     ·     ·     ·       $180.00┃
      $4.50 pay per use        85     5     5     3     ·     ·     2       $472.50┃
    Night Ferry                30    39    24     6     1     0     0     13      0┃
      new requests              6     6     6     6     6     6     3        31 now┃
      own 2 copies            7 uses left each
      $27.50 26 checkouts       7     ·     ·     ·     ·     ·     ·       $192.50
    A Year of Small Repairs     4     8     1     0     0     0     0     3+      1
      new requests              2     2     2     2     2     2     2        12 now
      own 1 copy              until 2027-09-30, 40 uses left
    ── The Salt Road ───────────────────────────────────────────────────────────────
    Checkouts                  98    13    15    13     8     7     7
    In line at month's end      ·     1     ·     1     ·     ·     ·
    Copies expiring             ·     ·     ·     ·     ·     4     ·
    Checkouts unused            1     ·     ·     ·     1     4     ·
    Buying 3 for $180.00 saves 30,191 days of waiting. One more: 35.
    Average wait 137+ → 0 days, still waiting 79 → 0, unused 0 → 26
    t title  l license  b budget  s suggest  w orders  u undo  ? help  q quit

Press `w` and `y` to write the order list to orders.csv, and `q` to quit.

## Reading the table
A title's row has the average wait of the readers who ask in each month. A `+` means that some of them are still in line when the forecast ends, so the real wait is longer. Type the copies to buy into a row with a price, and the forecast follows each digit. Owned copies that are "out" are on loan until they're due. "Left" is the budget less what's spent and planned. "Unused" counts the checkouts that are lost for good, and "at end" counts those that could still be lent when the forecast ends.

| Key | What it does |
|-|-|
| Arrows, Tab, Shift-Tab | Move by a cell, or by a title |
| A click | Go to that row and month. On a row's label or totals, it keeps the month |
| 0 to 9, `+`, `-`, Backspace, Delete | Set the copies to buy, or the new requests from that month on |
| `t` | Add a title and its waiting list |
| `o` | Add copies that the library owns |
| `l` | Add a license that's for sale, limited by months, checkouts, both or neither. One checkout with no months is pay per use |
| `e`, `x` | Edit or remove the row |
| `b` | Set the budget, what's been spent, the months to forecast and the length of a loan |
| `s` | Suggest purchases. Esc stops the search |
| `w` | Look over the order list, and write it |
| `m` | Close the first month, and move the plan on |
| `v` | Show just one row for each title |
| `u`, `?`, `q` | Undo, show the help, or quit |

## Your own plan
Name a file that doesn't exist yet, and enter the budget. Then add each title with `t`, its owned copies with `o`, and its licenses with `l`. The plan is saved as it changes. If another window or program changes its file, neither the plan nor the order list is written, so quit and reopen it. `--orders FILE` puts the order list somewhere else.

The forecast takes the owned copies that you type to be free on its first day. If one is really on loan, a wait can look a loan too short, or much more if the copy expires before it's back.

Each month, do this:
1. Before the month begins, type its purchases or take the suggestions. Write the order list with `w`, and order that month's lines.
2. When it's over, make its column match what you really bought, and press `m` and `y`. Its purchases become owned copies, their cost is added to Spent, and the forecast begins a month later.
3. Use `e` and `x` to correct any waiting lists and owned copies that differ from the forecast.
4. If the invoice differs, put the real total under "Spent so far" in `b`. For a new year, set the new budget there, and set Spent to 0.

NOTES.md has the forecast's assumptions, and the rules for carrying over, joining and correcting owned copies.

## How good the suggestions are
The search can miss the best plan. On 20,000 small generated plans, it saved as much waiting as trying every possibility did on all but four, and **the worst saved 96.5% as much.** Larger plans have too many possibilities to try. The example is left with 1,747 of its 186,191 days of waiting, and 1,724 is the least that's been found.

It can also miss the cheapest list. It never did on those 20,000 plans, but it did on 12 of 10,000 others that had one title and money to spare. **The worst cost 29% more than it had to,** or $16.71 where $12.92 would do.

## How long a search takes
The example takes a tenth of a second. These times were measured on five-year plans whose titles each had up to 80 readers waiting, up to 25 requests a month and no owned copies. Every title was sold at $60 for 24 months, $27.50 for 26 checkouts and $4 per use.

| Titles | With $200 for each | With $1,000 | With $10,000 |
|-|-|-|-|
| 200 | 1 second | 9 seconds | 15 seconds |
| 2,000 | 7 seconds | 77 seconds | 128 seconds |

Other plans take longer. In another set with lists and requests of the same sizes, 200 titles took 5, 24 and 22 seconds, and 2,000 titles with $200 each took 73. **A large plan with about enough money to end its waiting can take many minutes.** The search stops after a set amount of work and not by the clock, so a plan gets the same suggestions on any computer.

## What's proved
The compiler proves these statements for every plan. It doesn't rule out a crash, or a calculation that never finishes.

**Lending**
- Every checkout is of a copy that's owned or bought, on a date when it can be lent. An owned copy can be lent through its last day, but not before it's due back. A purchase can be lent from the first of its month, for its number of months.
- The copies in a cell or a row never make more checkouts than they allow together, and no more are out than there are. Nobody waits while one could be lent.
- Readers are served in the order that they asked, none before asking, and none is skipped or served twice. Each month's requests join the line within that month.
- Every reader is either served or counted as still waiting, both under the month that they asked in and in the totals. Each month's checkouts and line come from that same lending, and the table's forecasts are always those of the current plan.

**Suggestions and orders**
- The suggestions cost no more than what's left of the budget. The suggested plan has exactly the listed copies added, all within the forecast, and nothing else is changed.
- The order list has one line for each purchase in the table and no others. The lines are in order of month, and add up to the cost of the table's purchases.
- The list is written only after a fresh look has found the plan's file missing, or holding a version that this window has on record. Keeping that record is only tested, and a change in the instant before the write isn't noticed.

**Moving on and correcting**
- A move begins the forecast a month later, and leaves its length and what's left of the budget the same. Each waiting list becomes the line that was forecast. The closed month's purchases leave the table, while other purchases, requests and licenses stay as they were.
- A move is refused only if it would take a waiting list, Spent or the first month past its limit.
- Joining rows adds and loses no copy, and each keeps its last day, checkouts and loan. Each kind becomes one row, unless it has more than 99,999 copies.
- A corrected row gets the copies and the last day that were entered. Unless its checkouts are changed too, every copy that stays keeps its checkouts, its loan and its place in the lending order. No correction adds or moves a loan, and none ends one unless it takes copies away.

## What's only tested
- The days waited, the expirations, the unused checkouts, the day of each request, which copy is lent first, and each single copy's limit on checkouts are compared with a model that follows single readers and copies through generated plans.
- Which copies a move leaves, which rows count as the same kind, and which copies a correction drops or changes are compared with that model too. Tests also check that a move never changes later months.
- An empty list of suggestions would meet the proofs, so their quality is only tested. Tests check the days that each saves, that none could be bought later, and that they do as well as pay per use and as buying greedily. On small plans, they're compared with trying every possibility.
- The text of the order list is compared with the table, and tests check that it never replaces the plan's file.
- The screen, the keys, the clicks, the forms, undo, and reading and saving the plan are only tested. Those tests include a full disk, a power cut, a closed terminal, two windows on one file, and a plan that an earlier version saved.

Each entry is also checked against its range when it's typed or read. A file or a change of settings is refused if it would leave a purchase outside the forecast, or begin the forecast in or before a closed month. So is a file in which a row of owned copies contradicts itself.
