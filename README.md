# Shorter Waits for Ebooks

A library's buying table, in the terminal. It plays each title's waiting list against licenses that expire by date or by use, and shows what each purchase does to readers' waits. It suggests where the rest of the budget would remove the most waiting, and writes an order list.

    stet build
    cp examples/branch.json plan.json
    tmp/main plan.json

Press `s` for suggestions and `y` to take them, and then `w` and `y` to write orders.csv. To start a plan of your own, name a file that doesn't exist yet. The plan is saved as it changes. `--orders FILE` puts the order list somewhere else.

## The table

    Shorter Waits   Budget $1,000.00   Planned $998.88   Left $1.12
    7 still waiting after Dec 2028   Avg wait 9+ days   133 checkouts unused
                             2027                                     ▸  Avg  Still
    Wait in days, asking in   Jan   Feb   Mar   Apr   May   Jun   Jul  wait in line
    The Salt Road               6    21    21    19    12     1     0      7      0
      new requests             14    14    14    14     7     7     7        84 now
      own 4 copies            until 2027-06-30
      $60 24 months             6     ·     ·     ·     ·     ·     ·       $360.00
      $4.50 pay per use        63     6     ·     ·     ·     ·     ·       $310.50
    ── The Salt Road ───────────────────────────────────────────────────────────────
    Checkouts                  83    16    20    10    18     7     7
    In line at month's end     15    13     7    11     ·     ·     ·
    Copies expiring             ·     ·     ·     ·     ·     4     ·
    Checkouts unused            ·     ·     ·     ·     ·     3     3
    Buying 6 for $360.00 saves 53,001 days of waiting. One more: 548.
    Average wait 248+ → 7 days, still waiting 115 → 0, unused 0 → 94

A title's row has the average wait of the readers who ask in each month. A `+` means that some of them are still in line when the forecast ends, so the real wait is longer. Type the copies to buy into a row with a price, and the forecast follows each digit.

| Key | What it does |
|-|-|
| Arrows, Tab, Shift-Tab | Move by a cell, or by a title |
| 0 to 9, `+`, `-`, Backspace, Delete | Set the copies to buy, or the new requests from that month on |
| `t` | Add a title and its waiting list |
| `o` | Add copies that the library owns |
| `l` | Add a license that's for sale, limited by months, checkouts, both or neither. One checkout with no months is pay per use |
| `e`, `x` | Edit or remove the row |
| `b` | Set the budget, the months to forecast and the length of a loan |
| `s` | Suggest purchases, each copy as late as it can be bought without more waiting. This usually takes under a second for 200 titles over two years, and about ten for 2,000 |
| `w` | Look over the order list, and write it |
| `v` | Show just one row for each title |
| `u`, `?`, `q` | Undo, help, quit |

The forecast takes the copies that the library owns to be free on its first day. Some may really be out on loan, so a wait can look up to one loan too short. NOTES.md has the forecast's other assumptions.

## What's proved
- No projected checkout starts on a license that hasn't arrived or has expired, and no license makes more checkouts than it allows.
- Readers are served in the order that they asked, none before asking, and none is skipped or served twice.
- A license never has more copies out than it has, and nobody waits while one of them could be lent.
- A plan with the suggestions in it costs no more than its budget, and each of its cells has at least the copies that were typed there.
- The order list's lines add up to the cost of the table's purchases.

The first three are about licenses and requests that have been put on a calendar of numbered days. Putting them there, from the months and dates that were entered, is only tested.

## What's only tested
- The waits, expirations and unused checkouts that are worked out from those checkouts, and that every reader is either served or counted as still waiting.
- That no suggested copy could be bought in a later month without readers waiting longer. On generated plans, each one is tried in every later month.
- How good the suggestions are. The search is greedy and can miss the best plan. Over 100 small plans, it saves at least 99% of the waiting that trying every possibility does, though it can fall further short on a single one.
- That the suggestions listed are the ones added to the plan, and the text of the order list.
- The screen, the forms, undo and saving, including a full disk, a power cut and two copies of the program on one file.
