# Reviews

## 2027-01-08, at 84c3c6d (after `CANCEL`)
There are two bugs. Neither sent a doubtful or canceled order again, or lost data.

Tried on the built server:
- About 160,000 random commands, checked against a separate model of when strays add up, with cancels, uploads and closes repeated.
- Six shops racing two connectors for 6,000 orders, through six kills. No order was both canceled and sent.
- Uploads, corrections, cancels and closes of 10,000, with 2, 200 and 10,000 orders for each phone. No request took over 1.3 s.
- Times in the years 0 and 9999, a leap second, odd notes, and lines of 1,023 to 1,025 bytes.

Below, each case starts on a fresh server with `CARRIER m pause=1`. Orders and lines are for phone 254700000001 and amount 500, and lines are dated now, unless it says otherwise.

### Bugs
**1. A correction that changes a line's amount raises no conflict for the orders that its earlier version contradicts.**
- Input: Place `a`, and take `a.1`. Upload `T1 A.1 credited`, and `DISMISS` it. Answer `a.1` with `failed`, and `CANCEL a`. Upload `T1` again with the amount 600.
- Right answer: `a` is `conflict`, and its outcome is held back. `T1` is a stray again, and its first version contradicts `a`. NOTES.md says that each version of a changed line counts, and rule 3 sends the conflict to a person. Changing the line's time instead does that.
- What it did: `a` stays `failed`, `CASES` is empty, and `OUTCOMES` lists `a 1 failed`. A later `ANSWER a.1 1 unknown`, which is no evidence, makes it `conflict`.
- It needs no dismissal. Answer `a.1` with `credited` and `b.1` with `failed`, upload `T1 - credited` with `T2 b.1 failed`, and then change `T1` to 600. `b` is `queued` and isn't in `CASES`, yet `CANCEL b` is `ERR too_late`. So neither the shop nor staff can settle it, until something such as a connector's `TAKE` makes it `conflict`.

**2. Orders that are placed within a millisecond go out in the order of their ids.**
- Input: On one connection, place `b`, wait for `OK queued`, and at once place `a`. Then `TAKE`.
- Right answer: `topup b.1`. NOTES.md says that jobs are handed out in the order that they became ready.
- What it did: `topup a.1`, in 126 of 200 tries. The harm is small, since each order still goes out.

### For the owner to decide
These follow README.md or NOTES.md, but could hurt a user. Each was seen.
- **A cancel can be confirmed while a connector has the order's job,** though the ticket calls that too late. With `dedup=600`, answer `a.1` with `unknown`, take its resend, and answer the first job `failed`. `CANCEL a` is `OK failed`. So it is while the first topup is out, after a line `a.1 failed` that's dated four minutes before it was sent. If the job then comes back `credited`, that's a conflict, but the shop may have refunded.
- **A retry can be canceled while a stray credit may be its own.** Take `a.1`, answer `b.1` with `failed`, and upload `T1 - credited`. `CANCEL b` is `OK failed`. If `a.1` then fails too, `b` only becomes a case after the refund.
- **A doubtful order can't be canceled while it waits,** even once it's `overdue`. This is NOTES.md's open question.
- **An invisible mark in a note loses the answer.** `ANSWER a.1 1 credited` is `ERR bad` if its note has U+200E or U+200F, as Arabic or Hebrew receipts may. With `reversal` declared, the order then timed out, and the good credit was reversed and sent again. NOTES.md only names control characters, and README.md doesn't tell connectors to try again without the note.
- **Past 200 sendings, a canceled order's conflict may never be raised,** since it's never due a job. After 201 earlier orders, set up `a`, `b` and `T1` as above, and cancel `b`. Upload a stray from the time of those earlier orders, and then give `a.1` a line of its own. `b` stays `failed`, and `CASES` is empty. Nor do 202 credits for 201 orders make a case. Only `STRAYS` shows either.
- **A credit with no reference holds up nothing if its time is off.** `a.1` was answered `failed`, and `a.2` went out despite credits dated six minutes before `a.1` and just over 24 hours after it.
- **A clock step that the server doesn't see allows a resend after the guarantee.** In a simulation with `dedup=600`, 20 idle minutes and then a step back of 19 gave `resend a.1`, which could credit the phone twice.

### What's called proved
In a scratch copy, `stet prove` still passed with all of these slips: `ACK` acknowledges the newest revision whichever it names, making an order `unlisted` acknowledges its outcome, a doubtful order never becomes `overdue`, a line's reference is misread, and answers and lines add no event. The program has none of them. README.md now says that those jobs are only tested.
