# Reviews

## 2027-01-08, at 84c3c6d (after `CANCEL`)
There are two bugs. Neither sent a doubtful or canceled order again, or lost data.

Tried on the built server:
- About 160,000 random commands, checked against a separate model of when strays add up, with cancels, uploads and closes repeated.
- Six shops racing two connectors for 6,000 orders, through six kills. No order was both canceled and sent.
- Uploads, corrections, cancels and closes of 10,000, with 2, 200 and 10,000 orders for each phone. No request took over 1.3 s.
- Times in the years 0 and 9999, a leap second, odd notes, and lines of 1,023 to 1,025 bytes.

Below, each case starts on a fresh server with `CARRIER m pause=1`. Orders and lines are for phone 254700000001 and amount 500, and lines are dated now, unless it says otherwise.

### Bugs
**1. A correction that changes a line's amount raises no conflict for the orders that its earlier version contradicts.**
- Input: Place `a`, and take `a.1`. Upload `T1 A.1 credited`, and `DISMISS` it. Answer `a.1` with `failed`, and `CANCEL a`. Upload `T1` again with the amount 600.
- Right answer: `a` is `conflict`, and its outcome is held back. `T1` is a stray again, and its first version contradicts `a`. NOTES.md says that each version of a changed line counts, and rule 3 sends the conflict to a person. Changing the line's time instead does that.
- What it did: `a` stays `failed`, `CASES` is empty, and `OUTCOMES` lists `a 1 failed`. A later `ANSWER a.1 1 unknown`, which is no evidence, makes it `conflict`.
- It needs no dismissal. Answer `a.1` with `credited` and `b.1` with `failed`, upload `T1 - credited` with `T2 b.1 failed`, and then change `T1` to 600. `b` is `queued` and isn't in `CASES`, yet `CANCEL b` is `ERR too_late`. So neither the shop nor staff can settle it, until something such as a connector's `TAKE` makes it `conflict`.

**2. Orders that are placed within a millisecond go out in the order of their ids.**
- Input: On one connection, place `b`, wait for `OK queued`, and at once place `a`. Then `TAKE`.
- Right answer: `topup b.1`. NOTES.md says that jobs are handed out in the order that they became ready.
- What it did: `topup a.1`, in 126 of 200 tries. The harm is small, since each order still goes out.

### For the owner to decide
These follow README.md or NOTES.md, but could hurt a user. Each was seen.
- **A cancel can be confirmed while a connector has the order's job,** though the ticket calls that too late. With `dedup=600`, answer `a.1` with `unknown`, take its resend, and answer the first job `failed`. `CANCEL a` is `OK failed`. So it is while the first topup is out, after a line `a.1 failed` that's dated four minutes before it was sent. If the job then comes back `credited`, that's a conflict, but the shop may have refunded.
- **A retry can be canceled while a stray credit may be its own.** Take `a.1`, answer `b.1` with `failed`, and upload `T1 - credited`. `CANCEL b` is `OK failed`. If `a.1` then fails too, `b` only becomes a case after the refund.
- **A doubtful order can't be canceled while it waits,** even once it's `overdue`. This is NOTES.md's open question.
- **An invisible mark in a note loses the answer.** `ANSWER a.1 1 credited` is `ERR bad` if its note has U+200E or U+200F, as Arabic or Hebrew receipts may. With `reversal` declared, the order then timed out, and the good credit was reversed and sent again. NOTES.md only names control characters, and README.md doesn't tell connectors to try again without the note.
- **Past 200 sendings, a canceled order's conflict may never be raised,** since it's never due a job. After 201 earlier orders, set up `a`, `b` and `T1` as above, and cancel `b`. Upload a stray from the time of those earlier orders, and then give `a.1` a line of its own. `b` stays `failed`, and `CASES` is empty. Nor do 202 credits for 201 orders make a case. Only `STRAYS` shows either.
- **A credit with no reference holds up nothing if its time is off.** `a.1` was answered `failed`, and `a.2` went out despite credits dated six minutes before `a.1` and just over 24 hours after it.
- **A clock step that the server doesn't see allows a resend after the guarantee.** In a simulation with `dedup=600`, 20 idle minutes and then a step back of 19 gave `resend a.1`, which could credit the phone twice.

### What's called proved
In a scratch copy, `stet prove` still passed with all of these slips: `ACK` acknowledges the newest revision whichever it names, making an order `unlisted` acknowledges its outcome, a doubtful order never becomes `overdue`, a line's reference is misread, and answers and lines add no event. The program has none of them. README.md now says that those jobs are only tested.

## 2027-01-08, at 1e242ed (a second look at the same code)
There are two more bugs, both small and both in uploads. Neither sent an order again or lost data. The first two gaps for the owner matter more, since they can top up a phone twice.

Tried on the built server, with nothing wrong but what's below:
- Data from five earlier builds, opened by this one and then shown, canceled and closed.
- Files cut short, changed or missing, writes that fail, a second server on the folder or a link to it, and odd tokens files.
- Requests cut short, connectors that hang up in a wait, and paging with the longest names and names that begin alike.
- 300 connectors that never answer, with 10,000 orders, through four restarts. No job went out twice, and each order ended `unresolved`.
- Two staff assigning, ruling and closing at once, a kill during their close of 100,000 orders, and a period's ends to the millisecond.
- Nearly 60 statements in a row for the same 10,000 phones, and 40,000 lines that name one order.

The cases start as in the review above.

### Bugs
**1. A line's two versions in one statement can be recorded backwards, and the day then won't close with its bill.**
- Input: Answer `a.1` with `declined`. Upload one statement that has `T1 - credited` and then its correction, `T1 a.1 failed`. `CLOSE` the day with the count 1 and the total 0.
- Right answer: `DAY` has `billed=0`, and the close is `OK paired=0 unlisted=0 sold=0`. README.md counts a line by its last version, and sending the same statement in two parts gives those replies.
- What it did: `LINE` shows `credited` as the correction, `DAY` has `billed=500`, and the close is `ERR mismatch`. Uploading the correction again is `repeated`, so that doesn't mend it. `a` is `conflict` either way.

**2. Two lines that can't be for an order reopen its ruling, if they come in one upload.**
- Input: Answer `a.1` with `declined`, upload `T1 A.1 credited`, and rule that `a` failed. Then upload one statement with `T2 - credited`, dated an hour before `a.1` was sent, and `T3 - credited`, dated 25 hours after it. A weekend's statement could have those for a repeat buyer.
- Right answer: `a` stays `failed`. NOTES.md says that a stray doesn't count if no attempt was sent in time for it, so there's no new evidence. It does stay `failed` if the lines are uploaded one at a time.
- What it did: `a` is `conflict` again, and `OUTCOMES` no longer lists it, so the refund waits for a second ruling. The new event cites `T1`, which staff had already ruled on.

### For the owner to decide
Each was seen, and could hurt a user.
- **A credit under another order's reference doesn't stop a retry.** Answer `a.1`, for another phone, with `credited`, and `b.1` with `failed`. Upload `T1 a.1 credited` with `b`'s phone, amount and time. Only `a` is `conflict`, and `b.2` goes out. So it does if they're twins and both credits name `a.1`. A reference that names no order would have stopped it.
- **`DISMISS` covers versions that its caller hasn't seen.** Answer `a.1` with `unknown`. Upload `T1 - credited` for 50, and correct it to 500. `STRAYS` and `SHOW a` call it `changed` but print only the 50, and `DISMISS` has no check like `RESOLVE`'s. After a dismissal and a late `failed`, `a.2` goes out.
- **A statement that's uploaded under the wrong day can't be moved.** Under the right day its lines are `repeated`, and `DAY` has `lines=0`. Both days are then `ERR mismatch` with their true bills.
- **Two purchases just either side of a period's end are never paired.** With `a.1` and `b.1` credited, and a line with no reference in each day, both closes give `paired=0 unlisted=1`, even when repeated. The ticket asked for that rule.
- **Strays that nobody clears slow each upload, and every writer waits for it.** With 10,000 repeat buyers and garbled references, the first upload took 0.6 s. With 570,000 such strays stored, one took 12 s, and another carrier's `ORDER` waited as long.
- **A log that's cut short after a kill sends topups again.** With the last quarter of its records cut off, as by a bad copy, the server started and handed out a topup that it had already given. At most it logs a torn write. After a clean stop it refuses such a file. README.md doesn't warn that an older or partial copy of the data can do this.
- **A statement has to arrive within a minute,** or the connection is closed and nothing is saved. README.md doesn't give that limit.
