# Notes

## Rules that must always hold
1. Nobody is topped up twice: a doubtful order is only sent again on proof of its own failure, or under a guarantee against duplicates that the server has no reason to think has run out.
2. Each statement line settles at most one order.
3. Conflicting evidence always goes to a person, and an order in conflict is never sent again.
4. The shop is only told an outcome that the evidence shows or a person decided, and only a person can change it.
5. Nothing that the server has confirmed is lost in a crash: no order, job, answer or undelivered outcome.
6. A carrier is only asked for what it has declared that it can do, and only its own connectors speak for it.
7. No retry goes out while a stray credit may be its order's own and no other attempt explains it, even if the credit names the wrong order. A line whose reference names no order holds up the same orders as a stray with no reference would, and never settles one by itself.
8. A credit can't be dismissed while an unsettled order has its carrier, phone and amount.
9. Every credited order in a closed period has a line for its credit, has been ruled on, or is in `CASES`.
10. Closing a day never changes an outcome, or lets anything be sent again.
11. Once a cancel has been confirmed, no connector is given a job for that order, even after a restart.
12. Repeating a cancel, or the upload or close that was just made, changes nothing.
13. What a note says never decides whether an answer counts.

## Other rules
README.md explains the terms, and has the rules that aren't here.

### Orders and jobs
- There's one shop. All its tokens share the same order ids and outcomes.
- An order never expires, so it waits until a connector takes it or the shop cancels it.
- A waiting retry can be canceled even if a connector has yet to answer a job for one of its failed attempts. It can't if strays would put it in conflict before its next job, and it then stays `queued` until they're next checked.
- A job lasts until it's answered or its deadline passes, even if its connector hangs up. Any of the carrier's connectors may answer it, and may add a different answer later. A repeated answer is ignored, along with its note.
- Notes are only for staff to read, and count for nothing as evidence. Control characters, line and paragraph separators, marks that change the direction of text and bytes that aren't UTF-8 are each replaced with U+FFFD. A run of ASCII white space becomes one space.
- An `unresolved` order still moves on by itself if a late answer or a statement line clears up the doubt. That may be a retry, however much later it comes. It isn't queued again when its carrier declares a new ability.

### Guarantees and the clock
- A guarantee against duplicates means that, for the declared time, the carrier acts on a reference once and gives each repeat the first answer. A carrier that promises less mustn't be declared with one.
- Only a request or a timer that changes something counts as a save, for the rule about the clock in README.md. In an older build's data, the latest save is the latest event in any order's history.
- Deadlines and pauses go by the server's clock, so one that's running when it's set back ends that much later.

### Evidence and rulings
- Neither a carrier's "not found" nor an order's absence from a statement is proof of failure. The topup may still be on its way, and a statement may be partial or late.
- Once a reversal has been handed out, a credit isn't final until the carrier has refused that reversal. After a refusal, no more reversals are asked for.
- These conflict: a credit and a failure; a credit in a statement and a reversal; a reversal that none of our requests explains, with a credit or a refusal; and one reversal that's both refused and confirmed.
- A ruled case is reopened by new evidence against the ruling. If its evidence was already in conflict, with itself or with the ruling, any new evidence but `unknown` or `not_found` reopens it.
- A ruling that confirms an outcome makes no new revision.

### Matching lines
- An order that's placed while a stray names it starts out in conflict.
- A line with no reference fits each attempt that has its carrier, phone and amount, has no line yet, and was sent or resent within 24 hours of it. It isn't matched on a sending that came over five minutes after it.
- A carrier is taken to date each line within 24 hours of a topup or resend, even if its `timeout` is longer, or it reverses the credit days later. A later line with no reference holds up nothing for that attempt, and may be matched with another order for the same phone and amount.
- `ASSIGN` rejects a `failed` or `reversed` line if it names a different one of its carrier's orders, or the attempt is doubtful and was first sent over five minutes after it. Staff may give it to another attempt at the order that it names, or assign one that names none, and a doubtful order is then retried on their word.
- A line is known by its carrier and id, on any day. Its versions in one statement are recorded in the order that it gives them, and its newest is the last recorded, whatever its day. So if Saturday's `failed` is uploaded before Friday's `credited`, that makes a case, but Sunday's `credited` is then only `repeated`.

### Loose strays
- A line is *unnamed* if it has no reference, or one that names none of its carrier's orders, such as `A.1` or a bare `a` for the order `a`. It stops being so when the order that it names is placed.
- A stray is loose if it's unnamed, or is a credit whose reference can't be right: that attempt wasn't made, has another phone or amount, or has another line. That goes by how the attempt stands at each check, and the line that settles it isn't "another line" to its own versions. Only staff can match a loose stray that has a reference.
- A loose stray is *linked* to each order with its carrier, phone and amount that was sent in time for it, which is from 24 hours before it to five minutes after, and so to whatever those are linked to. Only the strays that are linked to an order can hold it up.
- Linked strays add up if each has an attempt of its own that it could be matched with if it had no reference, and whose evidence and outcome it agrees with. Each version of a changed line counts, and a dismissed line doesn't.
- Strays that add up hold up no order, so a reported failure is believed if another attempt, even a doubtful one, may have made the credit. If they don't add up, each order that one of them contradicts is in conflict, even if its attempt has another line. If the strays that can't be for those orders don't add up either, there are more lines than attempts, and each order that they may be for is in conflict.
- The limits of 200 count the linked strays' versions, and the topups and resends in time for them. Past either, extra lines that contradict nothing are only looked for among 201 strays at a time, and not at all if those have over 200 topups and resends. So 202 credits for 201 orders are in `STRAYS`, but make no case.
- Strays are checked at each upload, answer, assignment, pairing and ruling for their phone and amount, and before any job but an order's first. A correction is checked for the phone and amount of each version of its line. A check covers all that's linked to the request's own orders and lines, or to the first 201 loose strays for the phone and amount. Any other order is checked when it next gets evidence or is due a job.
- A ruling against strays that don't add up puts the order in conflict, and a second ruling stands. A ruling doesn't overrule strays that added up until it was made, or that stop adding up later. Nor does it overrule a stored stray that an older build left out for its reference, unless the stray names that order.
- A correction makes its line's earlier versions new evidence if the line was matched or dismissed. If it was a stray already, they reopen no ruling, except on an order that the line settled or names.

### Closing
- `CLOSE` checks its period first, then its carrier, and then the bill. The period needn't have anything to do with the day's date, and may overlap others. It stays closed even if its day is opened, or closed again with another period.
- A close with over 10,000 strays and omitted credits is saved in steps of that size, and only the last closes the day and the period. So a crash can leave some lines paired and some orders `unlisted` while the day is still `open`.
- A close is checked against the bill as it begins. If a version is recorded under its day between its steps, it goes on and closes the period, but the day stays `open`.
- For each phone and amount, a close takes the day's `ambiguous` strays, and the attempts with no line whose time suits any of them. It pairs them just if all of these hold:
  - There are at most 200 of the strays, and 200 of the attempts.
  - Each of those attempts' orders is settled, and none would come into conflict. A conflict for another order doesn't stop it.
  - Each stray gets an attempt of its own, which suits its time and agrees with it. No line goes to an order that any new evidence would reopen.
  - No credited order's last attempt is left over.
- It pairs in order of time where that works, which gives each stray the earliest attempt that it can have, after that of the stray before it. Attempts go by their first sending, and strays with the same time by their ids.
- An attempt is passed over if another loose stray, such as one from another day, needs it in order to add up. If the linked strays already don't add up, so is one whose line another stray would contradict, unless that leaves no pairing.
