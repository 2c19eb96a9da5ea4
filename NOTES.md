# Notes

## Rules that must always hold
1. Nobody is topped up twice: a doubtful order is only sent again on proof of its own failure, or under a guarantee against duplicates that the server has no reason to think has run out.
2. Each statement line settles at most one order.
3. Conflicting evidence always goes to a person, and an order in conflict is never sent again.
4. The shop is only told an outcome that the evidence shows or a person decided, and only a person can change it.
5. Nothing that the server has confirmed is lost in a crash: no order, job, answer or undelivered outcome.
6. A carrier is only asked for what it has declared that it can do, and only its own connectors speak for it.
7. No retry goes out while a stray credit may be its order's own and no other attempt explains it, even if the credit names the wrong order. A line whose reference names no order holds up the same orders as a stray with no reference would, and never settles one by itself.
8. A credit can't be dismissed while an unsettled order has its carrier, phone and amount.
9. Every credited order in a closed period has a line for its credit, has been ruled on, or is in `CASES`.
10. Closing a day never changes an outcome, or lets anything be sent again.
11. Once a cancel has been confirmed, no connector is given a job for that order, even after a restart.
12. Repeating a cancel, or the upload or close that was just made, changes nothing.
13. What a note says never decides whether an answer counts.

## Other rules
- There's one shop. All its tokens share the same order ids and outcomes.
- Each carrier's jobs are handed out in the order that they became ready, but those that become ready in the same millisecond may go out in either order. An order never expires, so it waits until a connector takes it or the shop cancels it.
- A waiting retry can be canceled even if a connector has yet to answer a job for one of its failed attempts. It can't if strays would put it in conflict before its next job, and it then stays `queued` until they're next checked.
- A job lasts until it's answered or its deadline passes, even if its connector hangs up. Any of the carrier's connectors may answer it, and may add a different answer later. A repeated answer is ignored, along with its note.
- Notes are only for staff to read, and count for nothing as evidence. Control characters, line and paragraph separators, marks that change the direction of text and bytes that aren't UTF-8 are each replaced with U+FFFD. A run of ASCII white space becomes one space.
- A carrier's "not found" isn't proof of failure, since the top-up may still be on its way.
- An order's absence from a statement changes nothing until its period is closed, since a statement may be partial or the carrier late. Even then it's no proof of failure, and only makes a credited order `unlisted`.
- Once a reversal has been handed out, a credit isn't final until the carrier has refused that reversal. After a refusal, no more reversals are asked for.
- A guarantee against duplicates means that, for the declared time, the carrier acts on a reference once and gives each repeat the first answer. A carrier that promises less mustn't be declared with one.
- A guarantee doesn't cover an attempt that was sent before it was declared, and ends when it's withdrawn. Once it has been withdrawn or has run out for an attempt, no later declaration covers that attempt.
- Only a request or a timer that changes something counts as a save, for the rule about the clock in README.md. The times in statement lines play no part. In an older build's data, the latest save is the latest event in any order's history.
- Deadlines and pauses go by the server's clock, so one that's running when it's set back ends that much later.
- A doubtful order that has been in the queue for an hour is an `overdue` case, until a connector takes it.
- An `unresolved` order still moves on by itself if a late answer or a statement line clears up the doubt. That may be a retry, however much later it comes. It isn't queued again when its carrier declares a new ability.
- Staff can't send a doubtful order again. They rule that it was credited or that it failed, and the shop can then place a new order.
- These conflict: a credit and a failure; a credit in a statement and a reversal; a reversal that none of our requests explains, with a credit or a refusal; and one reversal that's both refused and confirmed.
- A line that names an order puts it in conflict if it has another phone or amount, names an attempt that wasn't made, or is that attempt's second line. The line is a stray too. An order that's placed while a stray names it starts out in conflict.
- A `failed` or `reversed` line isn't proof for a doubtful attempt that was first sent over five minutes after it. `ASSIGN` rejects that, and if the line names the attempt, it's a stray and the order is in conflict.
- `ASSIGN` rejects a `failed` or `reversed` line that names one of its carrier's orders, if it's given to a different order. Staff may give it to another attempt at the same order, or assign one that's unnamed, and a doubtful order is then retried on their word.
- A line is known by its carrier and id, on any day. It gets a new version from contents that it has never had, or that differ from its newest version and come under a day later than those of all its versions. Anything else is `repeated`, so an old file can be uploaded again under its own day.
- A line's versions in one statement are recorded in the order that it gives them. Its newest version is the last recorded, whatever its day. So if Saturday's `failed` is uploaded before Friday's `credited`, that makes a case, but Sunday's `credited` is then only `repeated`.
- A line that gets a new version is a stray that can only be dismissed, and the order that it settled and those that any of its versions name are in conflict. An upload that would give it an eleventh version is rejected.
- A line with no reference fits each attempt that has its carrier, phone and amount, has no line yet, and was sent or resent within 24 hours of it. It isn't matched on a sending that came over five minutes after it. It can show a credit, if just one attempt fits it, but can't prove a failure unless staff assign it.
- A carrier is taken to date each line within 24 hours of a topup or resend, even if its `timeout` is longer, or it reverses the credit days later. A later line with no reference holds up nothing for that attempt, and may be matched with another order for the same phone and amount.
- A line is *unnamed* if it has no reference, or one that names none of its carrier's orders, such as `A.1` or a bare `a` for the order `a`. It stops being so when the order that it names is placed.
- A stray is *loose* if it's unnamed, or is a credit whose reference can't be right. That goes by how the named attempt stands at each check, and the line that settles it isn't "another line" to its own versions.
- The loose strays that are linked to an order have to *add up*, whether or not any others do: each needs an attempt of its own that it could be matched with if it had no reference, and whose evidence and outcome it agrees with. Each version of a changed line counts. One that no attempt was sent in time for doesn't, and nor does one that's dismissed.
- Strays that add up hold up no order, so a reported failure is believed if another attempt, even a doubtful one, may have made the credit. If they don't add up, each order that one of them contradicts is in conflict, even if its attempt has another line. If the strays that can't be for those orders don't add up either, there are more lines than attempts, and each order that they may be for is in conflict.
- That's checked at each upload, answer, assignment and ruling for the phone and amount, and before any job but an order's first. A correction is checked for the phone and amount of each version of its line. So a ruling against such a stray puts the order in conflict, and a second ruling stands. A ruling doesn't overrule strays that added up until it was made, or that stop adding up later. Nor does it overrule a stored stray that an older build left out for its reference, unless the stray names that order.
- A check covers all that's linked to the request's own orders and lines, or to the first 201 loose strays for the phone and amount. Any other order is checked when it next gets evidence or is due a job.
- A ruled case is reopened by new evidence against the ruling. If its evidence was already in conflict, with itself or with the ruling, any new evidence but `unknown` or `not_found` reopens it.
- A correction makes its line's earlier versions new evidence if the line was matched or dismissed. If it was a stray already, they reopen no ruling, except on an order that the line settled or names.
- An outcome that the shop hasn't acknowledged is held back while the order is in conflict. A ruling that confirms an outcome makes no new revision.
- A line that's `repeated` under another day isn't one of that day's lines, and doesn't open it.
- `CLOSE` checks its period first, then its carrier, and then the bill. The period needn't have anything to do with the day's date, and may overlap others.
- A large close may be saved in steps, so a crash can leave some lines paired and some orders `unlisted` while the day is still `open`. Sending it again finishes it.
- A close is checked against the bill as it begins. If a version is recorded under its day between its steps, it goes on and closes the period, but the day stays `open`.
- Every period that was ever closed stays so, even if its day is opened, or closed again with another period.
- Pairing in order of time gives each stray the earliest attempt that it can have, after that of the stray before it. Attempts go by their first sending, and strays with the same time by their ids.
- An attempt is passed over if another loose stray, such as one from another day, needs it in order to add up. If the linked strays already don't add up, so is one whose line another stray would contradict, unless that leaves no pairing.
- A close reviews the strays as any match does. If that would put one of the attempts' orders in conflict, nothing is paired for the phone and amount, but a conflict for another order doesn't stop it.
- Pairing gives no line to an order that any new evidence would reopen. Unless that order's attempts may be left over, its phone and amount aren't paired.
