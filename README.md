# Uncertain Top Up Queue
A TCP queue for phone credit orders that are unsafe to repeat. The shop places orders, and connectors take them to the carriers. An order that gets no clear answer is *doubtful*. The server then queues the inquiries and reversals that its carrier takes, and matches it against the carrier's daily statements. The shop gets each final outcome, and staff get the cases that are left, with their evidence.

## Running it
Build it with `stet build`. Each line of the tokens file has a name, a role and a token. Role 1 is the shop, 2 is a connector, and 3 is staff. A connector is named `CARRIER/NAME`. Use random tokens in place of these, and restart the server to change them.

```sh
cat > tmp/tokens <<END
shop  1 change-this-shop-token
mtn/a 2 change-this-connector-token
ann   3 change-this-staff-token
END
tmp/main --listen 127.0.0.1:7000 --tokens tmp/tokens --data tmp/data
```

In bash, in another terminal, this follows an order whose acknowledgment is lost:

```bash
exec 3<>/dev/tcp/127.0.0.1/7000 4<>/dev/tcp/127.0.0.1/7000 5<>/dev/tcp/127.0.0.1/7000
shop=3 connector=4 staff=5
hear() { read -r reply <&"$1"; echo "$reply"; }
say() { echo "$2" >&"$1"; hear "$1"; }

say $shop "AUTH change-this-shop-token"             # OK shop
say $connector "AUTH change-this-connector-token"   # OK mtn/a
say $staff "AUTH change-this-staff-token"           # OK ann
say $staff "CARRIER mtn inquiry timeout=2 pause=1"  # OK inquiry timeout=2 pause=1
say $shop "ORDER A17 mtn 254700000001 500"          # OK queued
say $connector "TAKE"                               # OK topup A17.1 1 254700000001 500 …
say $connector "TAKE 10"                            # OK inquiry A17.1 2 254700000001 500 …
say $connector "ANSWER A17.1 2 credited receipt 81" # OK
say $shop "OUTCOMES"; hear $shop                    # OK 1, and then A17 1 credited
say $shop "ACK A17 1"                               # OK
```

The protocol isn't encrypted, so keep it on a private network or in a TLS tunnel. Orders, their histories and statement lines are kept forever in the data folder.

Guarantees against duplicates are measured by the server's clock. If it goes to save a change and finds its clock more than five seconds behind the latest time at which it saved one, no attempt that was sent before then is ever resent, for any carrier. Attempts that are first sent before the clock has caught up may go without resends too, however long that takes. Inquiries, reversals, new orders and retries go on. **The server can't allow for a step that it never sees,** as when the clock goes back and catches up while it's stopped or has nothing to save. So declare a carrier again just after you set the clock back.

## The protocol
A request is a line of words, of up to 1,024 bytes, and the first one is `AUTH token`. The reply is `OK …` or `ERR word`, and src/rejection.stet explains the words. A listing is `OK n` followed by n rows. Lists come 100 at a time, and `after` is where the last page ended. `wait` is up to 60 seconds.

A rejected request changes nothing. After `ERR down` or no reply, it may or may not have been saved, and it's safe to send it again. The server closes the connection after `ERR down`, a failed sign-in, an unknown command, a line that's too long, a rejected statement, or five idle minutes, and if a client closes its sending side during a wait.

An order's id and a carrier's name have 1 to 64 letters, digits, `-` or `_`. A phone is an international number with no `+`, an amount is a whole number of the currency's smallest unit, and a time is RFC 3339.

### The shop
| Request | Reply |
|-|-|
| `ORDER id carrier phone amount` | The order's status. Repeating it doesn't make a second order |
| `STATUS id` | `queued`, `sent`, `doubtful`, `credited` or `failed`, or for a case, `overdue`, `unresolved`, `conflict` or `unlisted` |
| `CANCEL id` | `failed`, or `ERR too_late` |
| `OUTCOMES [wait]` | Rows of `id revision credited\|failed`, each listed until it's acknowledged |
| `ACK id revision` | `OK` |

`CANCEL` withdraws a `queued` order, which is waiting to be sent for the first time or for a retry. It's then `failed` like any other, and its id stays taken. An order that's already `failed` doesn't change. Any other is `ERR too_late` and goes on as before. **That includes a `doubtful` order that's waiting for its next job,** since its phone may have the credit, and a retry that a stray would stop.

A revision above 1 is a correction by staff, and replaces the earlier outcome.

### Connectors
| Request | Reply |
|-|-|
| `TAKE [wait]` | `kind reference job phone amount deadline`, or `none` |
| `ANSWER reference job answer [note]` | `OK`, however late it is |

Give the carrier the reference, such as `A17.2` for the second attempt at A17. **Do each job at most once, and don't send it to the carrier after its deadline.** Report only what the carrier said:

| Answer | To | Means |
|-|-|-|
| `credited` | `topup`, `resend`, `inquiry` | The phone got its credit |
| `failed` | The same | It didn't, and this reference never will credit it |
| `declined` | The same | The same, and trying again won't help |
| `reversed` | `reversal`, `inquiry` | Any credit has been taken back, and this reference never will credit the phone |
| `refused` | `reversal` | The carrier did nothing about this request |
| `not_found` | `inquiry` | The carrier hasn't seen the reference |
| `unknown` | Any | Anything else, including a timeout or a bare "duplicate" |

A doubtful attempt gets up to three inquiries, then three reversals, and then two resends, as far as its carrier has declared them. If it's still doubtful, it's `unresolved`. An attempt that failed or was reversed is followed by one with a new reference, up to three in all.

### Staff
| Request | Reply |
|-|-|
| `CARRIER name [inquiry] [reversal] [dedup=S] [timeout=S] [pause=S]` | Declares a carrier, or replaces its declaration. In seconds, `dedup` is how long it guarantees against duplicates, `timeout` (60) is the time for a job, and `pause` (30) is the time between an order's jobs |
| `CASES [after]` | Rows of `id carrier phone amount status outcome events` |
| `SHOW id [after]` | An `order` row like that, `event number time who status text` rows, and `stray` rows for the first 100 strays that have its phone and amount in any version |
| `RESOLVE id events credited\|failed note` | Rules on a case. It's `ERR stale` unless the order has had just that many events |
| `STATEMENT carrier day n`, and then n lines | `matched=… repeated=… stray=…`, or `ERR bad number` for a malformed line |
| `STRAYS [carrier after]` | Rows of `carrier line problem day time reference phone amount status` |
| `LINE carrier line` | A `line` row like that, and its `correction`, `dismissed`, and `settles` or `candidate` rows |
| `ASSIGN carrier line reference` | Matches a stray with an attempt, and gives the order's status |
| `DISMISS carrier line note` | Takes a stray off the list, or is `ERR unsettled` |
| `DAY carrier day` | `open\|closed lines=… billed=… matched=… stray=… dismissed=…` |
| `CLOSE carrier day from to count total` | `paired=… unlisted=… sold=…` |

A statement has a line for each transaction, which says how it ended: `line time reference phone amount credited|failed|reversed`. `line` is the carrier's id for the transaction, and `reference` is `-` if the carrier doesn't give it. Send a statement of over 10,000 lines in parts. A line that can't be matched for certain is a *stray*, and src/statements.stet explains each problem. A stray with no reference that contradicts an order puts it in conflict, unless another attempt explains it. So does one whose reference names none of its carrier's orders, since carriers garble references. That one is always `unmatched`, and only staff can match it. A stray credit counts in the same way, for its own phone and amount, if its reference can't be right: that attempt wasn't made, has another phone or amount, or has another line. It also puts the order that it names in conflict, and only staff can match it. Somebody else's transaction for the same phone and amount may therefore make a needless case. **Staff have two lists to watch, `CASES` and `STRAYS`.**

A stray is *linked* to each order with its carrier, phone and amount that was sent in time for it, which is from 24 hours before it to five minutes after, and so to whatever those are linked to. Only the strays that are linked to an order are added up for it (NOTES.md). **The limits are 200 linked strays, and 200 topups and resends in time for them,** with each version of a line counted. Past either, an order that any of the strays contradicts is in conflict, even if another attempt could explain it, at the latest when it next gets evidence or is due a job. Extra lines that contradict nothing are then only looked for among 201 strays at a time, and not at all if those have over 200 topups and resends. So 202 credits for 201 orders are in `STRAYS`, but make no case.

`DISMISS` is `ERR unsettled` while any `credited` version of the stray has the carrier, phone and amount of an *unsettled* order, whatever their times. That's one that has been sent at least once, and is `queued`, `sent`, `doubtful`, `overdue` or `unresolved`. Assign the line, rule on the order, or wait.

A day's lines are those with a version recorded under it, each counted once, by its last such version. `billed` is the exact total of the `credited` ones, which is split into `stray` if the line is one now, else `matched` if it settles an attempt, else `dismissed`.

`CLOSE` says that the day's statement is complete, and covers the period from the time `from` up to, but not including, `to`. It's `ERR bad` if that's empty, backwards, over 48 hours or not over yet, and `ERR mismatch` unless `count` and `total`, from the carrier's bill, equal `lines` and `billed`. An order is in a period if its last attempt was first sent in it, and `sold` is the total of the period's orders whose outcome is `credited`. A day may be closed again, and an upload that records a version under it makes it `open`.

Closing first pairs repeat buyers' lines. For each phone and amount, it takes the day's `ambiguous` strays, and the attempts with no line whose time suits any of them. It matches all those strays if the following hold, and otherwise none. It pairs in order of time where that works, and the reply's `paired` counts the lines.
- There are at most 200 of the strays, and 200 of the attempts.
- Each of those attempts' orders is `credited`, `unlisted` or `failed`, and none would come into conflict.
- Each stray gets an attempt of its own, which suits its time and agrees with it.
- No credited order's last attempt is left over.

Then a `credited` order in a closed period becomes `unlisted` if its last attempt has no line and staff have never ruled on it, even if it's only credited after the close. It's a case until that attempt gets a line, staff rule or it comes into conflict. Its outcome stands, and the shop still gets it. The reply's `unlisted` counts the period's orders that are now so.

So that other requests can go on, a close with over 10,000 strays and omitted credits is saved in steps of that size, and only the last step closes the day and the period. If it gets `ERR down` or no reply, some lines may already be paired and some orders `unlisted`, so send it again.

## What's proved
The proofs are about what the server has recorded, so they can't show that carriers and connectors tell the truth, or that its clock is right (NOTES.md). They take the store's word for its tables, its indexes and its saving of a whole change. They start once a caller has signed in and a request has been parsed. Both of those are only tested, and so is reading which order a line's reference names.

**Sending,** whichever command or timer saves the order:
- An order gets a new reference only with proof that each earlier one failed or was reversed. A reference is only sent again if the carrier's guarantee, both as it was at the first sending and as it's declared now, lasts until the job's deadline. Once a guarantee has stopped covering an attempt, a new declaration doesn't cover it again.
- When a check finds the clock over five seconds behind the latest save, it leaves no carrier's guarantee covering an attempt that was sent by the time of that save. Otherwise it changes nothing.
- A carrier is only asked for an inquiry or a reversal if its stored declaration has those.
- An order that's settled or in conflict never gets another job.
- Only `TAKE` starts a job. Its reply has a job just when one was saved, with the saved kind, reference, number, phone, amount and deadline.

**An order's own evidence,** which is its answers, the lines matched with it, and its disputes:
- A well-formed answer that suits one of its carrier's jobs is accepted and saved. So is an uploaded line, if its statement is accepted. A new line becomes a stray, or the evidence of an attempt with its carrier, phone and amount.
- A new line that names one of its carrier's orders becomes that attempt's evidence, or puts the order in conflict.
- A line whose reference is `-` is never what allows a retry, unless staff assign it. Nor is any line that's dated over five minutes before the attempt was first sent, whoever matches it.
- A `failed` or `reversed` line that names one of its carrier's orders is never matched with a different order, even by staff.
- A known line gets a new version if it has never had the uploaded contents, or they differ from its newest and come under a later day than all its versions. Otherwise that line of the upload changes nothing.
- When a line's new version is recorded, it becomes a stray, and the order that it settled and each of its carrier's orders that a version names are put in conflict.
- When the evidence comes into conflict, with itself or with the outcome, the order is put in conflict.
- Until it's ruled on, an order is in conflict exactly when its evidence is. Otherwise:
  - It's `credited` or `unlisted` exactly when it has a credit that no reversal of ours could still undo, and proof that every other attempt failed.
  - It's `failed` if every attempt is proved to have failed, and the last was declined or was its third.
  - If it has never been sent, or every attempt failed and it may have another, it waits to be sent unless it's canceled.
- An accepted ruling sets the outcome, and was made with the order's current number of events.

**Canceling.** A confirmed cancel leaves the order settled as `failed`, so it never gets another job. Unless it was `failed` already, its own evidence has to prove that each attempt failed or was reversed. A connector may still hold a job for such an attempt, and later evidence can still make a conflict. A waiting order that has never been sent can always be canceled. Canceling one that's `failed` succeeds and changes nothing, and no cancel changes another order.

**Closing.** No step of a close changes an order's outcome or gives it a job. It may make an order `unlisted` or put it in conflict, but brings none nearer to being sent. This rests on a check, made on every call, that a line is only paired with a settled order.

**Lists.** An order that's in conflict, unresolved, overdue or unlisted is put in the index that `CASES` reads. Only a settled one is put in that of `OUTCOMES`, where it stays until it's marked as acknowledged or comes into conflict. The marking is only tested: it takes an `ACK`, which covers no later revision. A stray is put in that of `STRAYS`, and in that of `SHOW` for each version's phone and amount. An unsettled order is put in the index that `DISMISS` checks.

**Roles.** Only the shop can use `ORDER`, `CANCEL` and `ACK`. Only staff rule, declare carriers, close days and change statement lines. A connector's `TAKE` and `ANSWER` change only its own carrier's orders, and `ANSWER` rejects another carrier's order as it does one that doesn't exist.

**Every change to the stored data.** These are checked on each one too:
- No statement line is matched with two orders. A line that's been matched is never moved, and no line or version of one is rewritten or removed.
- No order is removed, and none loses an attempt, job, answer, line, dispute, ruling or acknowledgment, so a fresh or older copy can't undo those. Its carrier, phone and amount never change.
- Only a ruling ends a conflict or changes an outcome.
- History is only added to, and a period that's been closed stays so.

## What's checked at run time
- When loose strays are found to add up (NOTES.md), the pairing is checked on every call: each has an attempt of its own, which suits its time, has no line and agrees with it. The check is proved, and the search for a pairing isn't.
- An order that an index gives to `TAKE` or to a review of strays is checked to be for the right carrier. The proof about connectors relies on that.
- No change may save an order as `credited` in a closed period, unless it has a line for its credit or a ruling. Finding an order's period is only tested.

## What's only tested
- **That a stray holds up the orders that it contradicts.** The exception is a new or changed line that names an existing order, as above. Otherwise, finding the strays and the orders and disputing those is only tested, and so is that strays which add up hold up nothing. The proofs take over once the dispute is recorded.
- Which references can't be right, which strays and orders are linked, and the limits of 200.
- That `DISMISS` refuses a credit just when an unsettled order has its carrier, phone and amount.
- That a statement's versions of a line are recorded in its order, and that a correction is weighed at once for every version.
- That a request is accepted whatever its note says.
- Which attempt a line with no reference is matched with, that only staff can match one with a garbled reference, and which answers suit which job.
- That new evidence adds an event to the order's history, which is what makes a ruling stale.
- That `CANCEL` accepts a waiting retry unless a stray would stop it, and its event and reply.
- A day's totals, when it's open, and a close's checks and reply. So are which lines a close pairs, that it finds every credit that was left off, and that repeating it changes nothing.
- That each change checks the clock first, and keeps the time of the latest save.
- The sending of replies, and the reading and wording of the lists.
- That a doubtful order does get its inquiries, reversals and resends, and becomes `overdue` or `unresolved` when it should.
- The order and timing of jobs, and that what's confirmed survives a crash or a power loss.

src/arrivals.tests tries every sequence of up to four `credited` or `failed` answers and statement lines, for one order and for twins, until its first conflict. That has to come just when they can't all be true, whether the lines are from the day of the first send or of a resend, and whether their references are right, missing, garbled or, for a credit, another order's. Sequences of three check that no ruling on another dispute, or stray from another week, hides one. It also tries pairs of a line's versions, and statements of up to four rows. src/dismissing.tests tries strays beside an order with each status. src/limits.tests compares links with a slow model, and checks that other weeks' strays and sendings make no difference. src/world.tests plays the commands against a model carrier, through connectors that lose and delay things, with lines that have no reference, rulings, assignments and changing declarations. It checks that no phone is credited twice if the carrier is honest, and that conflicts wait for a person if it isn't. In some worlds the shop cancels orders. Some of the dishonest ones close their days too, and src/closing_model.tests compares closes with a model that tries every pairing. src/clock_steps.tests tries steps of several sizes, seen by each of five commands, around restarts and a new declaration. test/load.stet takes 10,000 orders through a kill and two statements, and cancels as many again, and test/close.stet closes a day of 100,000 lines.

## How it's built
- **attempts.stet** says what evidence shows, and **orders.stet** what happens to an order. **terms.stet** defines the words in their claims.
- **shop.stet**, **connectors.stet**, **staff.stet**, **matching.stet**, **strays.stet** and **days.stet** carry out the commands, and **timers.stet** ends jobs and pauses.
- **disputes.stet** puts an order in conflict when a stray casts doubt on it. **links.stet** finds the strays that are linked to an order, and **tally.stet** says whether they add up.
- **pairing.stet** pairs repeat buyers' lines at a close, with the search in **seating.stet**.
- **state.stet** has the stored tables and their rules, with **transitions.stet**.
- **talk.stet** handles a connection, with **protocol.stet** and **callers.stet**.
