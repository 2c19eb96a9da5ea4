# Uncertain Top Up Queue
This is a TCP server that queues orders for phone credit, which are unsafe to send twice. A *shop* places the orders, and programs called *connectors* take them to the phone *carriers*. When a connector vanishes in the middle of an order, nobody knows whether the phone got its credit, so the server doesn't just send it again. It asks the carrier, and checks the carrier's daily statement. The shop is told how each order ended, and *staff* decide those that the evidence can't.

## Terms
- An *attempt* is one try at crediting the phone. The carrier knows it by a *reference*, such as `A17.2` for the second attempt at the order A17.
- A *job* is one thing that a connector does for an attempt. A *topup* begins the attempt, an *inquiry* asks how it ended, and a *reversal* asks the carrier to take back any credit. A *resend* repeats the topup under the same reference, which is only safe while the carrier *guarantees* to ignore duplicates. Staff *declare* which of these each carrier can do.
- An order is *doubtful* if its attempt has had no clear answer. A *retry* is a new attempt, after proof that the last one failed.
- A *statement* is a carrier's list of a day's transactions, with a *line* for each. A line that can't be matched with an attempt for certain is a *stray*. Staff *close* a day once its statement is complete.
- An order's *evidence* is its connectors' answers, the lines that are matched with it, and its *disputes*, which are the strays that have been held against it. It's in *conflict* if it's disputed, or its evidence can't all be true.
- An order's *outcome* is `credited` or `failed`. It's *settled* while it has an outcome and isn't in conflict.
- A *case* is an order that's waiting for staff, and a *ruling* is their decision on it.

## Running it
Build the server with `stet build`, and start it with a file of tokens. Each line of that file has a name, a role and a token. Role 1 is the shop, 2 is a connector, and 3 is staff. A connector is named `CARRIER/NAME`. Use random tokens in place of these, and restart the server to change them.

```sh
cat > tmp/tokens <<END
shop  1 change-this-shop-token
mtn/a 2 change-this-connector-token
ann   3 change-this-staff-token
END
tmp/main --listen 127.0.0.1:7000 --tokens tmp/tokens --data tmp/data
```

In bash, in another terminal, this follows an order whose first job is never answered:

```bash
exec 3<>/dev/tcp/127.0.0.1/7000 4<>/dev/tcp/127.0.0.1/7000 5<>/dev/tcp/127.0.0.1/7000
shop=3 connector=4 staff=5
hear() { read -r reply <&"$1"; echo "$reply"; }
say() { echo "$2" >&"$1"; hear "$1"; }

say $shop "AUTH change-this-shop-token"             # OK shop
say $connector "AUTH change-this-connector-token"   # OK mtn/a
say $staff "AUTH change-this-staff-token"           # OK ann
say $staff "CARRIER mtn inquiry timeout=2 pause=1"  # OK inquiry timeout=2 pause=1
say $shop "ORDER A17 mtn 254700000001 500"          # OK queued
say $connector "TAKE"                               # OK topup A17.1 1 254700000001 500 …
say $connector "TAKE 10"                            # OK inquiry A17.1 2 254700000001 500 …
say $connector "ANSWER A17.1 2 credited receipt 81" # OK
say $shop "OUTCOMES"; hear $shop                    # OK 1, and then A17 1 credited
say $shop "ACK A17 1"                               # OK
```

The carrier's statement then confirms that order, and has a line that fits none. In the same terminal, staff upload it, dismiss the stray, and close the day against the carrier's bill for two lines and a total of 800:

```bash
now=$(date -u +%FT%TZ); day=${now%T*}
say $staff "STATEMENT mtn $day 2
T1 $now A17.1 254700000001 500 credited
T2 $now - 254700000002 300 credited"                     # OK matched=1 repeated=0 stray=1
say $staff "STRAYS"; hear $staff                         # OK 1, and then mtn T2 unmatched …
say $staff "DISMISS mtn T2 not our customer"             # OK
say $staff "CLOSE mtn $day ${day}T00:00:00Z $now 2 800"  # OK paired=0 unlisted=0 sold=500
say $staff "DAY mtn $day"                                # OK closed lines=2 billed=800 matched=500 stray=0 dismissed=300
```

The protocol isn't encrypted, so keep it on a private network or in a TLS tunnel. Orders, their histories and statement lines are kept forever in the data folder. Read [Limits](#limits) before you rely on the server.

## The protocol
A request is a line of words, of up to 1,024 bytes, and the first one is `AUTH token`. The reply is `OK …` or `ERR word`. A reply with rows is `OK n`, followed by n rows. Lists come 100 at a time, and `after` is where the last page ended. `wait` is how long to wait for something to arrive, up to 60 seconds.

An order's id and a carrier's name have 1 to 64 letters, digits, `-` or `_`. A phone is an international number with no `+`, an amount is a whole number of the currency's smallest unit, a day is written as `2027-03-01`, and a time is RFC 3339.

### The shop
| Request | Reply |
|-|-|
| `ORDER id carrier phone amount` | The order's status. Repeating it doesn't make a second order |
| `STATUS id` | The order's status |
| `CANCEL id` | `failed`, or `ERR too_late` |
| `OUTCOMES [wait]` | Rows of `id revision credited\|failed`, each listed until it's acknowledged |
| `ACK id revision` | `OK`, having acknowledged that outcome |

An order's first outcome is revision 1. A higher revision is a correction by staff, and replaces the earlier outcome.

| Status | Means |
|-|-|
| `queued` | It's waiting to be sent for the first time, or for a retry |
| `sent` | A connector has its topup |
| `doubtful` | It had no clear answer, and the server is following it up |
| `credited`, `failed` | It's settled with that outcome |
| `overdue` | It's a case, since it's doubtful and has been in the queue for an hour. That ends if a connector takes it |
| `unresolved` | It's a case, since it's doubtful and there's nothing left to ask the carrier |
| `conflict` | It's a case, since its evidence conflicts. It's never sent again, and the shop isn't given its outcome until staff rule |
| `unlisted` | It's a case, since it's settled as credited but a closed statement has no line for it |

`CANCEL` withdraws a `queued` order. It's then `failed` like any other, and its id stays taken. An order that's already `failed` doesn't change. Any other is `ERR too_late` and goes on as before. **That includes a `doubtful` order that's waiting for its next job,** since its phone may have the credit, and a retry that a stray would stop.

### Connectors
| Request | Reply |
|-|-|
| `TAKE [wait]` | `kind reference job phone amount deadline`, or `none` |
| `ANSWER reference job answer [note]` | `OK`, however late it is |

`kind` is `topup`, `inquiry`, `reversal` or `resend`, and `job` is its number within the attempt. Give the carrier the reference. **Do each job at most once, and don't send it to the carrier after its deadline.** Report only what the carrier said:

| Answer | To | Means |
|-|-|-|
| `credited` | `topup`, `resend`, `inquiry` | The phone got its credit |
| `failed` | The same | It didn't, and this reference never will credit it |
| `declined` | The same | The same, and trying again won't help |
| `reversed` | `reversal`, `inquiry` | Any credit has been taken back, and this reference never will credit the phone |
| `refused` | `reversal` | The carrier did nothing about this request |
| `not_found` | `inquiry` | The carrier hasn't seen the reference |
| `unknown` | Any | Anything else, including a timeout or a bare "duplicate" |

A doubtful attempt gets up to three inquiries, then three reversals, and then two resends, as far as its carrier has declared them. If it's still doubtful, it's `unresolved`. An attempt that failed or was reversed is followed by a retry, up to three attempts in all.

### Staff
Staff declare the carriers, upload their statements and close their days. **They have two lists to watch, `CASES` and `STRAYS`.**

#### Declaring a carrier
`CARRIER name [inquiry] [reversal] [dedup=S] [timeout=S] [pause=S]` declares a carrier, or replaces its declaration. `inquiry` and `reversal` say that it takes those jobs. In seconds, `dedup` is how long it guarantees against duplicates, `timeout` is the time for a job (60 by default), and `pause` is the time between an order's jobs (30 by default).

#### Deciding a case
| Request | Reply |
|-|-|
| `CASES [after]` | Rows of `id carrier phone amount status outcome events`, where `events` counts the events in the order's history |
| `SHOW id [after]` | An `order` row like that, `event number time who status text` rows, and `stray` rows for the first 100 strays that have had its phone and amount |
| `RESOLVE id events credited\|failed note` | `OK`, having ruled on the case. It's `ERR stale` unless the order has had just that many events |

Staff can't send a doubtful order again. If they rule that it failed, the shop can place a new one.

#### Uploading a statement
Send `STATEMENT carrier day n`, and then n lines of `line time reference phone amount credited|failed|reversed`. Each says how one transaction ended. `line` is the carrier's id for the transaction, and `reference` is `-` if the carrier doesn't give it. Send a statement of over 10,000 lines in parts.

The reply is `matched=… repeated=… stray=…`. A line is matched with the attempt that it names, or if it has no reference, with the only one that fits its phone, amount and time. A line that the server already has is `repeated`, so it's safe to upload a file again under its own day. A known line gets a new *version*, and becomes a stray, if it has new contents or goes back to earlier ones on a later day.

#### Clearing strays
| Request | Reply |
|-|-|
| `STRAYS [carrier after]` | Rows of `carrier line problem day time reference phone amount status` |
| `LINE carrier line` | A `line` row like that, a `correction` row for each later version, and a `dismissed` row for each dismissal. Then a `settles` row names its attempt, or `candidate` rows name those that it may be for |
| `ASSIGN carrier line reference` | The order's status, having matched the stray with that attempt |
| `DISMISS carrier line note` | `OK`, having taken the stray off the list |

| Problem | Means |
|-|-|
| `unmatched` | It has no reference and fits no attempt, or its reference names none of its carrier's orders |
| `ambiguous` | It has no reference, and fits several attempts |
| `unproven` | It has no reference, so it can't prove that the doubtful attempt which it fits has failed |
| `mismatch` | It names an order, but has another phone or amount, or names an attempt that wasn't made. Or it says that a doubtful attempt failed, and is dated over five minutes before that was sent |
| `duplicate` | The attempt that it names already has another line |
| `changed` | It has more than one version. It can be dismissed, but not assigned |

A stray that names an order puts that order in conflict. Carriers also leave out and garble references, so some strays are *loose*, which means that they may be for any order with their carrier, phone and amount. Loose strays *add up* if each could be the line of a different attempt, and agree with it. When they don't, the orders that they contradict are put in conflict. Somebody else's transaction for the same phone and amount may therefore make a needless case. NOTES.md has the exact rules.

An order is *unsettled* if it has been sent at least once, and is `queued`, `sent`, `doubtful`, `overdue` or `unresolved`. A stray can't be dismissed while any `credited` version of it has such an order's carrier, phone and amount, whatever their times. Assign the line, rule on the order, or wait.

#### Closing a day
| Request | Reply |
|-|-|
| `DAY carrier day` | `open\|closed lines=… billed=… matched=… stray=… dismissed=…` |
| `CLOSE carrier day from to count total` | `paired=… unlisted=… sold=…` |

A day's lines are those with a version recorded under it, each counted once, by its last such version. `billed` is the exact total of the `credited` ones. Each of those also counts toward `stray` if it's one now, or else `matched` if it settles an attempt, or else `dismissed`.

`CLOSE` says that the day's statement is complete, and covers the *period* from the time `from` up to, but not including, `to`. An order is in a period if its last attempt was first sent in it. A close does three things:
1. It checks that `count` and `total`, from the carrier's bill, equal the day's `lines` and `billed`.
2. It pairs the day's `ambiguous` strays with the attempts of people who bought the same amount more than once. For each phone and amount, it matches all of those strays or none, and only with settled orders. `paired` counts the lines.
3. It makes each `credited` order in the period `unlisted`, if its last attempt has no line and staff have never ruled on it. `unlisted` counts the period's orders that are now so, and `sold` is the total of those whose outcome is `credited`, with or without a line.

An order also becomes `unlisted` if it's only credited after the close. It's a case until its attempt gets a line, staff rule or it comes into conflict. Its outcome stands, and the shop still gets it.

A day may be closed again, and an upload that records a version under it makes it `open`. A large close is saved in steps, so if one gets `ERR down` or no reply, send it again.

### Errors
| Word | Means |
|-|-|
| `unknown` | There's no such command |
| `bad` | An argument is missing, extra, malformed or out of range, or an answer doesn't suit its job. A close's period is `bad` if it's empty, backwards, over 48 hours long or not over yet. `ERR bad 7` means that a statement's seventh line is malformed |
| `denied` | The first request wasn't `AUTH` with a valid token |
| `throttled` | This address has tried too many wrong tokens |
| `forbidden` | The command is for another role |
| `missing` | The request names something that doesn't exist |
| `exists` | A different order already has that id |
| `too_late` | The order can't be canceled |
| `not_open` | The order isn't a case, or the line isn't a stray, or it's being assigned and already settles an attempt |
| `stale` | The order hasn't had the number of events that the ruling gives, so look at it again |
| `mismatch` | The stray can't be for that attempt, or the bill isn't the day's |
| `unsettled` | The stray shows a credit that may be an unsettled order's |
| `full` | The statement would give a line an eleventh version |
| `down` | The server couldn't save the change, or has no room for the connection |

A rejected request changes nothing. After `ERR down` or no reply, it may or may not have been saved, and it's safe to send it again. The server closes the connection after `ERR down`, a failed sign-in, an unknown command, a line that's too long, a rejected statement, or five idle minutes, and if a client closes its sending side during a wait.

## Limits
- **An older or partial copy of the data can send topups again.** The server only knows of the jobs that its data records, so after a backup is restored or a file is cut short, an order that went out may be `queued` again.
- **A step of the clock can end the guarantees against duplicates,** since they're measured by it. If the server goes to save a change and finds its clock more than five seconds behind the latest time at which it saved one, no attempt that was sent before then is ever resent, for any carrier. Attempts that are first sent before the clock has caught up may go without resends too, however long that takes. Inquiries, reversals, new orders and retries go on.
- **The server can't allow for a step that it never sees,** as when the clock goes back and catches up while it's stopped or has nothing to save. So declare a carrier again just after you set the clock back.
- **A statement has to arrive within a minute** of the start of its request. Otherwise the connection is closed with no reply, and none of it is saved.
- **A statement that's uploaded under the wrong day can't be moved.** Under the right day its lines are only `repeated`, so neither day then closes with its true bill.
- **Two purchases just either side of a period's end can go unpaired.** If they have the same phone and amount, and each day has one line with no reference, neither close pairs its line. Staff have to assign them.
- **Strays that nobody clears slow each upload, and other writers wait for it.** A few hundred thousand can add seconds.
- **Very many strays for one phone and amount aren't added up.** Past 200 that bear on each other, or 200 topups and resends that they may be for, any order that one contradicts is put in conflict, even if another attempt could explain it. A close doesn't pair over 200 either.
- **Jobs that become ready in the same millisecond may go out in either order.** Otherwise each carrier's jobs go out in the order that they became ready.

## What's proved
The proofs are about what the server has recorded, so they can't show that carriers and connectors tell the truth, or that its clock is right. They take the store's word for its tables, its indexes and its saving of a whole change. They start once a caller has signed in and a request has been parsed. Both of those are only tested, and so is reading which order a line's reference names.

**Sending.** These hold whichever command or timer saves the order:
- An order gets a new reference only with proof that each earlier one failed or was reversed. A reference is only sent again if the carrier's guarantee, both as it was at the first sending and as it's declared now, lasts until the job's deadline. Once a guarantee has stopped covering an attempt, a new declaration doesn't cover it again.
- When a check finds the clock over five seconds behind the latest save, it leaves no carrier's guarantee covering an attempt that was sent by the time of that save. Otherwise it changes nothing.
- A carrier is only asked for an inquiry or a reversal if its stored declaration has those.
- An order that's settled or in conflict never gets another job.
- Only `TAKE` starts a job. Its reply has a job just when one was saved, with the saved kind, reference, number, phone, amount and deadline.

**Evidence.** These are about an order's own evidence, and not about strays that have yet to be held against it:
- A well-formed answer that suits one of its carrier's jobs is accepted and saved. So is an uploaded line, if its statement is accepted. A new line becomes a stray, or the evidence of an attempt with its carrier, phone and amount.
- A new line that names one of its carrier's orders becomes that attempt's evidence, or puts the order in conflict.
- A line whose reference is `-` is never what allows a retry, unless staff assign it. Nor is any line that's dated over five minutes before the attempt was first sent, whoever matches it.
- A `failed` or `reversed` line that names one of its carrier's orders is never matched with a different order, even by staff.
- A known line gets a new version if it has never had the uploaded contents, or they differ from its newest and come under a later day than all its versions. Otherwise that line of the upload changes nothing.
- When a line's new version is recorded, it becomes a stray, and the order that it settled and each of its carrier's orders that a version names are put in conflict.
- When the evidence comes into conflict, with itself or with the outcome, the order is put in conflict.
- Until it's ruled on, an order is in conflict exactly when its evidence is. Otherwise:
  - It's `credited` or `unlisted` exactly when it has a credit that no reversal of ours could still undo, and proof that every other attempt failed.
  - It's `failed` if every attempt is proved to have failed, and the last was declined or was its third.
  - If it has never been sent, or every attempt failed and it may have another, it waits to be sent unless it's canceled.
- An accepted ruling sets the outcome, and was made with the order's current number of events.

**Canceling.** A confirmed cancel leaves the order settled as `failed`, so it never gets another job. Unless it was `failed` already, its own evidence has to prove that each attempt failed or was reversed. A connector may still hold a job for such an attempt, and later evidence can still make a conflict. A waiting order that has never been sent can always be canceled. Canceling one that's `failed` succeeds and changes nothing, and no cancel changes another order.

**Closing.** No step of a close changes an order's outcome or gives it a job. It may make an order `unlisted` or put it in conflict, but brings none nearer to being sent. This rests on a check, made on every call, that a line is only paired with a settled order.

**Lists.** An order that's in conflict, unresolved, overdue or unlisted is put in the index that `CASES` reads. Only a settled one is put in that of `OUTCOMES`, where it stays until it's marked as acknowledged or comes into conflict. The marking is only tested: it takes an `ACK`, which covers no later revision. A stray is put in that of `STRAYS`, and in that of `SHOW` for each version's phone and amount. An unsettled order is put in the index that `DISMISS` checks.

**Roles.** Only the shop can use `ORDER`, `CANCEL` and `ACK`. Only staff rule, declare carriers, close days and change statement lines. A connector's `TAKE` and `ANSWER` change only its own carrier's orders, and `ANSWER` rejects another carrier's order as it does one that doesn't exist.

**Every change to the stored data.** These are checked on each one too:
- No statement line is matched with two orders. A line that's been matched is never moved, and no line or version of one is rewritten or removed.
- No order is removed, and none loses an attempt, job, answer, line, dispute, ruling or acknowledgment, so a fresh or older copy can't undo those. Its carrier, phone and amount never change.
- Only a ruling ends a conflict or changes an outcome.
- History is only added to, and a period that's been closed stays so.

## What's checked at run time
- When loose strays are found to add up, the pairing is checked on every call: each has an attempt of its own, which suits its time, has no line and agrees with it. The check is proved, and the search for a pairing isn't.
- An order that an index gives to `TAKE` or to a review of strays is checked to be for the right carrier. The proof about connectors relies on that.
- No change may save an order as `credited` in a closed period, unless it has a line for its credit or a ruling. Finding an order's period is only tested.

## What's only tested
- **It's only tested that a stray holds up the orders that it contradicts.** The exception is a new or changed line that names an existing order, as above. Otherwise, tests cover which strays are loose, finding them and their orders, the limits of 200, and that strays which add up hold up nothing. The proofs take over once a dispute is recorded.
- **Matching.** Tests cover which attempt a line with no reference is matched with, and that only staff can match one with a garbled reference. They also check that a statement's versions of a line are recorded in its order, and that a correction is weighed at once for every version.
- **Dismissing.** Tests check that `DISMISS` refuses a credit just when an unsettled order has its carrier, phone and amount.
- **Answers.** Tests cover which answers suit which job, and that a request is accepted whatever its note says. They also check that new evidence adds an event to the order's history, which is what makes a ruling stale.
- **Canceling.** Tests check that `CANCEL` accepts a waiting retry unless a stray would stop it, and check its event and reply.
- **Closing.** Tests cover a day's totals, when it's open, and a close's checks and reply. They also cover which lines a close pairs, that it finds every credit that was left off, and that repeating it changes nothing.
- **Following up.** Tests check the order and timing of jobs. They check that a doubtful order does get its inquiries, reversals and resends, and becomes `overdue` or `unresolved` when it should.
- **The server.** Tests check that each change looks at the clock first and keeps the time of the latest save, and that what's confirmed survives a crash or a power loss. They also cover the sending of replies, and the reading and wording of the lists.

## Working on it
`stet prove --thorough` proves the claims, and `stet test --thorough --scripts` runs every test. NOTES.md has the rules that must always hold, and the finer ones that this page leaves out.

The code is in src/:
- **attempts.stet** says what evidence shows, and **orders.stet** what happens to an order. **terms.stet** defines the words in their claims, and repeats the code on purpose.
- **shop.stet**, **connectors.stet**, **staff.stet**, **matching.stet**, **strays.stet** and **days.stet** carry out the commands, and **timers.stet** ends jobs and pauses.
- **disputes.stet** puts an order in conflict when a stray objects to it. **loose.stet** finds the loose strays, **links.stet** groups them with their orders, and **tally.stet** says whether they add up.
- At a close, **pairing.stet** pairs lines, with the search in **seating.stet**, and **unlisted.stet** finds the credits that were left off.
- **state.stet** has the stored tables and their rules, with **transitions.stet**. **clock_steps.stet** deals with a clock that has gone back.
- **talk.stet** handles a connection, with **protocol.stet** and **callers.stet**.

Most tests run the real server on a simulated network, disk and clock, with the helpers in src/scenes.tests. Others call the commands directly, with those in src/fixtures.tests. These go furthest:

| Test | What it tries |
|-|-|
| src/world.tests | It plays the commands against a model carrier, through connectors that lose and delay things. No phone may be credited twice if the carrier is honest, and conflicts have to wait for a person if it isn't |
| src/arrivals.tests | It tries every sequence of up to four answers and lines for one or two orders, with right, missing and wrong references. A conflict has to come just when they can't all be true |
| src/versions.tests | It tries pairs of a line's versions, repeated uploads, and statements of up to four rows |
| src/limits.tests | It compares the grouping of strays with a slow model, and checks that other weeks make no difference |
| src/dismissing.tests | It tries each kind of stray beside an order with each status |
| src/closing_model.tests | It compares closes with a model that tries every pairing |
| src/clock_steps.tests | It sets the clock back by several amounts, before each of five commands and around restarts |
| src/crashes.tests | It crashes the server, or fails its disk, at each write in turn |
| test/load.stet | It takes 10,000 orders through the built server, with kills, the largest statements and as many cancels |
| test/close.stet | It has the built server close a day of 100,000 lines |
