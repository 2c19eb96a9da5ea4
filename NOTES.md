# Notes

## Open questions
- **Is an order's absence from a statement proof that it failed?** We say no, since a statement may be partial or the carrier late. Absence changes nothing, even for an order that was reported as credited.
- **Is a carrier's "not found" proof that an order failed?** We say no, since the top-up may still be on its way.
- **What does a guarantee against duplicates promise?** We take it to mean that, for a declared time, the carrier acts on a reference once and gives each repeat the first answer. A carrier that promises less mustn't be declared with one.
- **May staff send a doubtful order again?** We say no. They can only rule that it was credited or that it failed, and the shop can then place a new order.
- **Should an order that no connector takes ever expire?** The spec has no expiry or cancellation, so it waits.

## Rules that must always hold
1. Nobody is topped up twice: a doubtful order is never sent again without proof that it failed, or the carrier's guarantee against duplicates.
2. Each statement line settles at most one order.
3. Conflicting evidence always goes to a person, and nothing more is sent for that order.
4. The shop is only told an outcome that the evidence shows or a person decided, and only a person can change it.
5. Nothing that the server has confirmed is lost in a crash: no order, job, answer or undelivered outcome.
6. A carrier is only asked for what it has declared that it can do, and only its own connectors speak for it.
