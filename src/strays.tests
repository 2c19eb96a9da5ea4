import tasks
import server/scenarios { wait }
import ./scenes {
  answer, hours_before, line, next_job, place, reconnect_all, send, status, upload, with_carrier,
  with_unresolved_orders, without_times,
}

with scenarios

test "staff see a stray with its candidates, and can give it to just one" {
  with_unresolved_orders(["a", "b"], () => {
    _ = upload([line("T1", "-")])
    stray = "mtn T1 ambiguous 2027-03-01 2027-03-01T09:01:00.000Z - 254700000001 500 credited"
    expect send("ann", "STRAYS") == "OK 1\n{stray}"
    expect send("ann", "STRAYS mtn T1") == "OK 0"
    expect send("ann", "SHOW b").ends_with("\nstray {stray}")
    expect send("ann", "LINE mtn T1")
      == "OK 3\nline {stray}\ncandidate a.1 unresolved\ncandidate b.1 unresolved"

    expect send("ann", "ASSIGN mtn T1 b.1") == "OK credited"
    expect send("ann", "ASSIGN mtn T1 a.1") == "ERR not_open"
    expect send("ann", "LINE mtn T1").ends_with("\nsettles b.1")
    expect send("ann", "STRAYS") == "OK 0"
    expect status("a") == "unresolved"
  })
}

test "a stray can only be given to an attempt that it fits" {
  with_unresolved_orders(["a"], () => {
    _ = upload([line("T1", "x"), line("T2", "x"), line("T3", "x", amount: 5)])
    _ = upload([line("T4", "x"), line("T4", "y")])
    _ = upload([line("T1", "x")], carrier: "glo")
    for arguments in ["mtn T1 a.2", "mtn T1 b.1", "mtn T3 a.1", "mtn T4 a.1", "glo T1 a.1"] {
      expect send("ann", "ASSIGN {arguments}") == "ERR mismatch"
    }

    expect send("ann", "ASSIGN mtn T9 a.1") == "ERR missing"
    expect send("ann", "ASSIGN mtn T1 a.1") == "OK conflict"  // It has too many credits.
    expect send("ann", "LINE mtn T1").ends_with("\nsettles a.1")
    expect send("ann", "ASSIGN mtn T2 a.1") == "ERR mismatch"
  })
}

test "a dismissed line stays off the list until its contents change" {
  with_carrier("pause=1", () => {
    _ = upload([line("T1", "x")])
    expect send("bo", "DISMISS mtn T1 a test by the carrier") == "OK"
    expect send("bo", "DISMISS mtn T1 again") == "ERR not_open"
    _ = upload([line("T1", "x")])
    expect send("ann", "STRAYS") == "OK 0"

    _ = upload([line("T1", "x", "reversed")], day: "2027-03-02")
    expect without_times(send("ann", "LINE mtn T1")) == """
      OK 3
      line mtn T1 changed 2027-03-01 x 254700000001 500 credited
      correction 2027-03-02 x 254700000001 500 reversed
      dismissed bo a test by the carrier
      """
    expect send("ann", "STRAYS").starts_with("OK 1\n")
  })
}

test "when two people give one line to different orders at once, it settles only one" {
  with_unresolved_orders(["a", "b"], () => {
    _ = upload([line("T1", "-")])
    (first, second) = simulate(
      only: [],
      () => tasks.all(
        () => send("ann", "ASSIGN mtn T1 a.1"),
        () => send("bo", "ASSIGN mtn T1 b.1"),
      ),
    )
    expect [first, second].sorted() == ["ERR not_open", "OK credited"]
    expect [status("a"), status("b")].sorted() == ["credited", "unresolved"]
  })
}

test "a failure from before an attempt was sent doesn't allow its retry" {
  (reference, expected) = each(("-", "unresolved"), ("x", "unresolved"), ("a.2", "conflict"))
  listed = each("failed", "reversed")
  with_unresolved_orders(["a"], () => {
    answer("a.1 1 failed")
    wait(7m)
    reconnect_all()
    expect next_job() == "topup a.2 1"
    answer("a.2 1 unknown")

    _ = upload([line("T1", reference, listed)])
    expect send("ann", "ASSIGN mtn T1 a.2") == "ERR mismatch"
    expect send("ann", "ASSIGN mtn T1 a.1") == "OK {expected}"
  })
}

test "a line with too early a time is still matched if it allows no retry" {
  with_unresolved_orders(["a", "b", "c"], () => {
    answer("b.1 1 declined")
    lines = [
      line("T1", "a.1", at: hours_before),
      line("T2", "b.1", "failed", at: hours_before),
      line("T3", "-", at: hours_before),
    ]
    expect upload(lines) == "OK matched=2 repeated=0 stray=1"
    expect send("ann", "ASSIGN mtn T3 c.1") == "OK credited"
  })
}

test "an order is shown with a stray if any version has its phone and amount, and only once" {
  with_unresolved_orders(["a"], () => {
    _ = upload([line("T1", "x", amount: 50), line("T1", "x"), line("T1", "-")])
    expect send("ann", "SHOW a").count("\nstray mtn T1 changed ") == 1
  })
}

test "one order's failure can't be assigned to its twin" {
  listed = each("failed", "reversed")
  with_unresolved_orders(["a", "b"], () => {
    answer("a.1 1 declined")
    lines = [line("T1", "a.1", "failed"), line("T2", "a.1", listed)]
    expect upload(lines) == "OK matched=1 repeated=0 stray=1"
    expect send("ann", "ASSIGN mtn T2 b.1") == "ERR mismatch"
    expect (status("b"), send("mtn/a", "TAKE 2")) == ("unresolved", "OK none")
  })
}

test "a failure that names none of its carrier's orders allows a retry once it's assigned" {
  reference = each("B.1", "b", "g.1")
  with_unresolved_orders(["b"], () => {
    expect send("shop", "ORDER g glo 254700000001 500") == "OK queued"
    expect upload([line("T1", reference, "failed")]) == "OK matched=0 repeated=0 stray=1"
    expect send("mtn/a", "TAKE 2") == "OK none"
    expect send("ann", "ASSIGN mtn T1 b.1") == "OK queued"
    expect send("mtn/a", "TAKE 2").starts_with("OK topup b.2 1 ")
  })
}

test "a credit can be assigned to a twin, and a failure to another attempt at its own order" {
  (listed, reference, reply) = each(("credited", "b.1", "credited"), ("failed", "a.1", "conflict"))
  with_unresolved_orders(["a", "b"], () => {
    _ = upload([line("T1", "a.7", listed)])
    expect send("ann", "ASSIGN mtn T1 {reference}") == "OK {reply}"
  })
}

test "a credit that was corrected to a doubtful order's amount can't be dismissed" {
  with_unresolved_orders(["a"], () => {
    _ = upload([line("T1", "-", amount: 50)])
    _ = upload([line("T1", "-")])
    expect send("ann", "DISMISS mtn T1 not ours") == "ERR unsettled"
    answer("a.1 1 failed")
    expect (status("a"), send("mtn/a", "TAKE 2")) == ("conflict", "OK none")
    expect send("ann", "DISMISS mtn T1 not ours") == "OK"
  })
}

test "a line that never showed a credit can be dismissed beside a doubtful order" {
  with_unresolved_orders(["a"], () => {
    _ = upload([line("T1", "-", "failed", amount: 50)])
    _ = upload([line("T1", "-", "failed")])
    expect send("ann", "DISMISS mtn T1 not ours") == "OK"
  })
}

test "neither of two twins' credits can be dismissed until both orders are settled" {
  with_unresolved_orders(["a", "b"], () => {
    answer("a.1 1 credited")
    _ = upload([line("T1", "-"), line("T2", "-")])
    expect send("ann", "DISMISS mtn T1 is for a") == "ERR unsettled"
    expect send("ann", "STRAYS").starts_with("OK 2\n")
    place("c")
    expect send("ann", "RESOLVE b 3 credited checked") == "OK"
    expect send("ann", "DISMISS mtn T1 is for a") == "OK"
  })
}

test "a dismissal and a late failure at the same time allow no retry" {
  with_unresolved_orders(["a"], () => {
    _ = upload([line("T1", "x")])
    simulate(only: [], () => {
      _ = tasks.all(() => send("ann", "DISMISS mtn T1 not ours"), () => answer("a.1 1 failed"))
    })

    expect (status("a"), send("mtn/a", "TAKE 2")) == ("conflict", "OK none")
  })
}

test "STRAYS comes 100 at a time, and SHOW has an order's first 100 strays" {
  with_unresolved_orders(["a"], () => {
    ids = List.filled_by(101, i => "T{100 + i}")
    _ = upload(ids.map(id => line(id, "x", "failed")))
    rows = ids.map(id => "mtn {id} unmatched 2027-03-01 x 254700000001 500 failed")
    expect without_times(send("ann", "STRAYS")) == "OK 100\n{rows[..100].join("\n")}"
    expect without_times(send("ann", "STRAYS mtn T199")) == "OK 1\n{rows[100]}"
    expect send("ann", "SHOW a").count("\nstray ") == 100
  })
}
