// The claims take `can_answer` on trust, so this holds it to the table in README.md.
test "each kind of job takes just its own answers" {
  (kind, answers) = each<(JobKind, Text)>(
    (:topup, "credited failed declined unknown"),
    (:resend, "credited failed declined unknown"),
    (:inquiry, "credited failed declined reversed not_found unknown"),
    (:reversal, "reversed refused unknown"),
  )
  expect Answer.all.filter(it => can_answer(kind, it)).map(it => it.name).join(" ") == answers
}
