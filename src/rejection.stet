// Why a request was rejected. The client gets "ERR" and the case's name, and nothing has changed.
pub type Rejection =
  | unknown    // There's no such command.
  | bad        // An argument is missing, extra, malformed or out of range.
  | denied     // The first line wasn't AUTH with a valid token.
  | throttled  // This address has tried too many wrong tokens.
  | forbidden  // The command is for another role.
  | missing    // It names something that doesn't exist.
  | exists     // A different order already has that id.
  | not_open   // It isn't waiting for a person.
  | too_late   // The order can't be canceled, since the phone has or may get its credit.
  | unsettled  // The stray shows a credit with the phone and amount of an unsettled order.
  | stale      // The order has had more events than the caller has seen.
  | full       // A statement line already has as many versions as it may.
  | mismatch   // The statement line can't be for that attempt, or the bill isn't the day's.
