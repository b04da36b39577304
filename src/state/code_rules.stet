// The rules on how lookup codes may change.
part of state

inline fn codes_are_never_reused(before: State, after: State, edit tx: Tx) {
  holds = after.issued_codes.all_old_rows(before.issued_codes, _ => false)
    and after.current_codes.all_changes(
      before.current_codes,
      (id, _, _) => has_new_code(before, after, id),
    )

  kept = tx.keeps_rule("a lookup code is never used again", holds)
  proved require kept
}

inline fn leaving_replaces_the_code(before: State, after: State, edit tx: Tx) {
  holds = after.reservations.all_changes(before.reservations, (id, was, now) => {
    booked = now else return false
    (was is some(earlier) and not has_anyone_left(earlier, booked))
      or has_new_code(before, after, id)
  })

  kept = tx.keeps_rule("a reservation that anyone leaves gets a new code", holds)
  proved require kept
}

inline fn last_days_start_at_replacement(before: State, after: State, edit tx: Tx) {
  holds = after.expiring_codes.all_changes(before.expiring_codes, ((id, code), was, now) => {
    expires = now else return true
    is_replaced = before.current_codes.get(id) == code and has_new_code(before, after, id)
    was is none and is_replaced and expires == tx.now + 24h
  })

  kept = tx.keeps_rule("a code's last day starts only as it's replaced", holds)
  proved require kept
}

inline fn no_code_outlasts_an_agency(before: State, after: State, edit tx: Tx) {
  holds = after.reservations.all_changes(before.reservations, (id, was, now) => {
    (some(earlier), some(booked)) = (was, now) else return true
    not has_agency_left(earlier, booked) or after.expiring_codes.count_under(id) == 0
  })

  kept = tx.keeps_rule("no old code outlasts a replaced agency", holds)
  proved require kept
}
