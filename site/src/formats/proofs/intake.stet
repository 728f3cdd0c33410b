// Carries the claims of a whole paste over each of its rows.
part of intake

// What the proofs need to know of a row that took the class from `so_far` to `after`.
spec fn is_one_step(before: [Student], so_far: [Student], after: [Student], row: Response) -> Bool {
  after.size >= so_far.size
    and (fits_several(row, after) or any now in after { has_taken(now, row, before) })
    and every i, now in after {
      match so_far.get(i) {
        some(was) => now == was
          or (is_match(was, row) and is_updated(was, now, row) and has_taken(now, row, before))
        none => has_taken(now, row, before) and (row.hours is not none or now.hours is none)
      }
    }
}

// A student only gains an address if nobody else matched, so that never tells two namesakes apart.
proof fn update_keeps_identities(before: [Student], after: [Student], row: Response) {
  require after.size >= before.size
  require every i, was in before {
    after[i] == was
      or (is_match(was, row)
        and is_updated(was, after[i], row)
        and (shares_address(was, row)
          or every other in before { other.id == was.id or not is_match(other, row) }))
  }

  claim keeps_identities(before, after)
}

proof fn one_more_row(
  before: [Student],
  so_far: [Student],
  after: [Student],
  rows: [Response],
  row: Response,
) {
  require is_one_step(before, so_far, after, row)
  require keeps_identities(so_far, after)
  require leaves_others_alone(before, so_far, rows)
  require invents_no_hours(before, so_far, rows)
  require takes_every_row(before, so_far, rows)
  claim leaves_others_alone(before, after, rows + [row])
  claim invents_no_hours(before, after, rows + [row])
  claim takes_every_row(before, after, rows + [row])
}

// Rows that have no hours, such as a class list's, undo nothing that the survey's rows did.
pub proof fn blank_rows_keep_answers(
  before: [Student],
  so_far: [Student],
  after: [Student],
  rows: [Response],
  blanks: [Response],
) {
  require every blank in blanks { blank.hours is none }
  require so_far.size >= before.size and keeps_identities(so_far, after)
  require invents_no_hours(so_far, after, blanks)
  require takes_every_row(so_far, after, blanks)
  require invents_no_hours(before, so_far, rows)
  require takes_every_row(before, so_far, rows)
  claim invents_no_hours(before, after, rows)
  claim takes_every_row(before, after, rows)
  claim takes_every_row(before, after, blanks)

  prove every i, was in so_far {
    every row in rows {
      not has_taken(was, row, before) or has_taken(after[i], row, before)
    }
  }
}
