// Carries the claims of a whole paste over each of its rows.
part of intake

// What the proof needs to know of a row that took the class from `so_far` to `after`.
spec fn is_one_step(before: [Student], so_far: [Student], after: [Student], row: Response) -> Bool {
  after.size >= so_far.size
    and (fits_several(row, after) or any now in after { has_taken(now, row, before) })
    and (every other: Response {
      not fits_several(other, so_far) or fits_several(other, after)
    })
    and every i, now in after {
      match so_far.get(i) {
        some(was) => now == was
          or (is_match(was, row) and is_updated(was, now, row) and has_taken(now, row, before))
        none => has_taken(now, row, before) and (row.hours != "" or now.hours is none)
      }
    }
}

proof fn one_more_row(
  before: [Student],
  so_far: [Student],
  after: [Student],
  rows: [Response],
  row: Response,
) {
  require is_one_step(before, so_far, after, row)
  require leaves_others_alone(before, so_far, rows)
  require invents_no_hours(before, so_far, rows)
  require takes_every_row(before, so_far, rows)
  claim leaves_others_alone(before, after, rows + [row])
  claim invents_no_hours(before, after, rows + [row])
  claim takes_every_row(before, after, rows + [row])

  prove every i, was in so_far {
    every earlier in rows {
      not identifies(earlier, was) or identifies(earlier, after[i])
    }
  }
}
