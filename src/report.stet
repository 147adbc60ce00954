// Puts the parts of the report in order, and ends it with a summary.
import ./blocked_rows { explain_blocked_rows }
import ./definitions/true_report { is_true_summary, names_blocking_railings }
import ./design_proof { no_choice_does_better }
import ./roof_advice { roof_advice }
import ./row_table { row_table }
import ./run_tables { run_limit_table, run_table }
import ./stand { Stand }

pub fn describe(stand: Stand, with_roof_height: Bool = false) -> Text {
  claim result.starts_with(row_table(stand)) and result.ends_with(summary(stand))
  claim if stand.max_runs is some(limit) { result.contains(run_limit_table(stand.site, limit)) }
  claim every row in 0..stand.floors.size { names_blocking_railings(stand, row, result) }
  claim never panics

  roof = if with_roof_height { "{roof_advice(stand)}\n" } else { "" }
  about_each_row(stand) + roof + about_whole_stand(stand)
}

pub fn about_each_row(stand: Stand) -> Text {
  paragraph(row_table(stand)) + paragraph(explain_blocked_rows(stand))
}

pub fn about_whole_stand(stand: Stand) -> Text {
  limit = stand.max_runs else return summary(stand)
  paragraph(run_table(stand)) + paragraph(run_limit_table(stand.site, limit)) + summary(stand)
}

// Adds a blank line, unless there's nothing to say.
fn paragraph(text: Str) -> Text {
  if text.is_empty() { "" } else { "{text}\n" }
}

fn summary(stand: Stand) -> Text {
  claim is_true_summary(stand, result)

  rows = stand.floors.size
  proof no_choice_does_better(stand, rows)
  height = "The back row's floor is {stand.floors[rows - 1]} mm above the pitch.\n"
  first_blocked = stand.first_blocked_row() else {
    best = if stand.max_runs is none {
      "these steps make no lower stand that is"
    } else {
      "within the limit on runs no clear stand has a lower back row"
    }

    return "{height}Every row is clear, and {best}.\n"
  }

  proof no_choice_does_better(stand, first_blocked + 1)
  blocked = stand.blocked_count()
  hopeless = if first_blocked == 0 { "row 1" } else { "all of rows 1 to {first_blocked + 1}" }
  opening = if stand.max_runs is none { "No" } else { "Within the limit on runs, no" }
  "{height}Blocked rows: {blocked} of {rows}. {opening} choice of these steps clears {hopeless}.\n"
}
