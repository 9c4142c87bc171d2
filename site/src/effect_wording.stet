// Puts into words what a row of counts would do, or why it's skipped.
import locale
import time { Date }
import ./card { letter_for }
import ./intake { Effect }
import ./problem { Problem, first_year }

pub fn effect_text(effect: Effect, today: Date) -> Text {
  match effect {
    :adds(_) => "New"
    :replaces(entry, earlier) => {
      verb = if entry.count is none { "Clears" } else { "Replaces" }
      "{verb} {earlier.views.with_commas()} views and {earlier.clicks.with_commas()} clicks"
    }
    :unchanged(entry) => if entry.count is none { "Didn't run" } else { "Already there" }
    :skipped(problem) => problem_text(problem, today)
  }
}

fn problem_text(problem: Problem, today: Date) -> Text {
  match problem {
    :missing(cell) => "There's nothing for its {cell}."
    :not_a_date => "That isn't a date. Try one like {today}."
    :order_in_doubt(misfit) => "{misfit} is only a date if its day and month are swapped, so their order in this paste isn't known. Write dates like {today}."
    :in_the_future => "That day hasn't come yet."
    :too_long_ago => "The board takes no counts from before {first_year}."
    :unknown_headline => "No card has this letter or these words."
    :name_has_no_card => "This name means no card on that day."
    :several_headlines => "Several cards have these words. Use a letter."
    :not_quite_edited_words(id) =>
      "{letter_for(id)} was edited, so match its capitals or use its letter."
    :not_running(id) => "{letter_for(id)} isn't running."
    :before_first_day(first_day) => "Its trial only began on {locale.date(first_day)}."
    :before_edit(first_day) => "Its words were edited, so it takes counts from {locale.date(first_day)}. If they were really running before that, add them as a new draft."
    :not_a_count => "Views and clicks are whole numbers, up to a billion."
    :more_clicks_than_views => "It has more clicks than views."
    :disagrees(:counts) => "Another row gives this day different counts."
    :disagrees(:unused_cells) => "This day's rows differ in an unused column. If it's one like Device, mark it as splitting a day."
    :disagrees(:split_columns) =>
      "Another report in this paste splits this day differently. Paste one of them."
    :total_beside_hours => "This day has a row with no time, which may be the total of its rows with times. Paste one kind or the other."
    :other_part_skipped => "Another part of this day is skipped, so its total isn't known."
    :total_too_large => "This day's parts add up to more than a billion views."
  }
}

pub fn what_is_saved(rows: Int, has_choices: Bool) -> Text {
  if rows == 0 and has_choices { "the choices" } else { rows.with_noun("row", "rows") }
}
