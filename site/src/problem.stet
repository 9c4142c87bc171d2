// Why a pasted or typed row is skipped.
import time { Date }
import ./card { CardId }
import ./parts { Clash }

pub const first_year = 2000

pub type Problem =
  | missing(cell: Text)
  | not_a_date
  | order_in_doubt(misfit: Text)
  | in_the_future
  | too_long_ago
  | unknown_headline
  | name_has_no_card
  | several_headlines
  | not_quite_edited_words(CardId)
  | not_running(CardId)
  | before_first_day(Date)
  | before_edit(first_day_taken: Date)
  | not_a_count
  | more_clicks_than_views
  | disagrees(Clash)
  | total_beside_hours
  | other_part_skipped
  | total_too_large
