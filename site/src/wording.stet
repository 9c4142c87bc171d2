// Puts figures and findings into words.
import locale
import time { Date }
import ./board { Board, Refusal }
import ./card { Card, letter_for }
import ./comparison { Advice, Comparison, compare, is_loss, is_win }
import ./counts { Total }
import ./lift { Lift }
import ./names { Period }
import ./standing {
  advice_for, best_winner, comparison_for, has_favorite_held, has_won, is_favorite_beaten, rival_of,
}

pub table advice_label(advice: Advice) -> Str {
  :keep     => "Keep"
  :retire   => "Retire"
  :carry_on => "Continue"
}

pub fn percent(rate: F64) -> Text { "{(rate * 100.0).to_fixed(2)}%" }

pub fn whole_percent(fraction: F64) -> Text { "{(fraction * 100.0).to_fixed(0)}%" }

pub fn rate_text(total: Total) -> Text { total.rate().map(rate => percent(rate)) else "–" }

// A small lift gets a decimal, so that a range which just clears zero doesn't seem to touch it.
pub fn signed(lift: F64) -> Text {
  if lift == 0.0 { return "0%" }
  size = lift.abs() * 100.0
  digits = size.to_fixed(if size < 0.95 { 1 } else { 0 }).with_commas()
  "{if lift < 0.0 { "−" } else { "+" }}{digits}%"
}

expect [0.256, -0.1, 0.003, 0.0].map(lift => signed(lift)) == ["+26%", "−10%", "+0.3%", "0%"]
expect [9.99, 9.996, 12345.67].map(lift => signed(lift)) == ["+999%", "+1,000%", "+1,234,567%"]

pub fn range_text(lift: Lift) -> Text { "{signed(lift.low)} to {signed(lift.high)}" }

pub fn lift_text(lift: Lift) -> Text { "{signed(lift.estimate)}, from {range_text(lift)}" }

pub fn days_text(days: Int) -> Text { days.with_noun("day", "days") }

pub fn period_text(period: Period) -> Text {
  first = locale.date(period.first_day)
  last_day = period.last_day else return "from {first}"
  if last_day == period.first_day {
    "on {first}"
  } else {
    "from {first} to {locale.date(last_day)}"
  }
}

// Why a challenger gets the advice that it does. `rival` is the favorite's letter.
pub fn reason(comparison: Comparison, rival: Str) -> Text {
  claim result.starts_with("It beat") == is_win(comparison.plan, comparison.days)
  claim result.starts_with("It lost") == is_loss(comparison.plan, comparison.days)
  claim if is_win(comparison.plan, comparison.days) {
    result == "It beat {rival} over its full sample."
  }

  match comparison.finding() {
    :better => "It beat {rival} over its full sample."
    :worse => "It lost to {rival} over its full sample."
    :no_clear_gain => "Its full sample shows no clear gain over {rival}."
    :too_early => match comparison.lift() {
      none => "It hasn't shared a day with {rival} yet."
      some(lift) if lift.is_clearly_better() => "It's ahead, but early leads often fade."
      some(lift) if lift.is_clearly_worse() => "It's behind, but it's too early to say."
      else => "It's too early to say."
    }
  }
}

pub fn favorite_reason(board: Board, favorite: Card) -> Text {
  claim if board.favorite_id == favorite.id {
    result.ends_with("beat it over a full sample.") == is_favorite_beaten(board)
      and result.ends_with("none beat it.") == has_favorite_held(board)
  }

  if best_winner(board) is some(winner) { return "{winner.letter()} beat it over a full sample." }
  if board.challengers().is_empty() { return "Nothing is challenging it." }
  if advice_for(board, favorite.id) == :keep { return "Every trial is over, and none beat it." }
  "It stays the favorite while the trials run."
}

// What has become of a card that isn't running. It's none for a draft with no past.
pub fn story(board: Board, card: Card) -> Text? {
  if card.stage != :draft { return trial_outcome(board, card) }
  if card.has_history() {
    return "Paused, with {days_text(card.counts.size)} of counts."
  }

  "Reworded from {letter_for(try card.reworded_from)}, with none of its clicks."
}

pub fn trial_outcome(board: Board, card: Card) -> Text {
  // A card that has stopped says that it won exactly if it did, and names the card that it met.
  claim if card.stage != :testing {
    if beaten_by(board, card) is some(rival) {
      result == "It beat {rival.letter()} over its full sample."
    } else {
      not result.starts_with("It beat")
    }
  }

  if card.plan is none { return "It was never a challenger." }
  rival = rival_of(board, card) else return "The headline that it ran against has gone."
  comparison = comparison_for(board, card) else panic("it has a plan and a rival")
  if comparison.is_complete() { return reason(comparison, rival.letter()) }
  "Its trial against {rival.letter()} was stopped before the sample was complete."
}

// The card that this one last met, if it beat that over a full sample of their shared days.
spec fn beaten_by(board: Board, card: Card) -> Card? {
  rival = try board.cards.get(try card.rival)
  plan = try card.plan
  if is_win(plan, compare(plan, card.counts, rival.counts).days) { rival } else { none }
}

pub table refusal_text(refusal: Refusal) -> Str {
  :no_such_card             => "That card has been deleted."
  :no_free_place            => "Every place in Testing is taken. Finish a trial, or add a place."
  :no_favorite              => "A challenger needs a favorite. First move the headline that you run now to Kept."
  :is_favorite              => "The favorite already runs beside every challenger."
  :favorite_has_challengers => "The challengers need a favorite. Keep one of them, or stop them first."
  :needs_plan               => "That card needs a plan before it can be tested."
  :has_history              => "That card's trial has already been planned."
  :not_running              => "That card isn't running."
  :before_first_day         => "That day is before the trial began."
  :before_edit              => "These words were edited, and that day is too early for them."
  :name_is_words            => "A card's words can't be made a name."
}

// Why someone should think again before making this card the favorite. It's none if they needn't.
pub fn doubt_about_keeping(board: Board, card: Card) -> Text? {
  // Only a winner takes the favorite's place without a warning.
  claim if board.cards.get(card.id) == card {
    (result is none) == (board.favorite_id is none or has_won(board, card))
  }

  favorite = try board.favorite()
  if card.stage != :testing { return "It isn't being tested against {favorite.letter()}." }
  comparison = try comparison_for(board, card)
  match comparison.finding().advice {
    :keep => none
    :retire => reason(comparison, favorite.letter())
    :carry_on => "Its sample isn't complete, so any lead may be luck."
  }
}

// What editing this card's words today would do.
pub fn edit_consequence(board: Board, card: Card, today: Date) -> Text {
  first_day = locale.date(board.start_of_edit(card, today))
  if not card.has_history() {
    return "New words take no counts for the days before {first_day}. If they've already been running, add them as a new draft."
  }

  letter = card.letter()
  if board.favorite_id == card.id {
    return "New words haven't won anything. {letter} stays the favorite, and they get a card of their own, with no clicks. Their trial can begin on {first_day}."
  }

  match card.stage {
    :testing => "New words start a new trial on {first_day}, with the same sample size and no clicks. {letter} retires with its counts."
    :draft => "New words become a fresh draft, with no clicks, whose trial can begin on {first_day}. {letter} retires with its counts."
    :kept | :retired => "New words become a fresh draft, with no clicks, whose trial can begin on {first_day}. {letter} stays as it is."
  }
}
