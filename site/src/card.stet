// One wording of a headline, with its trial.
import json { Json }
import time { Date }
import unicode
import ./counts { Counts }
import ./plan { Plan }

pub table Stage | label: Str {
  draft         | "Drafts"
  testing       | "Testing"
  kept          | "Kept"
  retired       | "Retired"
}

pub Stage is Json

pub type CardId = Int where it >= 1
pub type Words = Text where it.size >= 1

pub data Card {
  key id: CardId,
  words: Words,
  stage: Stage = :draft,
  // This is set when the card first enters testing, and stays through any pause.
  plan: Plan? = none,
  counts: Counts = Map(),
  // The favorite that it was last up against, which a card that has stopped is still compared with.
  rival: CardId? = none,
  // The card whose words were edited to make this one.
  reworded_from: CardId? = none,
  // If an edit made these words, the first day that's theirs. Until then, old ones may have run.
  edit_starts_on: Date? = none,
}

// Saved boards and backups have this field under its first name, so they still open.
pub Card is Json { edit_starts_on as "edited_on" }

// Whether the card has a plan or counts, which belong to its present words.
pub fn Card.has_history(self) -> Bool { @plan is not none or @counts.size > 0 }

pub fn Card.had_words_on(self, date: Date) -> Bool {
  claim result == not (@edit_starts_on is some(edit_day) and date < edit_day)

  edit_day = @edit_starts_on else return true
  edit_day <= date
}

// The first day, from this one on, that belongs to the card's words.
pub fn Card.soonest_day(self, from: Date) -> Date {
  if @edit_starts_on is some(edit_day) and from < edit_day { edit_day } else { from }
}

pub fn Card.accepts_day(self, date: Date) -> Bool {
  claim result == (@had_words_on(date) and not (@plan is some(plan) and date < plan.first_day))

  if not @had_words_on(date) { return false }
  plan = @plan else return true
  plan.first_day <= date
}

pub fn Card.letter(self) -> Text { letter_for(@id) }

// Cards are lettered like a spreadsheet's columns.
pub fn letter_for(id: CardId) -> Text {
  var letters = "", rest: Int = id
  while rest > 0 {
    letters = "{Char(u8(65 + (rest - 1) % 26))}{letters}"
    rest = (rest - 1) / 26
  }

  letters
}

expect [1, 2, 26, 27, 52, 703].map(id => letter_for(id)) == ["A", "B", "Z", "AA", "AZ", "AAA"]

// Spaces and line breaks that a reader wouldn't see don't make a new wording.
pub fn tidy(typed: Str) -> Words? { Words.of(unicode.words(typed).join(" ")) }

expect tidy("  Fresh \n bread\u{a0}") == "Fresh bread"
expect tidy(" \n") is none
