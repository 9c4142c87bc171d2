// The board, and every way in which it can change.
import json { Json }
import time { Date }
import ./card { Card, CardId, Stage, Words, tidy }
import ./counts { Count }
import ./names { Meaning, Name, Naming, meaning, passed_on, passes_on }
import ./plan { Plan }

pub const max_places = 8

// How many challengers can be tested at once. The favorite doesn't take a place.
pub type Places = Int where 1 <= it <= max_places

pub type Refusal =
  | no_such_card
  | no_free_place
  | no_favorite
  | is_favorite
  | favorite_has_challengers
  | needs_plan
  | has_history
  | not_running
  | before_first_day
  | before_edit
  | name_is_words

pub type Board {
  pub readonly cards: Map<CardId, Card> = Map(),
  pub readonly favorite_id: CardId? = none,
  pub readonly places: Places = 3,
  pub readonly next_id: CardId = 1,
  pub readonly namings: List<Naming> = [],
}
  claim every id, card in @cards { card.id == id and id < @next_id }
  // Testing never has more cards than places.
  claim @cards.values().count(card => card.stage == :testing) <= @places
  // Every challenger has a planned sample, and a favorite to run against.
  claim every _, card in @cards {
    if card.stage == :testing { card.plan is not none and @favorite_id is not none }
  }
  claim if @favorite_id is some(id) { @cards.get(id)?.stage == :kept }
  // No card has counts from before its trial's first day.
  claim every _, card in @cards {
    if card.plan is some(plan) {
      every date, _ in card.counts { plan.first_day <= date }
    }
  }
  // Edited words have neither counts nor a trial from before their edit starts.
  claim every _, card in @cards {
    if card.edit_starts_on is some(edit_day) {
      (every date, _ in card.counts { edit_day <= date })
        and if card.plan is some(plan) { edit_day <= plan.first_day }
    }
  }
  // A rival is another card, and one that has already been made.
  claim every id, card in @cards {
    if card.rival is some(rival) { rival != id and rival < @next_id }
  }
  // No name is waiting for a card that has yet to be made.
  claim every naming in @namings {
    if naming.card is some(id) { id < @next_id }
  }
  claim every method except [give_name, remove_name, reword] { @namings == old @namings }
  claim every method { keeps_trials(old self, self) }
  claim every method except [reword] { keeps_words(old self, self) }
  claim every method except [record] { moves_no_counts(old self, self) }
  claim every method except [delete] { keeps_cards(old self, self) }
  claim every method { remembers_rivals(old self, self) }
  // Nothing but keeping a card crowns it.
  claim every method except [keep] { @favorite_id is none or @favorite_id == old @favorite_id }

pub Board is Json

// No change moves a trial's goal, or puts other words over its counts.
spec fn keeps_trials(was: Board, now: Board) -> Bool {
  every id, before in was.cards {
    if now.cards.get(id) is some(after) {
      (before.plan is none or after.plan == before.plan)
        and (after.words == before.words or (after.plan is none and after.counts.size == 0))
    }
  }
}

// A card's words stay as they are, and so does the day from which their edit counts.
spec fn keeps_words(was: Board, now: Board) -> Bool {
  every id, before in was.cards {
    if now.cards.get(id) is some(after) {
      after.words == before.words and after.edit_starts_on == before.edit_starts_on
    }
  }
}

// A card's counts stay as they are, and a new card has none.
spec fn moves_no_counts(was: Board, now: Board) -> Bool {
  every id, after in now.cards {
    if was.cards.get(id) is some(before) {
      after.counts == before.counts
    } else {
      after.counts.size == 0
    }
  }
}

spec fn keeps_cards(was: Board, now: Board) -> Bool {
  every id, _ in was.cards { now.cards.has(id) }
}

// A card that leaves testing remembers the favorite that it was up against, and nothing else
// changes a card's rival. A deleted card's id isn't used again, so no other card can stand in for
// it.
spec fn remembers_rivals(was: Board, now: Board) -> Bool {
  now.next_id >= was.next_id and every id, after in now.cards {
    if was.cards.get(id) is some(before) {
      has_left = before.stage == :testing and after.stage != :testing
      after.rival == if has_left { was.favorite_id } else { before.rival }
    } else {
      id >= was.next_id and after.rival is none
    }
  }
}

pub fn Board.new() -> Board { Board {} }

pub fn Board.favorite(self) -> Card? {
  claim result?.id == @favorite_id
  claim if @favorite_id is some(id) { result == @cards.get(id) }

  @cards.get(try @favorite_id)
}

pub fn Board.challengers(self) -> List<Card> {
  claim result.size == @cards.values().count(card => card.stage == :testing)

  @cards.values().filter(card => card.stage == :testing)
}

pub fn Board.free_places(self) -> Int {
  @places - @cards.values().count(card => card.stage == :testing)
}

pub fn Board.is_running(self, card: Card) -> Bool {
  card.stage == :testing or @favorite_id == card.id
}

pub fn Board.add_draft(edit self, take words: Words) -> ignorable CardId {
  claim not old @cards.has(result) and @cards.get(result) == Card { id: result, words }

  id = @next_id
  @next_id += 1
  @cards[id] = Card { id, words }
  id
}

// A copy has no plan or counts, but its words are no older than they were.
pub fn Board.copy_as_draft(edit self, original: CardId) -> ignorable CardId {
  claim succeeds == old @cards.has(original)
  claim if succeeds and old @cards.get(original) is some(was) {
    not old @cards.has(result)
      and @cards.get(result)
        == Card { id: result, words: was.words, edit_starts_on: was.edit_starts_on }
  }

  if not @cards.has(original) { fail Refusal.no_such_card }
  id = @next_id
  @next_id += 1
  @cards[id] = Card {
    id,
    words: @cards[original].words,
    edit_starts_on: @cards[original].edit_starts_on,
  }

  id
}

// Says why a card can't go into testing, whatever its plan.
pub fn Board.check_can_test(self, id: CardId) {
  if not @cards.has(id) { fail Refusal.no_such_card }
  if @favorite_id == id { fail Refusal.is_favorite }
  if @favorite_id is none { fail Refusal.no_favorite }
  if @free_places() == 0 { fail Refusal.no_free_place }
}

// A sample has to be chosen before any results are seen, so this is only for a card that has none.
pub fn Board.start(edit self, id: CardId, plan: Plan) {
  spec is_fresh = old @cards.get(id) is some(card) and card.plan is none and card.counts.size == 0
  spec has_rival = old @favorite_id is some(favorite) and favorite != id
  spec is_in_time = old @cards.get(id) is some(card) and card.had_words_on(plan.first_day)
  claim succeeds == (is_fresh and is_in_time and has_rival and old @challengers().size < @places)
  claim if fails { identical(self, old self) }
  claim if succeeds { @cards[id].stage == :testing and @cards[id].plan == plan }

  @check_can_test(id)
  if @cards[id].has_history() { fail Refusal.has_history }
  if not @cards[id].had_words_on(plan.first_day) { fail Refusal.before_edit }
  @cards[id].plan = plan
  @cards[id].stage = :testing
}

// Puts a stopped card back into testing, with the plan and the counts that it had.
pub fn Board.resume(edit self, id: CardId) {
  spec has_rival = old @favorite_id is some(favorite) and favorite != id
  claim succeeds
    == (old @cards.get(id)?.plan is not none and has_rival and old @challengers().size < @places)
  claim if succeeds { @cards[id].stage == :testing } else { identical(self, old self) }

  @check_can_test(id)
  if @cards[id].plan is none { fail Refusal.needs_plan }
  @cards[id].stage = :testing
}

// Makes a card the favorite. The one before it stays among the kept cards, but stops running.
pub fn Board.keep(edit self, id: CardId) {
  claim succeeds == old @cards.has(id)
  claim if succeeds { @favorite_id == id }
  claim every other, card in old @cards { other == id or @cards.get(other) == card }

  if not @cards.has(id) { fail Refusal.no_such_card }
  if @favorite_id == id { return }
  if @cards[id].stage == :testing { @cards[id].rival = @favorite_id }
  @cards[id].stage = :kept
  @favorite_id = id
}

pub fn Board.retire(edit self, id: CardId) {
  claim if succeeds { @cards[id].stage == :retired }
  claim every other, card in old @cards { other == id or @cards.get(other) == card }
  claim old @favorite_id == id or @favorite_id == old @favorite_id
  claim if old @cards.get(id)?.stage == :testing {
    succeeds and @cards.values().count(card => card.stage == :testing) < @places
  }

  @stop(id, :retired)
}

pub fn Board.return_to_drafts(edit self, id: CardId) {
  claim if old @cards.has(id) and old @favorite_id != id { succeeds }
  claim if succeeds { @cards[id].stage == :draft }
  claim every other, card in old @cards { other == id or @cards.get(other) == card }

  @stop(id, :draft)
}

fn Board.stop(edit self, id: CardId, stage: Stage) {
  proved require stage == :draft or stage == :retired

  @step_down(id)
  if @cards[id].stage == :testing { @cards[id].rival = @favorite_id }
  @cards[id].stage = stage
}

pub fn Board.delete(edit self, id: CardId) {
  claim if succeeds { not @cards.has(id) } else { identical(self, old self) }
  claim every other, card in old @cards { other == id or @cards.get(other) == card }

  @step_down(id)
  _ = @cards.swap_remove(id)
}

// Sees that a card isn't the favorite, which it can only give up once nothing is being tested.
fn Board.step_down(edit self, id: CardId) {
  if not @cards.has(id) { fail Refusal.no_such_card }
  if @favorite_id != id { return }
  if @free_places() < @places { fail Refusal.favorite_has_challengers }
  @favorite_id = none
}

pub fn Board.set_places(edit self, places: Places) {
  claim succeeds == (old @challengers().size <= places)
  claim if succeeds { @places == places } else { identical(self, old self) }

  if places < @places - @free_places() { fail Refusal.no_free_place }
  @places = places
}

// Sets what a running card got on a day, in place of any earlier count. None clears the day.
pub fn Board.record(edit self, id: CardId, date: Date, count: Count?) {
  // Only a running card takes counts, and it takes them for any day of its trial.
  claim succeeds
    == (old @cards.get(id) is some(card)
      and (card.stage == :testing or @favorite_id == id)
      and card.accepts_day(date))
  claim if succeeds { @cards[id].counts.get(date) == count } else { identical(self, old self) }
  claim @favorite_id == old @favorite_id
  claim every other, card in old @cards {
    @cards.has(other)
      and identical(
        @cards[other],
        if other == id { Card { ..card, counts: @cards[id].counts } } else { card },
      )
  }

  claim if succeeds {
    every day: Date {
      day == date or @cards[id].counts.get(day) == old @cards[id].counts.get(day)
    }
  }

  if not @cards.has(id) { fail Refusal.no_such_card }
  if not @is_running(@cards[id]) { fail Refusal.not_running }
  if not @cards[id].accepts_day(date) {
    fail if @cards[id].plan is none { Refusal.before_edit } else { Refusal.before_first_day }
  }

  match count {
    some(known) => @cards[id].counts[date] = known
    none => _ = @cards[id].counts.swap_remove(date)
  }
}

// Whether any card has these very words, even one that has stopped.
pub fn Board.has_words(self, written: Str) -> Bool {
  words = tidy(written) else return false
  @cards.any((_, card) => card.words == words)
}

// The name means this card from that day on, and earlier days keep their meaning.
pub fn Board.give_name(edit self, name: Name, id: CardId, first_day: Date) {
  claim succeeds == (@cards.get(id) is some(card) and @is_running(card) and not @has_words(name))
  claim identical(@cards, old @cards) and @favorite_id == old @favorite_id
  claim every other: Text {
    every date: Date {
      is_given = succeeds and other == name and first_day <= date
      meaning(@namings, other, date)
        == if is_given { Meaning.card(id) } else { meaning(old @namings, other, date) }
    }
  }

  if not @cards.has(id) { fail Refusal.no_such_card }
  if not @is_running(@cards[id]) { fail Refusal.not_running }
  if @has_words(name) { fail Refusal.name_is_words }
  @namings.push(Naming { name, first_day, card: id })
}

// The days on which the name meant this card are left with no card.
pub fn Board.remove_name(edit self, name: Str, id: CardId) {
  claim every other: Text {
    every date: Date {
      was = meaning(old @namings, other, date)
      meaning(@namings, other, date)
        == if other == name and was == :card(id) { Meaning.no_card } else { was }
    }
  }

  for edit naming in @namings {
    if naming.name == name and naming.card == id { naming.card = none }
  }
}

// The first day that new words could take, if this card were edited today. Counts come by the day,
// so today's may hold the old words' clicks, unless those never ran.
pub fn Board.start_of_edit(self, card: Card, today: Date) -> Date {
  claim every date: Date {
    is_in_time = if @favorite_id == card.id or card.has_history() {
      today < date
    } else {
      today <= date
    }

    (result <= date) == (is_in_time and card.had_words_on(date))
  }

  if @favorite_id != card.id and not card.has_history() { return card.soonest_day(today) }
  card.soonest_day(today.plus_days(1) else panic("the calendar has ended"))
}

// Returns the card that has the new words. Words with a history keep it on their own card, so a
// new one is made. A challenger's takes over its place with a trial from tomorrow, and any other's
// is a draft.
pub fn Board.reword(edit self, id: CardId, words: Words, today: Date) -> CardId {
  spec is_new = old @cards.get(id) is some(was) and was.words != words
  claim succeeds == old @cards.has(id)
  claim if succeeds and not is_new { result == id and identical(self, old self) }
  claim if succeeds and is_new {
    @cards[result].words == words
      and @cards[result].counts.size == 0
      and @cards[result].edit_starts_on is not none
  }

  // New words take no day on which the old ones may have run, nor any that those couldn't take.
  // They lose no other day.
  spec has_run = old @favorite_id == id or (old @cards.get(id) is some(was) and was.has_history())
  claim if succeeds and is_new {
    every date: Date {
      is_in_time = if has_run { today < date } else { today <= date }
      @cards[result].had_words_on(date) == (is_in_time and old @cards[id].had_words_on(date))
    }
  }

  claim if succeeds and result != id {
    @cards[id].words == old @cards[id].words
      and @cards[id].edit_starts_on == old @cards[id].edit_starts_on
  }

  claim if succeeds and is_new and old @cards[id].stage == :testing {
    @cards[result].stage == :testing
      and @cards[result].plan?.first_day == @cards[result].edit_starts_on
  }

  // A challenger's new trial asks for as much as its old one, and its old words stop running.
  claim if succeeds and is_new and old @cards[id].stage == :testing {
    @cards[result].plan?.views == old @cards[id].plan?.views
      and @cards[result].plan?.days == old @cards[id].plan?.days
      and result != id
      and @cards[id].stage == :retired
      and @favorite_id != id
  }

  // Any other new card is a draft, so new words never take over what the old ones won.
  claim if succeeds and result != id {
    not old @cards.has(result)
      and @cards[result].reworded_from == id
      and (old @cards[id].stage == :testing
        or (@cards[result].stage == :draft and @cards[result].plan is none))
  }

  claim if succeeds and is_new {
    (result == id) == (old @cards[id].plan is none and old @cards[id].counts.size == 0)
  }

  // Paused words retire too once they're replaced, and no other card changes its column.
  claim if succeeds {
    is_replaced = result != id and old @cards[id].stage is :testing | :draft
    @cards[id].stage == if is_replaced { Stage.retired } else { old @cards[id].stage }
  }

  // A challenger's names pass to its new card from that card's first day. No others change.
  claim if succeeds and is_new and old @cards[id].stage == :testing {
    @cards[result].edit_starts_on is some(first_day)
      and passes_on(old @namings, @namings, id, result, first_day)
  } else {
    @namings == old @namings
  }

  claim if succeeds { @cards[id].counts == old @cards[id].counts }
  claim @favorite_id == old @favorite_id
  claim every other, card in old @cards { other == id or @cards.get(other) == card }

  if not @cards.has(id) { fail Refusal.no_such_card }
  if @cards[id].words == words { return id }
  first_day = @start_of_edit(@cards[id], today)
  if not @cards[id].has_history() {
    @cards[id].words = words
    @cards[id].edit_starts_on = first_day
    return id
  }

  stage = @cards[id].stage
  prove if stage is :testing | :draft { @favorite_id != id }
  prove if stage == :testing { @favorite_id is not none and @cards[id].plan is not none }
  if stage is :testing | :draft { @retire(id) }
  var fresh = Card { id: @next_id, words, reworded_from: id, edit_starts_on: first_day }
  if stage == :testing and @cards[id].plan is some(plan) {
    fresh.stage = :testing
    fresh.plan = Plan { ..plan, first_day }
    @namings = passed_on(@namings, id, fresh.id, first_day)
  }

  @next_id += 1
  @cards[fresh.id] = fresh
  @next_id - 1
}
