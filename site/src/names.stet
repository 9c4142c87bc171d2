// Which card each of an ad tool's names meant on each day.
import json { Json }
import time { Date }
import ./card { CardId }

pub type Name = Text where it.size >= 1

// From its first day on, the name means this card, except where a later naming in the list says
// otherwise. One that's removed stays with no card, so that an earlier one doesn't get its days.
pub data Naming { name: Name, first_day: Date, card: CardId? = none }
pub Naming is Json

pub type Meaning = not_a_name | no_card | card(CardId)

pub fn meaning(namings: [Naming], name: Str, date: Date) -> Meaning {
  latest =
    namings.last_where(it => it.name == name and it.first_day <= date) else return :not_a_name
  if latest.card is some(id) { :card(id) } else { :no_card }
}

// Gives the heir the days on which any name meant this card, from `first_day` on.
pub fn passed_on(namings: [Naming], id: CardId, heir: CardId, first_day: Date) -> List<Naming> {
  claim passes_on(namings, result, id, heir, first_day)
  claim every it in result { it.card == heir or namings.has(it) }

  var passed = List<Naming>()
  for it in namings {
    passed.push(it)
    if it.card == id {
      passed.push(Naming { name: it.name, first_day: max(it.first_day, first_day), card: heir })
    }
  }

  passed
}

pub spec fn passes_on(
  was: [Naming],
  now: [Naming],
  id: CardId,
  heir: CardId,
  first_day: Date,
) -> Bool {
  every name: Text {
    every date: Date {
      is_passed = meaning(was, name, date) == :card(id) and first_day <= date
      meaning(now, name, date)
        == if is_passed { Meaning.card(heir) } else { meaning(was, name, date) }
    }
  }
}

// A run of days on which a name has one meaning. With no last day, it goes on.
pub data Period { meaning: Meaning, first_day: Date, last_day: Date? = none }

pub fn periods(namings: [Naming], name: Str) -> List<Period> {
  var found = List<Period>()

  // A name's meaning can only change on the first day of one of its namings.
  for day in namings.filter(it => it.name == name).map(it => it.first_day).sorted() {
    meant = meaning(namings, name, day)
    if found.last()?.meaning == meant { continue }
    if edit found.last() is some(before) { before.last_day = day.plus_days(-1) }
    found.push(Period { meaning: meant, first_day: day })
  }

  found
}

// The names that mean this card on some day.
pub fn names_of(namings: [Naming], id: CardId) -> List<Name> {
  given = Set.of(namings.filter(it => it.card == id).map(it => it.name)).into_list()
  given.filter(name => periods(namings, name).any(it => it.meaning == :card(id)))
}
