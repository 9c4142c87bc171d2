// Adds up the rows that a paste has for one card and day.
import ./cells { Time }
import ./counts { Count, max_views }
import ./sheet { Cell }

// Which part of its day a row is for.
pub data Slot { time: Time, splits: List<Cell> }

fn Slot.columns(self) -> List<Text> { @splits.map(cell => cell.column) }

// What a row says about its day. Two rows that say the same are one part.
pub data Part { slot: Slot, views: Int, clicks: Int, unused: List<Cell> } where 0 <= clicks <= views

// Rows for the same slot may differ in their counts or unused cells. Rows from reports that split
// the day by different columns may overlap, as a phone's views and a country's do.
pub type Clash = counts | unused_cells | split_columns

// Why a day has no total. If several of these apply, the first is given.
pub type Gap = total_beside_hours | bad_row | clashes(Map<Slot, Clash>) | total_too_large

// No count means that the day's parts had no views.
pub type DayTotal = known(count: Count?, parts: Size) | unknown(Gap)

pub fn add_up(given: [Part]) -> DayTotal {
  claim match result {
    :known(count, parts) => is_sum_of(count, parts, given)
    :unknown(:clashes(_)) => not are_consistent(given)
    :unknown(gap) => gap == :total_too_large
      and are_consistent(given)
      and each_once(given).sum(part => part.views) > max_views
  }

  var by_slot = Map<Slot, Part>(), clashes = Map<Slot, Clash>()
  var views = 0, clicks = 0, parts: Size = 0
  for at, part in given {
    invariant every earlier in given[..at] { by_slot.has(earlier.slot) }
    invariant every slot, first in by_slot { first.slot == slot and given[..at].has(first) }
    invariant 0 <= clicks <= views
    invariant clashes.is_empty() == are_consistent(given[..at])
    invariant if clashes.is_empty() { adds_up_to(views, clicks, parts, given[..at]) }

    if part.slot.columns() != given[0].slot.columns() { clashes[part.slot] = :split_columns }
    match by_slot.get(part.slot) {
      none => {
        by_slot[part.slot] = part
        (views, clicks, parts) = (views + part.views, clicks + part.clicks, parts + 1)
      }
      some(first) if first.unused != part.unused => clashes[part.slot] = :unused_cells
      some(first) => if first != part and not clashes.has(part.slot) {
        clashes[part.slot] = :counts
      }
    }
  }

  if not clashes.is_empty() { return :unknown(:clashes(clashes)) }
  if views > max_views { return :unknown(:total_too_large) }
  :known(Count.from_numbers(views, clicks), parts)
}

pub spec fn is_sum_of(count: Count?, parts: Int, given: [Part]) -> Bool {
  are_consistent(given) and adds_up_to(count?.views else 0, count?.clicks else 0, parts, given)
}

spec fn adds_up_to(views: Int, clicks: Int, parts: Int, given: [Part]) -> Bool {
  views == each_once(given).sum(part => part.views)
    and clicks == each_once(given).sum(part => part.clicks)
    and parts == each_once(given).size
}

// The rows split the day by the same columns, and those for the same slot say the same.
pub spec fn are_consistent(given: [Part]) -> Bool {
  every one in given {
    every other in given {
      one.slot.columns() == other.slot.columns() and (one.slot != other.slot or one == other)
    }
  }
}

pub spec fn each_once(given: [Part]) -> [Part] {
  claim every part: Part {
    result.count_of(part) == if given.has(part) { 1 } else { 0 }
  }

  last = given.last() else return []
  earlier = given[..given.size - 1]
  if earlier.has(last) { each_once(earlier) } else { each_once(earlier) + [last] }
}

// Neither the order of a day's rows nor repeating them changes what they add up to.
pub proof fn any_order(one: [Part], other: [Part]) {
  require every part: Part { one.has(part) == other.has(part) }

  claim are_consistent(one) == are_consistent(other)
  claim each_once(one).sum(part => part.views) == each_once(other).sum(part => part.views)
  claim each_once(one).sum(part => part.clicks) == each_once(other).sum(part => part.clicks)

  prove is_permutation(each_once(one), each_once(other))
}
