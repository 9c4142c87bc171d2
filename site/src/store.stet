// The workspace that's saved in the browser, its earlier versions, and the reader's calendar.
import locale
import storage
import time { Date }
import extra/undo { History }
import ./cells { Calendar }
import ./date_order
import ./example
import ./pace
import ./workspace { Workspace }

pub var today = local_today()

var is_month_first = date_order.is_month_first()
pub live calendar = Calendar { today: @today, is_month_first: @is_month_first }

var first_visit = example.workspace(local_today())

var history = History<Workspace>.new(max_steps: 100)

// Undoing past another tab's change would erase that change.
live saved =
  storage.slot("workspace", @first_visit, area: :unsent, on.outside_change: @history.clear())

pub live workspace = @saved.value
pub live board = @saved.value.board
pub live daily_views = pace.daily_views(@board)
pub live is_unreadable = @saved.is_unreadable
pub live has_own_work = @board.cards.size > 0 and @board != @first_visit.board
pub live can_undo = @history.can_undo()
pub live can_redo = @history.can_redo()

fn local_today() -> Date { locale.local_date(Clock.now()) else time.date(Clock.now()) }

// Timers stand still while a laptop sleeps, so this also comes before anything that's dated.
pub fn check_the_date() { @today = local_today() }

// A board is often left open overnight.
task follow_the_date {
  loop {
    await sleep(1m)
    check_the_date()
  }
}

// Takes in any change that another tab has made, and that this one hasn't heard of yet.
pub fn catch_up() { @saved.read_again() }

// Each change is one step for Undo. One that fails changes nothing.
pub fn change<R: Owned, E>(make_change: pure fn(edit Workspace) -> R fails E) -> R fails E {
  @saved.read_again()
  before = copy @saved.value
  result = @saved.change(it => make_change(edit it))
  if @saved.value != before { @history.record(before) }
  result
}

pub fn undo() {
  @saved.read_again()
  var shown = copy @saved.value
  if @history.undo(edit shown) { @saved.set(shown) }
}

pub fn redo() {
  @saved.read_again()
  var shown = copy @saved.value
  if @history.redo(edit shown) { @saved.set(shown) }
}
