// The workspace that's saved in the browser, and today's date.
import locale
import storage
import time { Date }
import ./example
import ./pace
import ./workspace { Workspace }

pub var today = local_today()

var first_visit = example.workspace(local_today())

live saved = storage.slot("workspace", @first_visit, area: :unsent)

pub live workspace = @saved.value
pub live board = @saved.value.board
pub live daily_views = pace.daily_views(@board)

fn local_today() -> Date { locale.local_date(Clock.now()) else time.date(Clock.now()) }

// A board is often left open overnight.
task follow_the_date {
  loop {
    await sleep(1m)
    @today = local_today()
  }
}

pub fn change<R: Owned, E>(make_change: pure fn(edit Workspace) -> R fails E) -> R fails E {
  @saved.change(it => make_change(edit it))
}
