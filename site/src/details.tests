import test_tabs { BrowserTab, css, open_tab }
import time { Date }
import ./browsing { choose, save_rows }
import ./example

with test_tabs

fn table_rows(tab: BrowserTab, width: Int) -> List<Text> {
  tab.texts(css("dialog td span")).chunks(width).map(cells => cells.join(" | "))
}

test "the evidence lists every day, which were left out, and the lift after each" {
  tab = open_tab("/")
  save_rows(tab, "today,B,1000,40")
  tab.click("Evidence for E")
  expect table_rows(tab, 5) == [
    "Mar 1, 2027 | didn't run | 40 of 1,000 · 4.00% | Left out | –",
    "Feb 25, 2027 | 58 of 1,430 · 4.06% | 57 of 1,390 · 4.10% | Compared | +12%, from −6% to +34%",
    "Feb 24, 2027 | 55 of 1,370 · 4.01% | 61 of 1,440 · 4.24% | Compared | +17%, from −5% to +43%",
    "Feb 23, 2027 | 60 of 1,400 · 4.29% | 58 of 1,380 · 4.20% | Compared | +29%, from +0.5% to +65%",
    "Feb 22, 2027 | 77 of 1,400 · 5.50% | 48 of 1,410 · 3.40% | Compared | +62%, from +14% to +130%",
    "Feb 21, 2027 | 286 of 3,110 · 9.20% | didn't run | Left out | –",
  ]
}

test "days after the sample are listed and shaded, and have no lift" {
  tab = open_tab("/")
  tab.click("Evidence for D")
  expect table_rows(tab, 5)[..3] == [
    "Feb 25, 2027 | 69 of 1,410 · 4.89% | 57 of 1,390 · 4.10% | After the sample | –",
    "Feb 24, 2027 | 73 of 1,400 · 5.21% | 61 of 1,440 · 4.24% | After the sample | –",
    "Feb 23, 2027 | 68 of 1,420 · 4.79% | 58 of 1,380 · 4.20% | Compared | +24%, from +11% to +39%",
  ]
  expect tab.count(css(".history circle")) == 7

  // D also had a day alone.
  expect tab.count(css(".daily-rates rect")) == 3
}

test "a card that was never a challenger has just its own days" {
  tab = open_tab("/")
  tab.click("Evidence for A")
  expect table_rows(tab, 2).first() == "Feb 13, 2027 | 45 of 1,400 · 3.21%"
  expect tab.count(css("dialog .estimate")) == 0
}

test "the evidence closes if another tab deletes its card, and the page goes on" {
  (tab, other) = (open_tab("/"), open_tab("/"))
  tab.click("Evidence for C")
  expect tab.texts(css("dialog .estimate")) == ["−23%"]
  choose(other, "C", "Delete")
  expect tab.count(css("dialog")) == 0
  tab.paste("Add counts", "today,B,10,1")
  expect tab.is_visible("Save 1 row")
}

// Its lifts were +61.6%, +28.8%, +16.6% and +12.0%, on a scale from +100% down to −100%.
test "the history chart shows a lucky start fading" {
  tab = open_tab("/")
  tab.click("Evidence for E")
  expect tab.texts(css(".history text"))
    == ["+100%", "same as B", "−100%", "Feb 22", "Feb 23", "Feb 24", "Feb 25"]
  expect tab.attribute(css(".trend"), "points") == "12.5,19.2 37.5,35.6 62.5,41.7 87.5,44"
  expect tab.attribute(css(".band"), "points")
    == "12.5,0 37.5,17.5 62.5,28.6 87.5,33.2 87.5,53.1 62.5,52.4 37.5,49.7 12.5,43.2"
}

test "the daily chart shades the day alone, and puts each dot at its rate" {
  tab = open_tab("/")
  tab.click("Evidence for E")
  expect tab.texts(css(".daily-rates .level-label")) == ["10.00%", "5.00%", "0.00%"]
  expect tab.attribute(css(".daily-rates rect"), "x") == "0%"
  expect tab.attribute(css(".daily-rates .left-out .own"), "cy") == "8%"
  expect tab.attribute(css(".daily-rates .own[cx='30%']"), "cy") == "45%"
  expect tab.attribute(css(".daily-rates .rival[cx='30%']"), "cy") == "66%"
}

test "each figure that the charts draw is in the table too, on its own day" {
  board = example.workspace(Date.of(2027, 3, 1) else panic("it's a date")).board
  card = board.cards[each(2, 3, 4, 5)]
  compared = comparison_for(board, card) else panic("it has had a trial")
  tab = open_tab("/")
  tab.click("Evidence for {card.letter()}")
  rows = tab.texts(css("dialog tbody tr"))
  for at, lift in compared.history() {
    day = compared.days[at]
    row = rows.first_where(it => it.starts_with("Feb {day.date.day},")) else panic("it has a row")
    expect row.contains(wording.percent(day.challenger.rate()))
    expect row.contains(wording.percent(day.favorite.rate()))
    expect row.ends_with("{wording.signed(lift.estimate)}, from {wording.range_text(lift)}")
  }
}
