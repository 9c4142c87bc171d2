// The figures here were worked out apart from the page. The example's come from example.stet.
import test_tabs { BrowserTab, css, open_tab }
import ./browsing {
  choose, letters_by_column, on_card, open_trial, save_day, save_paste, save_rows, skip_reasons,
  verdict,
}

with test_tabs

test "a finished challenger shows its lift over the shared days alone" {
  tab = open_tab("/")
  expect on_card(tab, "D", ".advice") == "Keep"
  expect on_card(tab, "D", ".estimate") == "+24%"
  expect on_card(tab, "D", ".range") == "95% range: +11% to +39%"
  expect on_card(tab, "D", ".rates") == "4.93% clicked, against 3.97% for B"
  expect on_card(tab, "D", ".progress-text strong") == "Sample complete"
  expect on_card(tab, "D", ".amounts") == "13,270 of 10,400 views each · 7 of 7 shared days"
  expect on_card(tab, "D", ".left-out") == "1 day left out"
  expect on_card(tab, "D", ".after-sample") == "Its result doesn't count 2 days after the sample."
  expect on_card(tab, "D", ".reason") == "It beat B over its full sample."
}

test "an unfinished challenger gets nothing for its one wonderful day alone" {
  tab = open_tab("/")
  expect on_card(tab, "E", ".advice") == "Continue"
  expect on_card(tab, "E", ".estimate") == "+12%"
  expect on_card(tab, "E", ".range") == "95% range: −6% to +34%"
  expect on_card(tab, "E", ".rates") == "4.46% clicked, against 3.99% for B"
  expect on_card(tab, "E", ".progress-text strong") == "Sample 53% complete"
  expect on_card(tab, "E", ".amounts") == "5,540 of 10,400 views each · 4 of 7 shared days"
}

test "the range bar is drawn where its figures say" {
  tab = open_tab("/")
  expect on_card(tab, "E", ".ticks span") == "−50% | same as B | +50%"
  expect tab.attribute(css("[data-card=E] .interval"), "x1") == "43.9%"
  expect tab.attribute(css("[data-card=E] .interval"), "x2") == "83.6%"
  expect tab.attribute(css("[data-card=E] .range-bar circle"), "cx") == "62%"
}

test "the favorite and the stopped cards say how they got there" {
  tab = open_tab("/")
  expect on_card(tab, "B", ".advice") == "Retire"
  expect on_card(tab, "B", ".reason") == "D beat it over a full sample."
  expect on_card(tab, "B", ".record") == "4.01% clicked, over all 19 days that it has run."
  expect on_card(tab, "B", ".story") == "It beat A over its full sample."
  expect on_card(tab, "C", ".story") == "It lost to A over its full sample."
  expect on_card(tab, "A", ".advice") == ""
}

test "the favorite's days after its sample are in Evidence, and not on its card" {
  tab = open_tab("/")
  expect on_card(tab, "B", ".after-sample") == "" and on_card(tab, "D", ".after-sample") != ""
  tab.click("Evidence for B")
  expect tab.count(css("dialog td span", text: "After the sample")) == 11
}

test "a challenger that only had more of a good day isn't kept, and the card says why" {
  tab = open_tab("/")
  expect on_card(tab, "E", ".uneven") == ""
  save_rows(
    tab,
    "2027-02-26,E,90000,9000\n2027-02-26,B,10000,1100\ntoday,E,10000,90\ntoday,B,90000,900",
  )
  save_rows(tab, "yesterday,E,100,4\nyesterday,B,100,4")
  expect on_card(tab, "E", ".rates") == "8.84% clicked, against 2.11% for B"
  expect on_card(tab, "E", ".advice") == "Retire"
  expect on_card(tab, "E", ".uneven").starts_with("The views were split unevenly")
}

test "a sample is only as complete as the lesser of its views and its days" {
  tab = open_tab("/")
  save_rows(tab, "today,B,9000,360\ntoday,E,9000,900")
  expect on_card(tab, "E", ".progress-text strong") == "Sample 71% complete"
  expect tab.attribute(css("[data-card=E] progress"), "value") == "71"
  expect on_card(tab, "E", ".days-left") == "about 2 days to go"
}

test "the favorite is told to continue until it has seen off every challenger" {
  tab = open_tab("/")
  choose(tab, "D", "Move to Retired")
  advice = ".advice, [data-card=B] .reason"
  expect on_card(tab, "B", advice) == "Continue | It stays the favorite while the trials run."
  for day in 26..=28 {
    save_rows(tab, "2027-02-{day},B,2000,80\n2027-02-{day},E,2000,70")
  }

  expect on_card(tab, "B", advice) == "Keep | Every trial is over, and none beat it."

  choose(tab, "E", "Make it the favorite")
  expect tab.has_text(css("dialog"), "Its full sample shows no clear gain over B.")
  tab.click("Cancel")
  tab.click("Retire E")
  expect on_card(tab, "B", advice) == "Continue | Nothing is challenging it."
}

// B's sample is complete on Feb 21, and Feb 22 is its lucky day.
fn open_trial_with_late_luck() -> BrowserTab {
  tab = open_trial()
  for day in [20, 21] { save_day(tab, day, "1000,40", "1000,50") }
  expect verdict(tab, "B") == "Retire | +25% | 95% range: −6% to +67%"
  save_day(tab, 22, "1000,40", "1000,90")
  tab
}

test "a lucky day after the sample doesn't make a winner" {
  tab = open_trial_with_late_luck()
  expect verdict(tab, "B") == "Retire | +25% | 95% range: −6% to +67%"
  expect on_card(tab, "B", ".rates") == "5.00% clicked, against 4.00% for A"
  expect on_card(tab, "B", ".amounts") == "2,000 of 2,000 views each · 2 of 2 shared days"
  expect on_card(tab, "B", ".after-sample") == "Its result doesn't count 1 day after the sample."
  expect on_card(tab, "A", ".advice") == "Keep"
  tab.click("Retire B")
  expect on_card(tab, "B", ".story") == "Its full sample shows no clear gain over A."
  expect on_card(tab, "B", ".after-sample") == "Its result doesn't count 1 day after the sample."
}

test "a bad day after the sample doesn't undo a win, whatever the order of the pastes" {
  set_time_limit(180s)
  tab = open_trial()
  for day in each(
    [20, 21, 22],
    [20, 22, 21],
    [21, 20, 22],
    [21, 22, 20],
    [22, 20, 21],
    [22, 21, 20],
  ) {
    (for_a, for_b) = if day == 22 { ("1000,60", "1000,30") } else { ("1000,40", "1000,60") }
    save_day(tab, day, for_a, for_b)
  }

  expect verdict(tab, "B") == "Keep | +50% | 95% range: +14% to +98%"
  tab.click("Keep B")
  expect tab.count(css("dialog")) == 0 and letters_by_column(tab) == " |  | BA | "
}

test "correcting a day of the sample works it out again, and clearing one moves its end" {
  tab = open_trial_with_late_luck()
  save_rows(tab, "2027-02-21,B,1000,70")
  expect verdict(tab, "B") == "Keep | +50% | 95% range: +14% to +98%"
  save_rows(tab, "2027-02-21,B,0,0")
  expect verdict(tab, "B") == "Keep | +75% | 95% range: +34% to +129%"
  expect on_card(tab, "B", ".after-sample") == ""
    and on_card(tab, "B", ".left-out") == "1 day left out"
}

test "headlines that took turns don't complete a sample by their stray views" {
  tab = open_trial(views: 3000, days: 7)
  for day in [20, 22, 24, 26] {
    save_day(tab, day, "1000,40", "2,0")
    save_day(tab, day + 1, "2,0", "1000,80")
  }

  expect on_card(tab, "B", ".amounts") == "16 of 3,000 views each · 8 of 7 shared days"
  expect on_card(tab, "B", ".progress-text strong") == "Sample 0% complete"
  expect on_card(tab, "B", ".advice") == "Continue" and on_card(tab, "A", ".advice") == "Continue"

  // It needs 2,984 more views, from half of 1,002 a day, or else from a third.
  expect on_card(tab, "B", ".days-left") == "about 6 days to go"
  expect tab.texts(css(".slowdown li")) == ["B would need 9 days, instead of 6."]
}

test "each day adds its smaller views to the sample, and its full counts to the lift" {
  tab = open_trial()
  save_day(tab, 20, "1500,60", "500,30")
  save_day(tab, 21, "600,24", "1400,84")
  expect on_card(tab, "B", ".amounts") == "1,100 of 2,000 views each · 2 of 2 shared days"
  expect on_card(tab, "B", ".advice") == "Continue"
  save_day(tab, 22, "900,36", "900,54")
  expect on_card(tab, "B", ".amounts") == "2,000 of 2,000 views each · 3 of 2 shared days"
  expect verdict(tab, "B") == "Keep | +50% | 95% range: +17% to +92%"
}

test "a corrected report changes a stopped card's result, until the card is resumed to take it" {
  tab = open_trial(views: 1000, days: 1)
  save_day(tab, 24, "1000,80", "1000,80")
  tab.click("Retire B")
  corrected = "2027-02-24,A,1000,40\n2027-02-24,B,1000,40"
  tab.paste("Add counts", corrected)
  expect skip_reasons(tab) == ["B isn't running."]
  save_paste(tab)
  expect on_card(tab, "B", ".story") == "It beat A over its full sample."
  choose(tab, "B", "Resume its trial")
  save_rows(tab, corrected)
  expect verdict(tab, "B") == "Retire | 0% | 95% range: −35% to +54%"
}
