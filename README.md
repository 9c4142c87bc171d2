# Headline Trial Board

A copywriter's board that moves headlines from draft through testing to kept or retired. It compares
them only over the days when they ran side by side, and names no winner until the planned sample is in.

It's a web page with no server, written in Stet. Stet's pages are experimental, and this one has
been tried only in Chromium.

    stet run --watch    # serves it at http://127.0.0.1:8080 (needs Node 22.15 or later)
    stet test           # runs the tests, many of them in Chromium
    stet prove          # proves the claims
    stet release        # writes the site to site/dist

## The owner's decisions

1. **A comparison ends with its sample,** on the earliest shared day, by date, on which that's complete.
   Later days are saved, but don't enter the lift, its range, the rates compared, the progress or any
   advice. Evidence lists them as after the sample, whether one headline ran or both, and any card but
   the favorite says how many there are. Adding, correcting or clearing counts for the last day or an
   earlier one works it all out again, and may move the last day. That goes for a stopped card too,
   and against a new favorite.
2. **Each shared day adds only the smaller of its two headlines' views to the sample.** The progress,
   the days to go and the slowdown all go by that sum. The limit is that one view still makes a day
   count as run, so it's one of the planned shared days, and the lift still uses each day's full counts.
3. **Words that are edited from ones that have run begin the next day,** since a tool that reports by
   slot has the old words' morning in that day's row. That's when the edited card is the favorite, or
   has a plan or counts. The new words can still go into Testing at once, and neither a copy nor a
   further edit makes their day earlier. Any other card's edited words take the day of the edit.
   That includes a fresh copy of a running card, which has no plan or counts of its own.
4. **A trial may begin in the past,** for a test that's already under way. So nothing stops someone
   from copying a card, and planning a sample of its one lucky day.
5. **Words that were edited before edits had dates have none,** and can take earlier counts.
6. **A saved board that can't be read isn't offered back.** The page says so and shows the example. At
   the next change, the old text is set aside in the browser, out of the page's reach.
7. **Every edit counts,** even of a typo in a draft, since the board can't tell which words really ran.
   A row that's too early for an edit is skipped. Its reason gives the first day that the card takes,
   and says that words which were really running belong on a new draft.
8. **A name that's also a letter** means the letter before its first day, and no card once it's removed.
   To get the letter back, say that "A" means A.
9. **A part with clicks but no views is skipped,** with the rest of its day.
10. **Replacing a phrase restarts a running trial,** since every edit counts. A checked challenger retires
    and starts over on a new card, and a favorite that has a plan or counts keeps its old words, while
    the new ones wait in Drafts. The preview says so beside each such card.

Older boards and backups open with all their cards, plans and counts. The first two rules apply to
them too, so a verdict that they showed may change.

## Using it

A first visit shows an example with made-up numbers. Play with that, or press **Start my own board**.

1. Write the headline that you run now, and drag it to **Kept**. It's the *favorite*.
2. Drag a draft to **Testing**, and choose its sample. The page shows how much it would slow the rest.
3. Paste counts onto the board, or type them under **Add counts**. A row is a date, a headline's
   words, letter or name, views and clicks. You see what each row will do before it's saved.
4. The favorite and each challenger say **Keep**, **Retire** or **Continue**. **Evidence** has the
   charts and the days behind that. A challenger that you keep becomes the favorite.

Cards also move from their menus, or by the keys from their handles. Ctrl+Z undoes a change. The board
is saved in this browser, and the board's menu downloads or opens a backup.

## Replacing a phrase

Choose **Replace a phrase** in the board's menu, and type the old phrase and the new one. Each card that
would change is listed by letter, with its words before and after. It starts checked, unless it's in
Retired. Saving gives the new words to all the checked cards or to none, as one step for Undo.
- The old phrase is matched exactly as typed, even inside a longer word. Every match is replaced, from
  left to right. Matches don't overlap, and the new text isn't searched again.
- The new phrase may be empty. Spaces in the result are tidied, and a card that would be left with no
  words can't be checked.
- There's nothing to save if the old phrase is blank, no card would change, or none is checked.
- **Each change is an edit like any other.** A card with a plan or counts keeps them with its old words,
  and the new words get a card of their own, with no clicks.

## Reading a paste

Where the text can't settle what was meant, the board follows these rules, and makes no cleverer guess.

**Day and month.** A date such as 11/12/2026, with slashes, dashes or spaces, is read in the order of the
browser's own language. If one such date is real only in the other order, all of that paste's rows with
such dates are skipped, and the reason names it. One that's real in neither order skips only its own row.
Dates with dots, which have the day first, or with a month's name or the year first, aren't touched.
- The limit is that a paste in the other order is misread if none of its days is past the 12th. And a
  row that's skipped for its order has no day, so other rows for that day are saved without it.

**Quoted cells.** A properly quoted cell is read whole, with any separator, even if it has line breaks.
Its row is one row, which the preview lists under its first line. Such a cell has a quote at each end,
with nothing but spaces outside them, and its own quotes are doubled. Any other quote is just a
character, so one that isn't properly closed can spoil only its own line.
- The limit is that a stray quote which opens one cell, and another which ends a later one, look like a
  properly quoted cell. The rows from one to the other are then read as one, which has the first one's
  cells before the quote, and the last one's after it.

**A day's total and its hours.** If a card's day has a row with no time and a row with a time other than
midnight, all of that day's rows are skipped. A row that says 00:00 is an hour like any other.
- The limit is that a total which says 00:00 is added to the later hours.

**Years.** A two-digit year is read only where the same mark joins all three parts, as in 2/23/27,
24-Feb-27 or 22 Feb 27. So a week such as "Feb 14-20" is skipped, and so is "Feb 21, 27". Pasted or typed
counts from before 2000 are refused, though a board that already has some still opens. Such a day
can't be cleared, since a row of zero views for it is refused too.
- The limit is that a week written as Feb-14-20, or by its first day alone, is still read as one day.

**A stray separator.** A row with too many cells is taken to have the rest in its headline, so an unquoted
1,400 leaves it with no card, and it's skipped. If it has a time or a column that splits its day, it's
still known to be for the longest words, name or letter that those cells begin with, such as "Warm bread,
at last". All of that card's rows for the day are skipped with it.
- The limit is that the date's column has to come before the headline's, and the stray separator after
  the headline. Otherwise the row can't be placed, and the day's other parts are saved without it.

## An ad tool's report

Paste it as it comes, and explain it once in **Add counts**. Plain four-cell rows need none of this.

**Columns.** Point to the header line, and choose four different columns for the date, headline, views
and clicks, even if the board had recognized others. It remembers that for the header until you change
it. A title or a line of totals is shown as skipped. A date may have a weekday or a time, and is taken
as written, whatever its time zone.

**Parts of a day.** Mark any other columns as splitting a day. Rows for one card and day that differ in
those cells, or in their time, are parts. They're added up, and the preview shows the total and its
number of parts.
- Other rows for one card and day count once if their counts and unused cells agree. Otherwise they're
  skipped.
- If a row that's known to be for a card and day is skipped, so are all of that day's parts.
- The total replaces what the board has for that day, and is never added to it. A part with zero views
  adds nothing, and only a total of zero clears the day.
- **The board can't tell a subtotal from a part, or know of a part that wasn't pasted.** A row for
  "All devices" is added to the rest, and a day's Mobile row, pasted alone, replaces the whole day.

**Your tool's names.** Say which running card a name means, and from which day, which starts as the
earliest of its rows. If you later give it to another card, it means that one from the new day on, and
earlier days keep their meaning. The list stays closed while Columns asks for a header, unless you open
it. Columns asks if no header is known, a line could be one, and every row is skipped.
- A name is matched exactly. A card's exact words come first, then a name, then a letter. A card's
  words can't be made a name.
- Editing a challenger passes its names to its new card, from that card's first day. No other new card
  or copy gets any.
- Evidence lists a card's names with their days, and can remove one. Removing a name, or deleting its
  card, leaves those days with no card.
- No change to names moves saved counts, and a named row meets the same checks as any other.

Column choices and names are saved with the rows, as one step for Undo, and Cancel saves none of them.
They're in backups.

## Its rules

**Reading a paste is only tested:** finding where its quoted cells end, finding its header and columns,
and reading its dates, times and numbers. That includes the rule that a row's views and clicks come from
their own columns, whatever its properly quoted cells hold. So a misread row can give a wrong verdict
while every proof below holds, as it can at the limits that "Reading a paste" gives. What the page draws,
and saving in the browser, are only tested too.

**Days when only one of two headlines ran never enter their comparison.**
- It's proved that a comparison has each day on which both headlines have counts, once, until its sample
  is complete, and no other day. Its totals, and the days marked as compared in Evidence, are just those.
- It's proved that a challenger is compared with the current favorite. A kept, retired or paused card is
  compared with the one that was the favorite when it left Testing, or with none if that's deleted.
- The lift and its range are worked out from those days alone. Their arithmetic is only tested,
  against the textbook's formula and simulated traffic.

**No winner is recommended before the sample size set at the start is reached.** Each shared day adds the
smaller of the two headlines' views to the sample. A card has *won* once that has the planned views and
days, and the lift's whole range is above zero. These are proved, though the range itself isn't:
- A challenger is told "Continue" until its sample is in. Then it's told "Keep" if it has won, and
  "Retire" if it hasn't.
- The favorite is told "Retire" exactly if a challenger has won, and the winner with the largest lift is
  offered in its place. It's told "Keep" exactly if it has challengers, and they've all finished without
  winning.
- The outcome of a trial that has stopped reads "It beat…" exactly if the card won against one that's
  still on the board, and it names that one.
- Once a sample is complete, no counts for a later day, added, corrected or cleared, change its
  comparison, and so its lift, range or verdict.
- There's a warning for any card but a winner that would take the favorite's place. That the page
  shows it, and ignores your yes if another tab has changed the board meanwhile, is only tested.
- A card's plan never changes once it's set, and a card only becomes the favorite by being kept.

**Editing a headline's words starts a new trial with no inherited clicks.**
- It's proved that edited words start with no counts. Their first day is the day of the edit, or the next
  day if the card was the favorite, or had a plan or counts. They get no counts or trial before that day,
  and lose no day from then on. A copy keeps that first day, and a further edit never makes it earlier.
- It's proved that a challenger's old words retire, and that its new ones are in Testing with a plan
  that begins on their first day, and asks for the same views and days.
- It's proved that no card has counts from before its trial's first day, that new words are never put
  over existing counts, and that a card's counts only change when counts are saved for it.
- It's proved that a pasted row only goes to edited words if it gives them exactly, capitals and all,
  or gives their letter, or a name that means them on that day. The cell may be in CSV's quotes.
- It's only tested that the page dates an edit as today, copies a card with its first day, gives that day
  in its messages, and doesn't give edited words the counts that were typed for the old ones.
- **Words typed as a new draft aren't an edit,** so they can be given earlier counts, even another card's
  under a tool's name. So can words that were edited before edits had dates. An edit that an earlier
  version dated still takes counts for its own day.

**Replacing a phrase saves just the words that the preview showed, for all the checked cards or none.**
- It's proved that the preview lists just the cards that would change, with their words before and
  after. Each is checked as you set it, or else unless it's retired. One that would have no words is
  never checked. Tidying spaces is only tested.
- It's proved that each checked card's new words go on it, or on a new card that's made from it, with no
  counts. No card gets any other new words, and nothing changes if a checked card has been deleted.
- It's proved that a card that's unchecked, or hasn't the phrase, is left as it was, and that the same
  card is still the favorite.
- It's only tested that the dialog shows and saves that same list, saves nothing if another tab has
  changed the board unseen, dates each card and passes on its trial and names as a single edit would, and
  is one step for Undo.

**Each pasted row is either saved or shown as skipped.**
- It's proved that cutting a paste into records loses no text, and that a record is one line unless it
  has a quote. Each record gives one row, unless it's blank, a header or a comment. Each row is either
  marked as skipped, or its day's total is on the board after saving. No other day changes. That a good
  row isn't skipped is only tested.
- It's proved that a row only goes to a running card whose words, name or letter it gives, and never for
  a day before that card's trial or edit, or before 2000.
- It's proved that if a row's date can be read only with its day and month swapped, no row is saved for a
  day that the other order would change. Finding the browser's order is only tested.
- It's proved that while any card has a row's exact words, even one that has stopped, the row can't go to
  a card with other words. If cards have its words both with and without quotes, it's skipped.

**A saved day is the sum of all its parts in the paste, each once, whatever their order.**
- It's proved that a day's views and clicks are the sums of the rows that were read as its parts, in
  place of what the board had. A repeated row counts once, and their order doesn't matter.
- It's proved that a row that's read as having no time is never added to a later hour of its day.
- **It isn't proved that those parts make up the day.** Other rows that overlap, such as a subtotal and
  its devices, can be added together. If the board can't tell which card and day a skipped row was for,
  the rest of that day is saved without it.
- It's proved that a day isn't saved if two of its rows disagree about one part, or if the board can tell
  that a skipped row was for it. How it tells is only tested.
- It's proved that a total that the board already has is never shown as a change. That pasting a whole
  report again, in any order, changes nothing is only tested.

**A row under a tool's name reaches only the card that the name meant on that row's date.**
- That's proved from the name's first day on, unless the row has a card's exact words. If the name has
  been removed, or its card deleted, the row reaches no card.
- It's proved that giving a name changes only that name's meaning, from the new day on. Removing it from
  a card leaves just that card's days with no card. A card's words are refused as a name.
- It's proved that editing a challenger passes its names to its new card, from that card's first day, for
  just the days on which they meant the old one. Nothing else changes a name, and no change to names moves
  any counts.
- It's only tested which days Evidence lists for a name, which day a new name starts from, and that
  names are saved with the rows as one step.

**Testing has limited places.** It's proved that it never holds more cards than places, and that a
fresh draft is accepted whenever there's a free place and a favorite to run against, unless its plan
begins too early for its edited words.

The proofs don't rule out an error that stops a change. They don't cover Undo or opening a backup, which
swap in a whole board. A backup or a saved board is **checked as it's read**, and refused if it has more
challengers than places, a challenger with no plan or no favorite, a card that's compared with itself,
counts from before a card's trial or edit, a name for a card that was never made, or chosen columns that
repeat or aren't in their header. That can't tell whether someone has changed a plan or a number by hand.
Everything else is only tested, including the sample-size formula and the size of a slowdown.

## What else was decided

The brief and the tickets leave these open.

- **A day** counts as run if the headline had at least one view. Counts for a day replace earlier
  ones. Rows are skipped if they're for the future, for a card that isn't running, or add up to more
  than a billion views.
- **A header** is known again by its exact cells, with any separator. A line with both a date, in either
  order, and a number isn't offered as one. One header is explained at each save, and lines above a
  header are read as plain rows.
- **A time** is the same however it's spelled, so 21:00 and 9 pm are one part. A date alone and 00:00
  are one part too. The same time in another zone is another part, since an hour repeats as clocks go
  back. So 00:00 in any zone but UTC is skipped beside a row with no time, as a later hour is. A weekday
  isn't checked against its date.
- **A row is known to be for a card and day** if its date can be read and its headline is a running
  card's, even with a bad time or bad counts. So is a part with a stray separator, within the limit
  above.
- **Reports that split a day by different columns** may overlap, so if one paste has both for a day, or
  has a plain row for a split day, that day is skipped. Two names for one card don't make two parts.
- **Giving a name** takes every later day too, even those that an edit had passed on. A favorite with no
  counts is edited in place, so it keeps its names, for the days that its new words take.
- **A language that writes the year first** has the order that it uses with a month's name. So 01-02-2027
  is February 1 in Swedish, and January 2 in Japanese. Only a four-digit year is read as coming first.
- **A number** may have one kind of mark between its thousands, so 1.204 is read as 1,204.
- **A comment** in pasted text is a line with just one cell, which is `#` or begins with `#` and a
  space. Any other line that begins with `#` is a row, since a headline can.
- **The lift** is the Mantel-Haenszel ratio of click rates, with a 95% range. It compares within each
  day, so getting more of a good day's traffic isn't a lift. It takes each view to be independent.
- **The sample** gives an 80% chance of finding the chosen lift, or you can set it yourself. It also
  has a least number of shared days, seven by default, so that one busy afternoon can't complete it.
- **A finished challenger** is worth keeping if its whole range is above zero, and otherwise should
  retire. The range isn't widened for having several challengers, which adds to the chance of a
  lucky winner.
- **It's only advice.** You can keep a card against it after a warning. The card then says how its
  trial really ended.
- **A new favorite** is compared with the remaining challengers over the days that it shared with them.
- **A paused or retired trial** resumes with its plan and counts. For a rematch, copy it as a new draft.
- **Edited words** get a new card if the old ones have a plan or counts. A challenger's old words
  retire. A favorite stays the favorite, and its new words have to challenge it.
- **Replacing a phrase** doesn't go on to plan a trial for the favorite's new words, as a single edit
  does. A checkbox stays as you set it while you retype the phrases, and closing the dialog forgets it
  all. Enter in the old phrase goes on to the new one, and doesn't save.
- **The slowdown** assumes that a typical day's views, the median of the last seven days with counts,
  are split evenly among the running headlines, and that none of them stops. The days to go assume
  that too, and don't include the wait for a trial that begins tomorrow.
- **Unsaved counts,** pasted or typed, are still there when the dialog is opened again, until a reload.
  So are unsaved column choices and names, unless you pressed Cancel or pasted onto the board. They're
  only saved if the paste still has their header or name, and can be saved with no new rows.

## Other limits

- A corrected report reaches the favorite but not a stopped card, and can change that card's result.
  Resume the card first.
- With uneven traffic, the days to go can be far too few. Of an even number of days, the median is the
  upper middle one.
- If one side has next to no clicks, each is lent one, which pulls the lift toward zero.
- A name starts from its earliest row, so it can bring a new favorite another card's days.
- Rows under an unknown header are read by the header above it. Of two columns such as Views and
  Impressions, the first is taken.
- An unquoted 12,004 is read as 12 and 4 if its row leaves out a last column.
- Another tab's change ends Undo, even of a replaced board.
- Resuming an old trial against a new favorite replaces its result.
- Replacing the same phrase twice makes a second draft from a favorite that has counts.

## The code

It's all in site/src, with each file's tests and styles beside it.

| Part | Files |
|-|-|
| The rules and their claims | counts, lift, plan, comparison, card, names, board, standing, pace, phrase, workspace |
| Reading counts | quoting, sheet, layout, cells, date_order, batch, matching, reading, problem, parts, day_totals, entry, intake, saving |
| Explaining a report | headings, column_choice, name_choice, paste_choices |
| Other plain functions | ledger, scale, wording, effect_wording, example |
| State | store, overlay, question, moves |
| Views | app, and the rest |

It uses Stet's look, sortable, data_table, undo, uploads, icons, dialog, menus, tabs, toasts, tooltips
and shortcuts. It leaves out data_table's grid for typing a day, since that's a short form that has to
work on a phone, and combobox for picking a column or a card, since those are short, fixed lists that
suit a phone's own picker. A phrase's preview has its own checkboxes, since data_table's can't be disabled
for one row. It leaves out diff_view, which is for documents and files, so that each new headline reads
just as it will be saved. The charts and the timeline are drawn by hand, since this Stet has no part for them.
