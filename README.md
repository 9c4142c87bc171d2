# Headline Trial Board

This board helps a copywriter choose a headline without crowning it after one lucky afternoon. You run
your headlines in your own ad tool or site, and paste their daily views and clicks here. The board
compares two headlines only over the days when both ran, and names no winner until they have had as many
views as you planned at the start.

It's a web page with no server, written in Stet. Stet's pages are experimental, and this one has been
tried only in Chromium. To start it, run this in the project's folder, with Node 22.15 or later, and open
http://127.0.0.1:8080.

    stet run --watch

## Run a trial

Each headline is a *card* with a letter, in one of four columns: Drafts, Testing, Kept and Retired. The
headline that you run now is the *favorite*, and a card in Testing is a *challenger* to it. Those cards
are *running*. A *shared day* is one on which both of a pair ran. A trial's *sample* is the views and
shared days that it waits for, and its *lift* is how many more clicks the challenger gets per view.

This example works on any day.

1. A first visit shows a board with made-up numbers. Press **Start my own board** to get an empty one.
2. Write `Fresh bread` in Drafts, and press Enter. Drag it to **Kept**, where it becomes the favorite, A.
3. Write `Warm bread`, which is B, and drag it to **Testing**. The board asks you to plan its trial.
4. Choose **Other**, and give 2000 for **Views for each headline** and 2 for **Shared days, at least**.
   Set **First day** to yesterday's date, and press **Start the trial**. For a real trial, choose the
   smallest lift that you'd hate to miss, and let the board work out the sample.
5. Press **Add counts**, and paste these rows. Each has a date, a headline, its views and its clicks. The
   preview calls each of them "New". Press **Save 3 rows**.

       yesterday,Fresh bread,1000,40
       yesterday,Warm bread,1000,60
       today,Warm bread,1000,60

   B shows a lift of +50%, with a 95% range of +2% to +122%, but it's told **Continue**. It has only 1,000
   of its 2,000 views and 1 of its 2 shared days. Today is left out, since A has no counts for it.
6. Add A's row in the same way. A letter will do in place of the words.

       today,A,1000,40

   The sample is now complete. B shows +50%, with a range of +14% to +98%, and is told **Keep**, while A
   is told **Retire**. B's **Evidence** has the charts and the days behind that.
7. Press **Keep B**, which makes it the favorite.

You can also paste straight onto the board, or choose **Type one day** under Add counts. Cards move from
their menus too, or by the keys from their handles.

## The rules

### Trials

- Testing has a limited number of places, which you can set. A challenger needs a free place, a favorite
  to run against and a plan. A card's plan never changes once it's set.
- The sample that the board offers gives an 80% chance of finding the chosen lift. It asks for seven
  shared days by default, so that one busy afternoon can't complete it.
- A trial may begin in the past, for a test that's already under way. So nothing stops someone from
  copying a card, and planning a sample of its one lucky day.
- A paused or retired trial resumes with its plan and counts. For a rematch, copy it as a new draft.
  Resuming an old trial against a new favorite replaces its result.

### Comparing two headlines

- A challenger is compared with the current favorite, even a new one, over their shared days and no
  others. A kept, retired or paused card is compared with the one that was the favorite when it left
  Testing, or with none if that's deleted.
- A headline ran on a day if it had at least one view. Each shared day adds only the smaller of the two
  headlines' views to the sample, and the progress, the days to go and the slowdown all go by that sum.
  The limit is that one view still makes a shared day, and the lift uses each day's full counts.
- A comparison ends on the earliest shared day, by date, on which its sample is complete. Later days are
  saved, but don't enter the lift, its range, the rates compared, the progress or any advice. Evidence
  lists them as after the sample, whether one headline ran or both, and any card but the favorite says
  how many there are.
- Adding, correcting or clearing counts for that last day or an earlier one works it all out again, and
  may move the last day, even for a card that has stopped. A corrected report reaches the favorite but
  not a stopped card, and so can change that card's result. Resume the card first.
- The lift is the Mantel-Haenszel ratio of click rates, with a 95% range. It compares within each day, so
  getting more of a good day's traffic isn't a lift. It takes each view to be independent. If one side
  has next to no clicks, each is lent one, which pulls the lift toward zero.

### Advice

- A challenger is told "Continue" until its sample is complete. Then it has *won* if the lift's whole
  range is above zero, and is told "Keep". Otherwise it's told "Retire". The range isn't widened for
  having several challengers, which adds to the chance of a lucky winner.
- The favorite is told "Retire" if a challenger has won, and the winner with the largest lift is offered
  in its place. It's told "Keep" if it has challengers, and they've all finished without winning.
- A card becomes the favorite only by being kept. One that hasn't won can take the favorite's place after
  a warning. A kept or retired card says how its trial really ended, and against which card.

### How long a trial takes

The board estimates each trial's days to go, and the *slowdown* that one more challenger would cause. Both
assume that a typical day's views are split evenly among the running headlines, and that none of them
stops. With uneven traffic, the days to go can be far too few. They also leave out the wait for a trial
that begins tomorrow. A typical day is the median of the last seven days with counts, and of an even
number of days, that's the upper middle one.

### Editing a headline

- Edited words start with no counts. Every edit counts, even of a typo in a draft, since the board can't
  tell which words really ran.
- If the old words have a plan or counts, they keep them, and the new words get a card of their own. A
  challenger's old words retire, and its new ones start over in Testing, with the same sample. A
  favorite stays the favorite, and its new words wait in Drafts to challenge it.
- The new words begin the next day if the edited card is the favorite, or has a plan or counts, since a
  tool that reports by slot has the old words' morning in that day's row. Any other card's begin on the
  day of the edit, even a fresh copy of a running card. They can go into Testing at once, but neither a
  copy nor a further edit makes their first day earlier.
- Edited words take no counts or trial before their first day. A row that's too early is skipped, and its
  reason gives the first day that the card takes.
- Words typed as a new draft aren't an edit, so that's where words that were already running belong. The
  limit is that they can be given any earlier counts, even another card's.

### Replacing a phrase

Choose **Replace a phrase** in the board's menu, and type the old phrase and the new one. Enter in the old
phrase goes on to the new one, and doesn't save. Each card that would change is listed by letter, with its
words before and after.

- The old phrase is matched exactly as typed, even inside a longer word. Every match is replaced, from
  left to right. Matches don't overlap, and the new text isn't searched again.
- The new phrase may be empty. Spaces in the result are tidied, and a card that would be left with no
  words can't be checked.
- A card starts checked, unless it's in Retired. Its checkbox stays as you set it while you retype the
  phrases, and closing the dialog forgets it all.
- Saving gives the new words to all the checked cards or to none. There's nothing to save if the old
  phrase is blank, no card would change, or none is checked.
- Each change is an edit like any other, so it restarts a running trial, and the preview says what will
  become of each such card. But the board doesn't go on to plan a trial for the favorite's new words, as
  it does after a single edit. Replacing the same phrase twice makes a second draft from a favorite that
  has counts.

### Adding counts

- The preview shows what each row will do. A row is either saved or shown as skipped, with its reason.
- A day's total replaces what the board has for that card and day, and is never added to it. A total of
  zero views clears the day.
- A row is skipped if its card isn't running, if its day is in the future or before the card's trial, or
  if it has more clicks than views. A day can't have more than a billion views.
- Counts from before 2000 are refused, whether they're pasted or typed. So a saved day from before 2000
  can't be cleared, and stays in its card's counts and overall rate.
- Unsaved counts are still there when the dialog is opened again, until a reload.

### Which card a row is for

A row's headline is a card's exact words, a *name* that your tool has for it, such as "Ad 1", or its
letter, and they're tried in that order. While any card has the exact words, even one that has stopped, the
row can't go to a card with other words. If it's in quotes, and cards have its words both with and without
them, it's skipped. Other capitals are tried last, and never reach a card whose words were edited.

- Under **Your tool's names**, say which running card a name means, and from which day. A name is matched
  exactly, and a card's words can't be made one.
- That day starts as the earliest of the name's rows, so a name can bring a new favorite another card's
  days.
- A name means its card on every later day too, even those that an edit had passed on. If you give it to
  another card, earlier days keep their meaning.
- Editing a challenger passes its names to its new card, from that card's first day. No other new card or
  copy gets any. A favorite that's edited in place keeps its names, for the days that its new words take.
- Evidence lists a card's names with their days, and can remove one. Removing a name, or deleting its
  card, leaves those days with no card.
- A name that's also a letter means the letter before its first day, and no card once it's removed. To
  get the letter back, say that "A" means A.
- No change to names moves saved counts, and a named row meets the same checks as any other.

### Headers and columns

Paste an ad tool's report as it comes, and explain it once. Plain four-cell rows need none of this.

- Under **Columns**, point to the header line, and choose four different columns for the date, headline,
  views and clicks, even if the board had recognized others. Of two columns such as Views and Impressions,
  it takes the first.
- The board remembers your choice until you change it, and knows the header again by its exact cells, with
  any separator. One header is explained at each save.
- A line with both a date, in either order, and a number isn't offered as a header. A title or a line of
  totals is shown as skipped.
- Rows under an unknown header are read by the header above it, and those above any header are read as
  plain rows.
- Columns asks for a header if none is known, a line could be one, and every row is skipped. The list of
  names stays closed meanwhile, unless you open it.
- Column choices and names are saved with the rows, or with no new rows, but only if the paste still has
  their header or name. Until then they stay with the unsaved paste, unless you press Cancel or paste
  onto the board.

### Cells

Where the text can't settle what was meant, the board follows these rules, and makes no cleverer guess.

- A line is a comment if it has just one cell, which is `#` or begins with `#` and a space. Any other line
  that begins with `#` is a row, since a headline can.
- A number may have one kind of mark between its thousands, so 1.204 is read as 1,204.
- A properly quoted cell has a quote at each end, with nothing but spaces outside them, and its own quotes
  are doubled. It's read whole, with any separator or line break in it, and the preview lists its row
  under its first line. Any other quote is just a character, and can spoil only its own line.
- The limit is that a stray quote which opens one cell, and another which ends a later one, look like a
  properly quoted cell. The rows from one to the other are then read as one, which has the first one's
  cells before the quote, and the last one's after it.
- A row with too many cells is taken to have the rest in its headline, so an unquoted 1,400 leaves it with
  no card, and it's skipped. But an unquoted 12,004 is read as 12 and 4 if its row leaves out a last
  column.

### Dates

- A date may be "today" or "yesterday". It may have a weekday, which isn't checked, or a time. It's taken
  as written, whatever its time zone.
- A date such as 11/12/2026, with slashes, dashes or spaces, is read in the order of the browser's own
  language. A language that writes the year first has the order that it uses with a month's name, so
  01-02-2027 is February 1 in Swedish, and January 2 in Japanese.
- If one such date is real only in the other order, all of that paste's rows with such dates are skipped,
  and the reason names it. One that's real in neither order skips only its own row. The limit is that a
  paste in the other order is misread if none of its days is past the 12th.
- The order is never in doubt for a date with dots, which has the day first, or for one with a month's
  name or the year first. Only a four-digit year is read as coming first.
- A two-digit year is read only where the same mark joins all three parts, as in 2/23/27, 24-Feb-27 or
  22 Feb 27. So a week such as "Feb 14-20" is skipped, and so is "Feb 21, 27". The limit is that a week
  written as Feb-14-20, or by its first day alone, is still read as one day.

### Parts of a day

Rows for one card and day are *parts* if they differ in their time, or in a column that you mark as
splitting a day, such as Device. They're added up, and the preview shows the total and its number of parts.

- Other rows for one card and day count once if their counts and unused cells agree, and otherwise
  they're skipped. Two names for one card don't make two parts.
- A time is the same however it's spelled, so 21:00 and 9 pm are one part. The same time in another zone
  is another part, since an hour repeats as clocks go back.
- A row with no time is the same part as 00:00 in UTC or with no zone. Beside any other time, even 00:00
  in another zone, it may be the day's total, so all of that day's rows are skipped. A row that says 00:00
  is an hour like any other, so a total that says 00:00 is added to the later hours.
- Reports that split a day by different columns may overlap. So a day is skipped if one paste has both
  for it, or has a plain row for a split day.
- If a row that's known to be for a card and day is skipped, so are all of that day's parts. It's known if
  its date can be read and its headline is a running card's, even with a bad time or bad counts, such as
  clicks with no views. A part with zero views and zero clicks just adds nothing.
- A row with too many cells is known too, if it has a time or a column that splits its day. It's for the
  longest words, name or letter that its headline's cells begin with, such as "Warm bread, at last". The
  date's column has to come before the headline's, and the stray separator after the headline.
- Any other skipped row has no day, and that includes one that's skipped for its date's order. The rest of
  its day is saved without it.
- The board can't tell a subtotal from a part, or know of a part that wasn't pasted. A row for "All
  devices" is added to the rest, and a day's Mobile row, pasted alone, replaces the whole day.

### Saving, Undo and backups

- The board is saved in this browser, and its menu downloads or opens a backup, which has the column
  choices and names too.
- Undo, or Ctrl+Z, takes back one change. A paste with its choices is one change, and so is replacing a
  phrase. Another tab's change ends Undo, even of a replaced board.
- If another tab changes the board meanwhile, your yes to a warning is ignored. Nor is a phrase replaced
  if this tab hadn't heard of the change.
- A backup or a saved board is refused if it has more challengers than places, a challenger with no plan
  or no favorite, a card that's compared with itself, counts from before a card's trial or edit, a name
  for a card that was never made, or chosen columns that repeat or aren't in their header. That can't
  tell whether someone has changed a plan or a number by hand.
- If the saved board can't be read, the page says so and shows the example. At the next change, the old
  text is set aside in the browser, and isn't offered back.
- Older boards and backups open with all their cards, plans and counts, even from before 2000, and are
  compared by today's rules, so a verdict may change. An edit in one may have no date, and then its words
  can take earlier counts. One that's dated the day of the edit still takes counts for that day.

## What's proved, and what's only tested

A proof covers every input, and a test covers only those that it tries. **Reading a paste is only tested:**
finding its separator, quoted cells, header and columns, and reading its dates, times and numbers. That
includes taking a row's views and clicks from their own columns. So a misread row can give a wrong verdict
while every proof holds, as it can at the limits above.

The following is proved, by the rules above.

- Testing never holds more cards than places, and a plan never changes. A fresh draft is accepted whenever
  there's a free place and a favorite, unless its plan begins too early for its edited words.
- A card is compared with the right headline, over just the shared days of its sample, each once. Its
  totals and Evidence's compared days are just those, and no later counts change the comparison.
- Given the lift's range, each card gets the right advice, and the best winner is offered. A stopped trial's
  outcome reads "It beat…" exactly if the card won against one that's still on the board, and names it.
  Only keeping makes a favorite, and any card but a winner has a warning before it takes that place.
- Edited words start with no counts, take none before their first day, and lose no day from then on. A
  challenger starts over, new words are never put over counts, and only saving counts changes them.
- A phrase's preview lists just the cards that would change, with the right words and checkboxes. All the
  checked cards get those words, or none does if one has been deleted. The rest stay as they were, and the
  same card is the favorite.
- No pasted row goes missing. Each line gives one row, unless it's blank, a header or a comment, and only a
  quote can join lines. Each row is either marked as skipped, or its day's total is on the board after
  saving. No other day changes, and a total that the board already has is never shown as a change.
- A row only goes to a running card whose words, name or letter it gives, and never for a day before that
  card's trial or edit, or before 2000. Exact words come first, and edited words take no other capitals.
  Once a date fits only the other order, no row is saved for a day that the order would change.
- A saved day is the sum of the rows that were read as its parts, each once, in any order. A row with no
  time is never added to a later hour. A day isn't saved if two rows disagree about a part, or if a row
  that's known to be for it is skipped.
- A row under a name reaches only the card that the name meant on its date. Giving a name, removing it and
  editing a challenger change just the meanings that they should, and nothing else changes a name. A
  card's words are refused as a name.

Everything else is only tested.

- The lift and its range are tested against the textbook's formula and simulated traffic. The sample-size
  formula and the size of a slowdown are tested on examples.
- It's only tested that a good row isn't skipped, how a skipped row is known to be for a day, and that
  pasting a whole report again changes nothing. Nothing proves that a paste's parts make up the whole day.
- It's only tested that the page dates an edit as today, copies a card with its first day, and doesn't give
  edited words what was typed for the old ones. So is that the phrase dialog tidies spaces, saves the list
  that it shows, and treats each card as a single edit would.
- Finding the browser's order for dates is only tested, and so are the day that a new name starts from, and
  the days that Evidence lists for a name.
- What the page draws is only tested, including its warnings and the example above. So are saving in the
  browser, what counts as one change, and changes from another tab.

The proofs don't rule out an error that stops a change. They don't cover Undo or opening a backup, which
swap in a whole board, so a backup or a saved board is checked each time that it's read.

## The code

    stet test           # runs the tests, some of them in Chromium
    stet prove          # proves the claims
    stet release        # writes the site to site/dist

It's all in site/src, with each file's tests and styles beside it. The tests share their helpers through
fixtures.tests, reviewing.tests and browsing.tests.

| Part | Files |
|-|-|
| The board's rules and their claims | counts, lift, plan, comparison, card, names, board, standing, pace, phrase, workspace |
| Cutting a paste into rows | quoting, layout, sheet, cells, date_order, batch |
| Reviewing and saving rows | matching, reading, parts, day_totals, problem, entry, intake, saving |
| Explaining a report | headings, column_choice, name_choice, paste_choices |
| Other plain functions | ledger, scale, wording, effect_wording, example |
| State | store, overlay, question, moves |
| Views | app, and the rest |

A paste goes through them in this order. `read_rows` in sheet cuts it into rows, and a `Batch` judges their
dates together. `review` in intake has matching find each row's card, reading check the row, and day_totals
add up its day. That gives the preview's lines, which saving puts on the board.

The page uses Stet's look, sortable, data_table, undo, uploads, icons, dialog, menus, tabs, toasts, tooltips
and shortcuts. It leaves out data_table's grid for typing a day, since that's a short form that has to
work on a phone, and combobox for picking a column or a card, since those are short, fixed lists that
suit a phone's own picker. A phrase's preview has its own checkboxes, since data_table's can't be disabled
for one row. It leaves out diff_view, which is for documents and files, so that each new headline reads
just as it will be saved. The charts and the timeline are drawn by hand, since this Stet has no part for them.
