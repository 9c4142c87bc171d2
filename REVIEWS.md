# Reviews

The five bugs below have since been fixed, and site/src/paste.tests has their cases.

## 2027-01-09, at 9f5ecf7

I read the code and its claims, and tried the page in Chromium and the simulated browser: odd dates,
times and quotes, two reports in one paste, a report of 19,440 rows (about 4 s, from pasting to
saving), lopsided traffic, replacing a phrase twice, in odd text and on a phone, Ctrl+Z in a dialog,
another tab's change, full storage, and damaged backups. I also ran the page tests for verdicts, edits,
phrases, reports and places in Chromium. No proved rule failed. All four bugs are in reading a paste.

Each case starts on Mar 1, 2027, with A as the favorite, and B challenging it since Feb 20.

### Bugs

**1. A line break in a quoted cell can save counts from the wrong columns, and name a false winner.**
B's plan is 500 views and 1 day. Paste this valid CSV, whose header the board recognizes, and save.

    Day,Headline,Campaign,Reach,Impressions,Clicks (all),Link clicks,Body,Link
    2027-02-24,A,"Spring, UK",800,1000,90,40,Baked at six.,/a
    2027-02-24,B,"Spring, UK",800,1000,90,40,"Baked at six.
    Order now.",/b

- Right: B has 1,000 views and 40 clicks, just as A has, or else its row is skipped. With a space in
  place of the line break, the lift is 0% and the advice is Retire.
- Seen: B's row is "New", with 800 views and 90 clicks, which are its Reach and Clicks (all). Only the
  last line is skipped. B shows +181%, Keep, and "It beat A over its full sample."

**2. A day's plain row is added to its hourly rows, so the day counts twice.** B's plan is 2,000 views
and 1 day. Paste this, and save.

    2027-02-24,A,1000,40
    2027-02-24 09:00,A,600,24
    2027-02-24 15:00,A,400,16
    2027-02-24,B,1000,56
    2027-02-24 09:00,B,600,34
    2027-02-24 15:00,B,400,22

- Right: the day is skipped. README.md says so of a paste that "has a plain row for a split day", and
  it is skipped if the split is by device. With its true 1,000 views, B is told Continue.
- Seen: each card gets 2,000 views as a "total of 3 parts", nothing is skipped, and B is told Keep on
  half of its sample. A daily and an hourly report, each under its own header, are added up too.
  README.md's "A date alone is at midnight" is at odds with that rule, where a day is split by time.

**3. A stray separator leaves a day's total short, if the headline has a comma.** B reads "Warm bread,
at last", and has 1,700 views and 68 clicks for Feb 24. Paste this.

    2027-02-24 09:00,Warm bread, at last,1,400,56
    2027-02-24 15:00,Warm bread, at last,300,12

- Right: both rows are skipped, as they are for "Fresh bread". README.md says that a part with an
  unquoted 1,400 is known to be for its card and day, and so takes that day's other parts with it.
- Seen: only the first is skipped. The second "Replaces 1,700 views and 68 clicks" with 300 and 12. A
  day that's split by device comes out short in the same way.

**4. A week is saved as one day, in the year that its last day looks like.** Paste this, and save.

    Feb 14-20,A,7000,280
    Feb 21-27,A,7000,280
    Feb 21-27,B,7000,350

- Right: all three are skipped, since none is for one day.
- Seen: all are "New", for Feb 14, 2020 and Feb 21, 2027. B's whole week counts as one shared day.

### For the owner to decide

I saw each of these, and each looks deliberate. The preview shows what the first six will save.

1. **A subtotal doubles a day.** Mobile 600, Desktop 400 and "All devices" 1,000 are saved as 2,000.
   Pasting the Mobile row alone then replaces the day with 600. README.md warns of both.
2. **A skipped part that the board can't place leaves its day short.** If one hour's row has an empty
   date or headline, or the time "9 p.m.", the other hours are saved as the whole day.
3. **New words can inherit clicks through a name.** "Ad 1" meant A. Type a new draft, make it the
   favorite, paste a report that includes A's days, and say that "Ad 1" means the new card. The name
   starts from the earliest row, so the new card gets A's days too, as "New".
4. **Two ads that are named for one card aren't added up.** If each has 500 views and 20 clicks, the day
   gets 500, and the second row is "Already there".
5. **A date with slashes follows the browser's language, whatever the rest of the paste shows.** In a US
   browser, 28/02/2027 is skipped, and 01/03/2027 in the same paste is taken as Jan 3.
6. **A report under an unknown header is read by the header above it.** After a
   `Date,Headline,Views,Clicks` report, the rows under `Day,Ad,Clicks (all),Conversions` are taken as
   views and clicks. Only their header is skipped.
7. **With few clicks and lopsided traffic, the lift isn't the ratio that README.md names.** A has 30
   clicks in 100,000 views, and B has 3 in 1,000. That's +900%, but the card shows +335%, beside "0.30%
   clicked, against 0.03%". README.md doesn't say that such a lift is pulled toward zero.
8. **Replacing the same phrase twice makes a second, identical draft of the favorite's new words,** if
   the favorite has counts. It keeps its old words, so it's listed and checked again.

## 2027-01-09, a second review, at fc4507b

I looked where the review above didn't, all in Chromium: browsers in other languages, the plan's
fields, dates typed key by key, years such as 0000, control characters through a reload, double clicks on
Keep and Retire, a tab that was frozen or gone back to, replacing a board and getting it back, resuming
old trials, and correcting days after a card has stopped. A backup with 300 cards and 1,000 days opened in
about 2 s, and a paste of 18,000 rows onto it was previewed in about 2 s. No proved rule failed. I found
one bug. The code hasn't changed since the review above, so its four are still open.

### Bug

**1. A French, Spanish or Brazilian browser reads dates month first, which can overwrite another day and
name a false winner.** Set the browser's language to fr-FR, es-ES or pt-BR. A is the favorite, and B has
challenged it since Nov 1, 2026, with a plan of 1,000 views and 1 day. Each has 1,000 views and 40 clicks
for Nov 12, so B is told Retire, at 0%. Paste these rows for December 11 and 13, and save.

    11/12/2026,A,1000,40
    11/12/2026,B,1000,80
    13/12/2026,A,1000,40

- Right: all three are "New", for Dec 11 and 13. Those days are after the sample, so B is still told
  Retire. That's what happens in en-GB, and each of these browsers itself writes Dec 11 as 11/12/2026.
  cells.tests gives the rule, that such a date "is read as the reader's language has it".
- Seen: the first two are taken for Nov 12, and B's "Replaces 1,000 views and 40 clicks". The third is
  skipped, with "That isn't a date." B shows +100%, Keep, and "It beat A over its full sample."
- it-IT, de-DE and nl-NL do the same, and the page has no setting for the order. So the fifth item above,
  that a date with slashes follows the browser's language, only held for the kinds of English that I tried.

### For the owner to decide

I saw each of these on Mar 1, 2027, with A as the favorite, and B challenging it since Feb 20. Each could
be deliberate. "1,000/40" is 1,000 views and 40 clicks.

1. **A corrected report can turn a stopped card's tie into a win,** since only its rival takes the
   correction. B's plan is 1,000 views and 1 day, and both have 1,000/80 for Feb 24. Retire B, and paste
   the tool's corrected report, in which both have 1,000/40. A's row is saved, and B's is skipped as not
   running. B then says "It beat A over its full sample." The preview doesn't say that its result changes.
2. **A replaced board can be gone before you leave the page.** The question says that it "will be gone
   once you leave this page". But after Start an empty board, one new draft in a second tab ends Undo in
   the first, and neither tab can get the board back. README.md doesn't mention that limit on Undo.
3. **Resuming an old trial writes over its result.** In the example, C "lost to A over its full sample".
   Keep D, resume C, and retire it again with no new counts. It now says "Its trial against D was stopped
   before the sample was complete." Nothing warns of that, though Undo takes it back.
4. **The days to go can be far too few if the traffic is uneven.** B's plan is 10,000 views. For seven
   days A gets 9,500 views and B gets 500. The card says "about 2 days to go", where that pace needs 13.
   README.md says that an even split is assumed, but the board has the real one.
5. **With two days of counts, a spike sets the pace.** After days of 1,000 and 50,000 views, the slowdown
   goes by "50,000 views a day". README.md says the median, which is usually taken to be 25,500.
6. **An unquoted 12,004 is saved as 12 views and 4 clicks if the row leaves out a last column,** as
   `2027-02-24,A,12,004,310` does under `Date,Headline,Views,Clicks,Notes`. The preview shows 12 and 4.
7. **Of Views and Impressions, the first is taken without asking.** Under
   `Day,Headline,Views,Impressions,Clicks`, where Views may be a video's plays, Columns stays closed, and
   a row with 300 Views and 1,000 Impressions is previewed as 300.
