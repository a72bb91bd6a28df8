# Reviews

## 2027-01-09, at 00e9e80

### What was tried

In Chromium, on the built page:

- 200 generated clients, under every kind of counting rule, were compared with a separate model for
  a window's counts, each country's days, the stays' totals, and the covered days and dollars. 140
  of them were then cleared. All agreed, and no certain day, result or covered day changed.
- Odd text in names and pasted rows, leap-day periods, Undo by key with a form open, a file cut
  short, a file opened twice, and full storage in one tab and in two.
- Ten years of commuting, with 17,368 records. No step took more than about 3 seconds.

On the rules alone, 1.2 million generated clients with spoiled or tangled records were cleared, and
ruled on by hand. The button showed just when there was a gap to settle, and a gap that was left
never changed. Bug 2 came from these, and showed in under 50 of them.

Below, the period is 2024, begun and ended in Portugal, and the rule is 330 full days abroad, unless
it says otherwise.

### Bugs, worst first

**1. Ditto marks in pasted notes drop the rows between them, and give a wrong Met.** Paste these,
and the same four as `ticket`. It happens with tabs between the cells too.

    diary,PT,2024-03-01,ES,2024-03-01,Work
    diary,ES,2024-03-05,PT,2024-03-05,"
    diary,PT,2024-06-01,US,2024-06-01,Family
    diary,US,2024-08-01,PT,2024-08-01,"

- Right: 16 records and Not met, 304 and 304, as with the word "same" for each mark. Or else a
  refusal that names the line, as other stray quotation marks get.
- Seen: "Added 8 records.", **Met, 366 and 366**, and "The diary and the documents agree on every
  day." Her two months in the United States are gone, but for their text in the note of March 5.

**2. On tangled records, settling a gap that says "Can't change this result" changes the result.**

    diary, US, 2024-01-10
    diary, , , US, 2024-01-10
    diary, PT, 2024-01-12, US, 2024-01-12
    diary, US, 2024-01-12, PT, 2024-01-12
    diary, PT, 2024-01-16
    diary, , , PT, 2024-01-16
    ticket, PT, 2024-01-12, US, 2024-01-12
    ticket, US, 2024-01-12, PT, 2024-01-12
    ticket, PT, 2024-01-14, US, 2024-01-14
    ticket, US, 2024-01-14, PT, 2024-01-14
    ticket, PT, 2024-01-16
    ticket, , , PT, 2024-01-16

That's Met, 352 and 366, with three gaps that all say so. Follow the documents for January 14.

- Right: still Met, as the badge says. SPEC.md has the counts narrow as conflicts are settled.
- Seen: **Undecided, 0 and 364**, with one gap over the whole year. The preview does show this.
- Clearing instead settles January 14 along with the first gap, and gives Met, 363 and 364. That's
  the better answer, but it isn't how the gap ends when it's followed alone, which the ticket says
  must hold. README.md makes an exception for neighbors, which the owner hasn't yet confirmed.

**3. After one failed save, a tab can stop saving for good.** With two tabs open and the storage
full, make a ruling in the first, which warns. Make room, and add a client in the second. Then paste
rows in the first.

- Right: the rows are saved, since there's room and the other tab changed only another client.
  README.md says that several tabs can be open at once. One tab by itself does recover.
- Seen: that save and the next both fail with "Your changes couldn't be saved on this device.", and
  the first tab never lists the new client. A reload loses all of its work since the first failure.

**4. Choosing the client who's already open erases Undo.** Delete a record, and then choose that
same client under **Clients**.

- Right: Undo brings the record back, since nothing has changed. README.md says that Undo is cleared
  only when another tab changes or deletes this client.
- Seen: Undo is disabled, and the record has to be typed again.

### For the owner to decide

These follow the ticket or README.md, but could hurt a user.

- **Clearing can decide another window, and doesn't say so.** The period is 2024–2025, with no tax
  year. Both sides have her in the United States for Jan 10 – Mar 10, 2024 and Jun 10 – Aug 10,
  2025, and only the diary for Sep 1 – Oct 20, 2024. The best window is Undecided, 315 and 365, and
  that gap "Could decide it either way". Drag to the first window, which is Not met, and clear. The
  best is now **Met, 365**, and 163 windows are met where none was. Should a gap that could decide
  the best window count as harmless?
- **Clearing erases whole trips that have no ticket yet.** Enter only a diary, with June 1 – 30 in
  the United States. It's Met, 336 and 366. Clearing gives 366, and the stays for Form 2555 are one
  row, Portugal. The form names no trip, and the page still says that "the firm days rest on the
  diary alone", though all of the diary is set aside. The ticket's reason was dates a day off.
- **Two missing trips around a day trip give a Met with no warning.** The period begins and ends in
  Canada, and both sides have only US → Canada and then Canada → US, on June 1. It's read the other
  way round, as Met, 365 and 365, with no gap, though she was living in the United States by then.
- **The slow pattern is still slow,** though it's unlikely in a real client. With Spain → Portugal →
  US and Portugal → France → Portugal on alternate dates, one year takes 3 seconds to open, and two
  take 14.

## 2027-01-09, second review, at efba2e1

The code is as it was above, so those four bugs still stand. These are new.

### What was tried

In Chromium, on the built page, and with the same period and rule as above unless it says otherwise:

- 87 generated clients were put through about 700 changes: rulings, clearing, reopening, correcting
  and deleting records, and new periods and rules. Each preview matched its result, and Undo and
  Redo retraced every step. A reload, and an exported file once it was opened, showed the same page.
- The printed report in dark mode, six locales and time zones, forms filled in by keyboard alone,
  double clicks on Delete and Reopen, odd names in downloads, and broken Unicode in notes. None gave
  a wrong answer or lost anything.
- Journeys with two stopovers or across the period's end, papers that come after a ruling, and
  commuters whose gaps are very long or very many. These gave most of what follows.

### Bugs, worst first

**1. With two stopovers on one date, it asks the client for tickets for journeys she never made.**

    diary, PT, 2024-06-01, GB, 2024-06-01
    diary, GB, 2024-06-01, CA, 2024-06-01
    diary, CA, 2024-06-01, US, 2024-06-01
    diary, US, 2024-08-01, PT, 2024-08-01

- Right: it asks for Portugal → United Kingdom, United Kingdom → Canada and Canada → United States,
  as they were entered, or says that it doesn't know the order. SPEC.md has it pair trips and list
  the missing documents, and README.md says that the list has every trip that the sides disagree on.
- Seen: it asks for **Portugal → Canada, Canada → United Kingdom and United Kingdom → United
  States**, and the gap shows those as the diary's. None of the three real flights is on the list.
- Add the first row as a ticket, and that trip reads "Countries differ", though both sides gave the
  same row. With all the tickets, the three false trips read "Agreed", and the stays for Form 2555
  have Canada before the United Kingdom. The day counts are right.

**2. One tangled fortnight freezes the page for two minutes on a commuter's file.** The period is
2016–2025, begun in Portugal and ended in the United States. The diary has Portugal → Spain and back
on every weekday from Jan 4, 2016 to Dec 26, 2025, but for Jan 2 – 15, 2025. So do the tickets, but
for the Mondays, Wednesdays and Fridays of 2025. Add these, and drag to the last window.

    diary, , , PT, 2025-01-03
    diary, , , ES, 2025-01-03
    diary, PT, 2025-01-10
    diary, , , PT, 2025-01-10
    diary, PT, 2025-01-14
    diary, ES, 2025-01-14
    diary, PT, 2025-12-30, GB, 2025-12-30
    diary, GB, 2025-12-30, US, 2025-12-31
    ticket, , , PT, 2025-01-03
    ticket, PT, 2025-01-14
    ticket, PT, 2025-12-30, GB, 2025-12-30
    ticket, GB, 2025-12-30, US, 2025-12-31

- Right: about two seconds, which README.md gives for this kind of diary. Without the two rows of
  January 10, it takes 1.5.
- Seen: **128 seconds**, and minutes more to open "Clear the harmless gaps…". With just 2024–2025,
  the drag takes 14 seconds, and once the tax year is 2025, a reload takes 13. Such records will be
  rare.

### For the owner to decide

- **Tickets that come after a ruling are said not to be in the diary, though they are.** Both sides
  have her in the United States for February 1 – 20, and only the diary for June 1 – 30. Follow the
  documents, and then add June's tickets. The gap says "The trip to the United States isn't in the
  diary" and "No record", and neither it nor its form mentions the ruling. "Follow the diary" then
  gives **Met, 346**, and "The diary and the documents agree on every day", where both really say
  316. Should a gap show the records that a ruling has set aside there?
- **A night flight across the period's end can't be entered.** Both sides have her in the United
  States for June 1 – July 6, which is Met, 330. She then leaves for there on December 31 and lands
  on January 1, which makes it Not met, 329. The journey is refused. Its departure alone gives an
  "Impossible sequence", and setting that aside closes the gap as **Met, 330**. Nothing suggests
  lengthening the period by a day.
- **A third crossing on one date is dropped as a repeat.** The period begins and ends in Canada.
  Both sides have Canada → US → Canada → US on June 1, and the reverse on August 1. Pasting says
  "Skipped 8 repeats", and gives **Met, 364**, with no gap, where it's 304. README.md gives the
  limit, but the page doesn't.
- **A pasted state is taken for a country.** Two months in "CA", with the note "San Francisco", are
  counted in Canada, for Met, 366. The form spells out a code, but pasting doesn't.
- **The likeliest country can be missing from "Days in each country".** Over 2024–2025, she flies to
  the United States on May 1, 2024 with no return, and goes from Portugal to Spain for December
  1 – 3. The window from May 5 gives Spain 212 possible days, and has no row for the United States.
- **Typing a reason lags in a very long gap.** With ten years of weekday trips in the diary, no
  documents, and different countries at the period's ends, "Follow the diary…" took 40 seconds to
  take in 42 letters.
- **Diego Garcia can't be entered,** since the British Indian Ocean Territory isn't in the list.
