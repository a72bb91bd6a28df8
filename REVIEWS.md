# Reviews

## 2027-01-09, at 00e9e80

### What was tried

In Chromium, on the built page:

- 200 generated clients, under every kind of counting rule, were compared with a separate model for
  a window's counts, each country's days, the stays' totals, and the covered days and dollars. 140
  of them were then cleared. All agreed, and no certain day, result or covered day changed.
- Odd text in names and pasted rows, leap-day periods, Undo by key with a form open, a file cut
  short, a file opened twice, and full storage in one tab and in two.
- Ten years of commuting, with 17,368 records. No step took more than about 3 seconds.

On the rules alone, 1.2 million generated clients with spoiled or tangled records were cleared, and
ruled on by hand. The button showed just when there was a gap to settle, and a gap that was left
never changed. Bug 2 came from these, and showed in under 50 of them.

Below, the period is 2024, begun and ended in Portugal, and the rule is 330 full days abroad, unless
it says otherwise.

### Bugs, worst first

**1. Ditto marks in pasted notes drop the rows between them, and give a wrong Met.** Paste these,
and the same four as `ticket`. It happens with tabs between the cells too.

    diary,PT,2024-03-01,ES,2024-03-01,Work
    diary,ES,2024-03-05,PT,2024-03-05,"
    diary,PT,2024-06-01,US,2024-06-01,Family
    diary,US,2024-08-01,PT,2024-08-01,"

- Right: 16 records and Not met, 304 and 304, as with the word "same" for each mark. Or else a
  refusal that names the line, as other stray quotation marks get.
- Seen: "Added 8 records.", **Met, 366 and 366**, and "The diary and the documents agree on every
  day." Her two months in the United States are gone, but for their text in the note of March 5.

**2. On tangled records, settling a gap that says "Can't change this result" changes the result.**

    diary, US, 2024-01-10
    diary, , , US, 2024-01-10
    diary, PT, 2024-01-12, US, 2024-01-12
    diary, US, 2024-01-12, PT, 2024-01-12
    diary, PT, 2024-01-16
    diary, , , PT, 2024-01-16
    ticket, PT, 2024-01-12, US, 2024-01-12
    ticket, US, 2024-01-12, PT, 2024-01-12
    ticket, PT, 2024-01-14, US, 2024-01-14
    ticket, US, 2024-01-14, PT, 2024-01-14
    ticket, PT, 2024-01-16
    ticket, , , PT, 2024-01-16

That's Met, 352 and 366, with three gaps that all say so. Follow the documents for January 14.

- Right: still Met, as the badge says. SPEC.md has the counts narrow as conflicts are settled.
- Seen: **Undecided, 0 and 364**, with one gap over the whole year. The preview does show this.
- Clearing instead settles January 14 along with the first gap, and gives Met, 363 and 364. That's
  the better answer, but it isn't how the gap ends when it's followed alone, which the ticket says
  must hold. README.md makes an exception for neighbors, which the owner hasn't yet confirmed.

**3. After one failed save, a tab can stop saving for good.** With two tabs open and the storage
full, make a ruling in the first, which warns. Make room, and add a client in the second. Then paste
rows in the first.

- Right: the rows are saved, since there's room and the other tab changed only another client.
  README.md says that several tabs can be open at once. One tab by itself does recover.
- Seen: that save and the next both fail with "Your changes couldn't be saved on this device.", and
  the first tab never lists the new client. A reload loses all of its work since the first failure.

**4. Choosing the client who's already open erases Undo.** Delete a record, and then choose that
same client under **Clients**.

- Right: Undo brings the record back, since nothing has changed. README.md says that Undo is cleared
  only when another tab changes or deletes this client.
- Seen: Undo is disabled, and the record has to be typed again.

### For the owner to decide

These follow the ticket or README.md, but could hurt a user.

- **Clearing can decide another window, and doesn't say so.** The period is 2024–2025, with no tax
  year. Both sides have her in the United States for Jan 10 – Mar 10, 2024 and Jun 10 – Aug 10,
  2025, and only the diary for Sep 1 – Oct 20, 2024. The best window is Undecided, 315 and 365, and
  that gap "Could decide it either way". Drag to the first window, which is Not met, and clear. The
  best is now **Met, 365**, and 163 windows are met where none was. Should a gap that could decide
  the best window count as harmless?
- **Clearing erases whole trips that have no ticket yet.** Enter only a diary, with June 1 – 30 in
  the United States. It's Met, 336 and 366. Clearing gives 366, and the stays for Form 2555 are one
  row, Portugal. The form names no trip, and the page still says that "the firm days rest on the
  diary alone", though all of the diary is set aside. The ticket's reason was dates a day off.
- **Two missing trips around a day trip give a Met with no warning.** The period begins and ends in
  Canada, and both sides have only US → Canada and then Canada → US, on June 1. It's read the other
  way round, as Met, 365 and 365, with no gap, though she was living in the United States by then.
- **The slow pattern is still slow,** though it's unlikely in a real client. With Spain → Portugal →
  US and Portugal → France → Portugal on alternate dates, one year takes 3 seconds to open, and two
  take 14.
