# Reviews

## January 9, 2027, at 8fb3249

I read all of the code, and tried the page in Chromium and the simulated browser:

- 25 random diaries in three zones, with changing policies, limits, lapses, swaps and records,
  against a model that I wrote in Python. Night, Burden, Time off and the total in Causes all agreed.
- Both clock changes, full storage, two tabs, merging, replacing, Undo, odd names, odd typing in
  Policy, and a merge of 3,652 entries with as many causes, which took a few seconds.

Unless a case says otherwise, it's March 1, 2027 in UTC, the policy is the suggested one, and Ana,
Ben and Cy take two nights each from February 17.

### Bugs, worst first

**1. Once the notice of a failed save is dismissed, later entries are lost without a word.**

- Input: with the browser's storage full, log 02:00 for 100m, and press Dismiss on "Your changes
  couldn't be saved on this device." Log 05:00 for 10m. A day later, in the same tab, log 03:00 for
  60m on the new night, and save a policy. Reload.
- Right answer: each of those changes shows the notice again. README.md says that "a change that
  couldn't be saved still shows, under a notice that says so".
- What it did: no notice came back. The entries looked just like saved ones, and Policy said "Your
  team's terms, for every night." After the reload, the new night was quiet and had earned nothing.

**2. After one failed save, a save from another tab stops this tab from saving at all.**

- Input: open two tabs. With storage full, log 02:00 for 100m on February 28 in the first. Free the
  storage. Log 03:00 for 10m on February 27 in the second, and then 05:00 for 10m on February 28 in
  the first. Reload the first.
- Right answer: there's room, so 05:00 is saved, and 02:00 "goes with the next save that works", as
  README.md says. Both are kept if the second tab logs nothing.
- What it did: the first tab never showed the 03:00 entry, and saved neither of its own, nor another
  after them. They were gone after the reload. The old notice stayed up, but if it had been
  dismissed, nothing said so (bug 1).

**3. On the day that the clocks change, tonight opens an hour late or early.**

- Input: the device and the diary are in America/New_York, and Ben covers March 14. At 20:40 on
  Sunday, March 14, 2027, open Night and log 20:10 for 25m.
- Right answer: README.md says that "tonight opens at 20:00", so it goes on Ben's night of March 14.
- What it did: it still showed last night, and put the entry on Ana's night of March 13, a day early.
  Tonight said "This night hasn't begun" until 21:00. When the clocks go back it opens early: in
  Australia/Sydney on April 4, 2027, it showed Tonight at 19:05.

### For the owner to decide

These follow README.md or the page's own words, but could hurt someone. I saw each of them.

1. **Merging an older file brings back a swap that was called off.** Cy has February 28 back from
   Ben, and logs 02:00 for 100m. Merging a file that still has the swap moves the 2h to Ben. The
   dialog says only that swaps come in "even any that you removed", and names no night. The toast is
   "Added 0 interruptions."
2. **Time off that two people each recorded is taken twice.** If both diaries have their own record
   of Ana's 8h on February 25, a merge gives her 16h off that day, with no warning.
3. **"Replace mine" can't be taken back.** It's one click, next to "Merge into mine", with no second
   question, Undo or copy. Erase asks first.
4. **The form doesn't warn of overdrawing a later booking.** Ana has 3h, and has booked 3h for
   March 5. Recording 3h today gets no warning, and on March 5 she's 3h overdrawn.
5. **The limit can renew older time,** which is README.md's open question. With the ticket's two
   entries, a limit of 2h 30m and a lapse of 7 days, Ana has 1h today. The ticket's words give 30m.
6. **One minute can be worth a day.** With Monday to Friday as working days, a Saturday incident from
   08:59 to 13:01 earns 8h. From 09:00 to 13:02 it earns nothing.
7. **Work can still start in mid-incident.** 02:00 for 180m gives 12:15, even with an incident from
   12:00 to 14:00 that day, since that's the next night's.
8. **A teammate in another zone gets the wrong clock changes.** In New York, a diary that was started
   in London gives October 31, 2026 eight sleeping hours, and not nine. The zone can't be changed.
9. **A night before the first can't be made nobody's again** once "Choose who covers" has given it to
   someone, so a slip there stays in Burden.
10. **A bare number is minutes, even in "Most saved up".** Typing 100 and Enter saves 1h 40m.

## January 9, 2027, second review, at 257803b

The code hasn't changed since the review above, so its findings stand, and I didn't repeat them. I
read the code, and drove the released site in Chromium with real keys, mouse and touch. Nothing was
wrong with:

- Dragging on the timeline and in the rota, sorting each table, Back from a dialog, a double click
  on Remove, odd addresses, names such as "A&B" and "%41" in links, and six browser languages.
- Killing the browser just after a save, a saved diary that can't be read, and a file that's cut
  short or opened twice.
- Clock changes at midnight, or by half an hour or two hours, and logging during the repeated hour.
- Every screen at 11 widths from 320 to 1280 pixels, apart from a few names and dates that are cut
  short at 320. "Next to lapse" always shows in full.
- Ten years with 11,000 entries and 3,000 records, where no step took more than about two seconds.

The cases have the same date, policy and rota as above.

### Bugs

**1. Enter in Policy starts next month's terms tonight, with its warning out of sight.**

- Input: save the suggested policy for every night. Save a share of lost rest of 50% from April 1.
  Open Policy again in a window of 1280 by 720. It's headed "Your team's terms from Apr 1, 2027.
  Earlier nights keep the terms that they had." Change Bedtime to 22:30, and press Enter. The next
  morning, log 02:00 for 100m.
- Right answer: the night of March 1 earns 2h, unless the user was told that April's terms would
  move. README.md says that a new policy "discards any that began later, and the form says so first".
- What it did: it discarded the April policy, began the 50% on March 1, and said only "The policy is
  saved." The night earned 1h. The date and "This discards the terms from Apr 1, 2027" were on the
  page, but about 300 pixels below the window, and the warning went with the save.

### For the owner to decide

I saw each of these.

1. **An entry that was moved to the right night is paid twice after a merge.** Both diaries have
   Cy's 02:00 for 100m on February 27. Cy removes it and logs it on February 28, which is the only
   way to move it. Merging Cy's file gives Cy 4h and not 2h, with no warning or difference listed.
2. **A dialog that was left open undoes another tab's change, without a word.** Open Edit on an entry
   of 30m, make it 90m in a second tab, and save a note in the first: it's 30m again. In the same way
   a removed booking comes back, and "Change the rota" brings back Ben, who was renamed Benjamin, as
   a second person.
3. **A team's first policy applies to past nights by default, even if all that it adds is a limit.**
   Ana has earned 3h and taken it on February 25. Typing 1h in "Most saved up" and Enter leaves her
   2h overdrawn. The ticked box says "every night", but nothing says that balances will change.
4. **Only the latest policy can be seen.** With terms saved from April 1, no screen lists today's,
   and "See the policy" on last night shows April's. To change today's terms, you have to type them
   in again, and then April's too.
5. **A merge doesn't say that the file's policy differs.** The file has 200% from February 20, and
   Cy's 02:00 for 100m on February 27. After the merge Cy has 2h, by my policy. The dialog says only
   that it "keeps your rota and policy", so the two diaries can disagree without anyone noticing.
6. **"12:30" is read as half past noon, the day before.** Someone who means half past midnight and
   logs it for 60m is told "No rest was lost". Only the small print in the list says "Outside the
   sleeping hours".
7. **A download of the sample isn't named as one when it's opened.** Merge is missing with no reason
   given, which leaves Cancel and "Replace mine".
