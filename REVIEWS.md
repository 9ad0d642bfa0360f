# Reviews

Each review is of the commit that it names. Every bug below has since been fixed, apart from the boxes
that overlap in print. What still stands is under Limits in README.md.

## 2027-01-08, of aa1a360

Tried on the built page in Chromium, with real clicks and keys: gross and net weights in many orders;
waits and the booking limit at their edges, and across a leap day and daylight saving; nine flags on
one box, also on a phone; half-typed dates; joins; Undo; two tabs on one box; saving, replacing and
reopening a case; files that are empty, cut short or doubled; and 475 boxes (0.13 s a key). On 250
drawn cases, missing times and signatures, excesses by first weights, late bookings and their results
downstream all matched a separate model. 30,000 drawn cases of weights, run natively, gave no panic.

Below, every receipt is complete, no scale error or packaging weight is given, and nothing is resealed
at a transfer. A weight is of the contents unless it's called gross.

### Bugs

**1. A small loss at a gross weighing hides a large loss after it.**
- Input: an item is seized at 100 g, and transferred at 99.5 g gross and then at 10 g.
- Right: a loss of 90 g in all. The first and last weights are both of the contents, so no packaging
  can explain it, and README.md calls such a difference an Unexplained loss. The page does say 90 g if
  the middle weight is blank, or is 100.5 g gross.
- Seen: the only gap is a loss of "at least 0.5 g". An assumption says "89.5 g is put down to
  packaging". The memo's gaps never compare 100 g with 10 g.

**2. Ctrl+Z erases an earlier field, and leaves the last change in place.**
- Input: open a seizure, type 28.4 as its Weight, change the month of its Date, and press Ctrl+Z.
- Right: the date goes back, and the weight stays. README.md says "Ctrl+Z undoes".
- Seen: the weight is erased, in the stored case too, and the new date stays, however often the key is
  pressed. In the same way, it put back a Seal found that had just been corrected. And after typing a
  Case name and choosing Add a seizure, it erases the name and leaves the box. Nothing says so. The
  Undo button brought the name back.

**3. After a small excess, a gain of any size goes unreported.**
- Input: an item is seized at 10 g, a portion of 10.1 g is taken, and the item is then transferred at
  500 g.
- Right: an Unexplained gain at the transfer, beside the excess. 500 g differs from 10 g less what was
  taken out, and README.md only excuses a gain that shows in a portion's later weights. With a portion
  of 10 g, the page does flag 500 g.
- Seen: the only gap is "0.1 g too much" at the sampling. The transfer has none.

**4. A package's loss that was made up again still excuses a later loss.**
- Input: an item is seized at 30 g, and transferred at 40 g gross, 37 g gross, 40 g gross and 27 g.
- Right: a third gap, a loss of 3 g at the last transfer. README.md holds a later weighing to the
  contents' earlier weight with the package's change, and 30 − 3 + 3 is 30.
- Seen: only the package's loss and gain are gaps. At the last transfer, "13 g is put down to
  packaging". A gain is missed in the same way, with 30 g, 40, 43 and 40 g gross, and then 33 g.

### For the owner to decide

Each of these follows README.md, and could still hurt a user.

1. **Should a loss be a gap if it holds for every packaging weight, but not always at the same box?**
   From 100 g, a portion of 60 g gross is taken, 40 g is left, and the portion is tested at 2 g. So 58 g
   is missing, and a packaging weight of 0, 30 or 58 g shows it. With none there's no gap, "58 g is put
   down to packaging", and the result shows "None found" beside that assumption.
2. **Should the nearest weighing be the only one that's compared?** With 10 g, a test, 50 g gross and
   then 50.5 g, a gain of 40.5 g is given as "at least 0.5 g". With 30 ± 0.01 g, a test, 29 ± 5 g and
   then 20 ± 0.01 g, the loss may have come before the test. Both tests show "None found".
3. **Should an excess put the earlier portion in doubt too?** Two samplings each take 8 g from 10 g.
   Either weight could be the wrong one, but the first portion's result shows "None found".
4. **Should a gap that's only narrowed by packaging be an assumption?** From 10 g, a portion of 12 g
   gross is taken, which then weighs 5 g and 15 g. The parent's later test shows "None found" and cites
   no assumption, though it's downstream of an excess if Gross is unticked.
5. **Should these answers pass for seals?** "no" as Sealed as and as Seal found gives no gap. "not
   resealed" as Resealed as gives a false Changed seal: "Item 1 bore seal not resealed".
6. **Do the Limits in README.md still stand?** "1.2 kg" with an error of "5", and then 200 g, gives no
   gap. 1 kg gross and then 1 g is only an assumption. "Officer" on two receipts is one person.
7. **Should Time take 24-hour times, as the boxes show them?** In a US browser it's a 12-hour field,
   and typing 2240 over a morning time stores 02:24.

## 2027-01-08, second review, of f757b19

This looked where the first didn't, on the built page in Chromium. The code hasn't changed, so the bugs
and questions above still stand.

Tried: the memo's printed pages, on Letter and A4 and in dark mode; pasted and partly legible names and
seals; name suggestions; joins across the People table's pages; searching Receipts; short years and
February 30; Ctrl+Z after a delete, a move, a join and New case; storage that's full or blocked; a
killed browser; Back, and a frozen tab, after another tab's edit; and 453 boxes with 752 gaps (0.6 s a
key, and under 2 s for any tab).

Also tried, on seizures drawn from a known true history: 500 with nothing wrong had no gap. 500 with one
wrong seal or holder had just that kind of gap, with the right results downstream. In 741 with one real
loss or gain, none was reported twice or the wrong way round. The sums in 1,435 gaps' sentences added up.

Below, every receipt is complete and in order, unless it says otherwise.

### Bugs

**1. A pasted space or hyphen makes a false Changed seal or Missing handover.**
- Input: an item is sealed as "A 1041", transferred and tested. At the transfer, the same Seal found is
  pasted in with a no-break space (U+00A0), as text from a document or a web page can have.
- Right: no gap. README.md says that seals match "whatever their case, spaces, hyphens and #", and that
  names match word by word.
- Seen: two Changed seals, with the result downstream of both. One reads "Item 1 bore seal A 1041 after
  the seizure (p. 1), but A 1041 at the transfer (p. 2)", so proofreading can't find the difference.
  "A-1041" does the same with the hyphens U+2010 and U+2011. A no-break space in "Ann Lee" under
  Released by gives a Missing handover from Ann Lee to Ann Lee, and two witnesses of that name.

**2. In the printed memo, boxes overlap where a diagram runs onto a second page.**
- Input: a seizure and ten transfers, a day apart, with seal A-1 until the last two find B-2. Print the
  Memo on A4, with the default margins.
- Right: each box is legible, with its flag and its arrow, as on the screen.
- Seen: the eleventh box covers the tenth's seal, which is the one that changed. The arrow between them
  is hidden, and its "1 d" is printed over the receiver's name. The "Changed seal" flag is left on the
  page before, under the ninth box, which has no gap. On Letter, boxes overlap in the same way with a
  seizure, a sampling of four portions and 14 transfers. The memo's text is unharmed.

### For the owner to decide

None of these breaks README.md, and each could still hurt a user.

1. **Should a test be a gap when nothing was left to test?** An item of 1 g is tested, with 1 g used up
   and 0 g left, and is then tested again with no weights. There's no gap, and both show "None found".
2. **Should an excess leave earlier tests not cleared, as a gain does?** An item is seized at 10 g and
   tested, and then a portion of 50 g is taken. The extra 40 g may have come before the test, which
   shows "None found".
3. **Should a partly legible seal be quoted, as it is when a transfer reseals?** With "A-10?1" as Seal
   found, the analyst is asked "You recorded no seal number for Item 1 at the test (p. 3), did you?"
   With it as Sealed as, the officer is told "Nothing shows that you sealed Item 1". The receipt
   contradicts each question. If that officer tests the item the same day and gives no Seal found,
   there's no gap at all.
4. **Should a note beside a real name make it blank?** "Det. Ana Ruiz, Missing Persons" seizes an item
   and signs, and Cy Diaz releases it. That's a false Missing signature, and no Missing handover. With
   "Ofc. Reyes (badge illegible)" it's the same, and Reyes gets no questions.
5. **Should a result be shown in full on its box, and under Receipts?** A "Marquis color test" whose
   result is "Cocaine not detected" has a box that reads "Marquis color test: Cocaine …", in print too.
   Receipts, where README.md says to proofread, leaves out Method, Result and Description.
6. **Should a wide diagram be split for printing?** It's shrunk to one page's width, so with 12 portions
   its text is about 2 points high.
7. **Should "O'Neil" and "O’Neil" be one person?** They differ only in a curly apostrophe, and give a
   Missing handover until they're joined.
