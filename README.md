# Evidence Custody Diagram

A page for a defense team with a stack of custody receipts. Draw each seizure, transfer, sampling
and test as a box, and it finds the gaps in the paperwork, lists the test results downstream of
each, and drafts questions for each witness. It has no server, and nothing leaves the browser.

It's written in Stet, whose pages are experimental. This one has only been tried in Chromium.

    stet run --watch    # serves the page, and prints its address
    stet test           # needs Node 22.15 or later, and Chromium
    stet prove
    stet release        # writes the site to site/dist

## Limits

- "tape" passes for a seal, and "Officer" for a person. So "tape" on two receipts is one seal.
- A scale error that isn't stated is zero. One with no unit is in its weight's unit, so a bare "5"
  beside "1.2 kg" is 5 kg, and can hide a gap. The form shows which unit it takes.
- Initials are never matched by guess, so "D. Reyes" isn't "Dana Reyes" until you join them.
- Packaging can be any part of a gross weight, so 1 kg gross and then 1 g is an assumption, and no gap.
- Someone called Na needs a first name or a title, or the name counts as blank.
- A note beside a real name can make it blank, as in "Det. Ana Ruiz, Missing Persons" or "Ofc. Reyes
  (badge illegible)". That gives a false Missing signature, hides a Missing handover, and the person is
  asked nothing. Put such words under Notes.
- "no" and "not resealed" pass for seal numbers, which can hide a gap or make a false Changed seal.
  Leave the field blank.
- A partly legible seal such as "A-10?1" counts as blank under Seal found, Sealed as or a new seal after
  a sampling or a test. The witness is then told that none was recorded, which the receipt contradicts,
  and if the same person tests the item that day there may be no gap.
- In a US browser, Time is a 12-hour field, so typing 2240 can store 02:24. Check it on the box.
- A box cuts a long description, name or seal short, and Receipts leaves out the description.

A result can show "None found" though a weight puts it in doubt:
- A loss isn't a gap if the box that it's at depends on what the packaging weighed. So if 60 g gross is
  taken from 100 g, 40 g is left and the portion is tested at 2 g, the 58 g is only an assumption.
- A rough weighing can stand in for a better one before it. With 30 ± 0.01 g, a test, 29 ± 5 g and then
  20 ± 0.01 g, the loss is counted from the 29 g, and the test is cleared. Likewise a gain over several
  gross weights alone is counted from the nearest.
- An excess casts no doubt on earlier portions or tests. If two samplings each take 8 g from 10 g, the
  first portion is clear, and so is a test of 10 g from which 50 g is taken later.
- A gap that a Gross tick only narrows isn't an assumption, so a result that it spares cites nothing.
- A test with no weights isn't a gap, even if nothing was left to test.

Check the memo's diagrams before you hand it on. Its text has neither of these faults:
- Where a diagram runs onto a second printed page, boxes can overlap and hide a seal or an arrow, and a
  flag can be left under the wrong box. Long results and gross weights make a diagram taller.
- A wide diagram is shrunk to one page's width, so with 12 portions it's too small to read.

## Using it

The page opens on a made-up case with six gaps. Choose one to trace what depends on it.

1. Choose **New case**, and draw the first seizure.
2. Copy in what the receipt says, and leave its blanks blank. Changes are kept as you type.
3. Add the next box with the **+** under a box, or from its form. A sampling also offers
   **Portion**, which starts a column of its own.
4. Tick **Gross** beside a weight that includes packaging, and join one person's names under **People**.
5. To flag items that were handed in late, set a **Booking limit** above the list of gaps.
6. Proofread under **Receipts**, read the **Questions** and **Test results**, and print the **Memo**.

Drag or scroll to move around, and pinch or hold Ctrl to zoom. Escape closes a box. Ctrl+Z and
Ctrl+Shift+Z do just what Undo and Redo do, even in a field, where all that's typed in one visit is one
step. In the search under Receipts, they only change the search.

The browser keeps one case at a time, unencrypted. **Save file** and **Open file** keep others.
If a stored case can't be read, the page opens the example and offers the stored text as a download.
Each such text stays on offer until you discard it.

## What counts as a gap

| Gap | When |
|-|-|
| Missing handover | An item is released, sampled or tested by someone other than whoever last had it. |
| Missing time, missing signature | A date, time of day, name or signature is blank. |
| Times out of order | A box is dated before one that leads to it, unless a box between them is dated earlier still. So with a seizure on March 10, a transfer on March 5 and a test on March 7, just the transfer is flagged, and the test is downstream of it. |
| Late booking | A seized item's first transfer comes more than the booking limit after its seizure. Later transfers, portions and items that are never transferred have no such gap. |
| Changed, broken or unrecorded seal | The seal that's found isn't the last one recorded, is broken, or isn't given. |
| Unreadable seal | A transfer's new seal counts as blank, but has a digit, a question mark, "illegible", "not legible", "unreadable", "not readable" or "redacted" in it. The next box isn't held to any earlier number, and isn't flagged if it gives none. Any other blank there, such as "N/A", means that the item wasn't resealed. |
| No record of sealing | An item goes on with no new seal after it's seized, split off, sampled or tested, unless the same person samples or tests it that day and finds no new seal number on it. |
| Unexplained loss or gain | A weighing differs from an earlier one, less what was taken out, by more than their scale errors together. Small changes add up. An amount that's within its own error doesn't count toward a gain. For a gain, a portion counts as the least that its weighings, its tests and its own portions show it weighed. For a loss, it counts as its first weight. An excess leaves nothing, so whatever the item next weighs is a gain as well, beyond the scale errors, unless it's gross with no packaging weight. |
| Portions outweigh parent, too much used up | The portions, and what tests used, come to more than an earlier weighing. Their later weighings, and portions of portions, count too. |
| Missing or unreadable weight | A weight can't be read, a packaging weight is more than its gross weight, or an item has no starting weight though it, its parent or a portion is weighed elsewhere. |

A result is **downstream** of a gap if the arrows lead to it from there. It's **not cleared** by a loss
or gain if it's from a box strictly between the boxes of the two weighings, or from anything that came
of a portion taken at one, since the receipts don't say when the weight changed. It only shows "None
found" if it's neither.

## How long an item waited

**An arrow shows the time from one box to the next,** as in "2 d 3 h 15 min", "12 d" or "0 min". Times
are taken as they're written, to the minute, with no daylight saving. A portion counts from its
sampling, so the arrow into its box shows nothing. Nor does an arrow to a box that's dated earlier, or
one with a blank date or time of day at either end.

**The booking limit,** above the list of gaps, is a whole number of hours from 1 to 9999. It's blank at
first and in older cases, which means no limit. Anything else gets a warning, and means no limit too.
It's saved with the case, and the memo states it, or that there's none. Undo covers it, and brings back
a limit that was erased even if it had only just been typed.
- A Late booking gives the wait, the limit and both pages, and whoever seized the item is asked where
  it was kept.
- If the seizure or the transfer has no time of day, the booking is late just if it would be at any
  time that day, and the wait is "at least" so long. If either has no date, there's only the Missing
  time, and no other receipt stands in for it.
- With no limit there's no Late booking, and setting one never removes a gap or changes an assumption.

## People, packaging and assumptions

**Joined names** are one person in every check, and their questions go under one heading, which gives
the other spellings. Join them under People or from a Missing handover. Joining A to B, and B to C,
joins all three. The page never joins names itself, and a name that counts as blank can't be joined.
Boxes, receipts and sentences keep what was typed. A join belongs to the spelling, so it doesn't follow
a name that's retyped as another.

**Any weight but "Used up" can be marked gross.** An unmarked one is the contents alone.
- With a packaging weight, every check uses the difference, with both errors added. One that can't be
  read, or is more than the gross weight, is a gap, and counts as not given.
- Without one, the contents could be anything from nothing up to the gross weight plus its error. A
  loss, gain or excess is flagged just when it holds throughout that range, as "at least" so much. Such
  a weight still counts as a starting weight.
- Two gross weighings of an item that wasn't sampled, tested or resealed between them are of one
  package. They're also compared as they stand, unless both give a packaging weight. A transfer's
  weighing comes before its resealing. Each change is reported once.
- A loss or gain between two weighings of the contents is flagged in full, whatever gross weights lie
  between. All that's taken off is what's flagged in between in the same direction, and wasn't made up
  again. So 30 g, 32 g gross, 29 g gross and then 20 g are losses of 3 g and 7 g, and if it's back at
  32 g gross before the 20 g, the last loss is 10 g. The gross weights' scale errors don't count there.

**An assumption** is a gap that the case would have if no names were joined and each gross weight with no
packaging weight were unmarked, where no gap of its kind is left at that box and weighing. Assumptions
are lettered, listed beside the diagram and in the memo, and not counted as gaps. A result that the gap
would have put downstream, or not cleared, cites the assumption, even beside "None found". Whoever
recorded each gross weight involved is asked what the packaging weighed.

Joins and marks are saved with the case, and Undo covers them. Older cases open with neither.

## The rules it keeps

Each rule below says which part of it is proved, and which is only tested. The proofs run from the
boxes to the list of gaps. They don't cover a crash, or what's on the screen.

**It isn't proved that every gap is found, so "None found" is no guarantee.** Finding these is only
tested: losses of weight, changes in one package's weight, missing weights, missing handovers, and
every gap about a seal. Limits has cases in which a loss or a gain is missed.

These are only tested too, for every rule: the wording and the weights in a gap's sentence, the
questions and who's asked, which names a join makes one person, the forms, the diagram, the tables, the
memo, saving, getting back a case that can't be read, and Undo.

**A missing time or signature is never filled in by guesswork.**
- Proved: every blank date or time is a gap, and so is every signature that lacks a tick or a name,
  whatever the other receipts say and whichever names are joined. (A portion is dated and signed for on
  its sampling's box.) A new box starts with no date, time, name or tick. A blank name can't be joined,
  and is never the same person as any other.
- Proved: times are only called out of order if they would be however their blanks were filled. If a
  box is dated before one that leads to it, then it or a box between them is flagged.
- Only tested: which notes, such as "unk", stand for a blank name.

**Portions that outweigh their parent, beyond the stated scale error, are always flagged.** This is
called an excess, and counts what tests used up too.
- Proved: going by each portion's first weight, a box has an excess just if it takes something out, and
  all that's been taken since some weighing is then more than that weighing, beyond the scale errors.
  Nothing on another receipt can hide a portion that's too heavy by itself.
- Proved: if an excess only shows in a portion's later weighings, or in its own portions, there's an
  excess on one of the parent's boxes. Which box, and that it's never a false alarm, are only tested.
- Proved: a weight or a packaging weight that can't be read is a gap. A packaging weight is taken off,
  with both errors added. Without one, a gross weight counts as nothing for a portion and in full for
  its parent, so an excess that holds whatever the packaging weighed is flagged.
- Mostly only tested: reading a typed weight, when its field counts as blank, and when a packaging
  weight counts as given. Every proof about weight relies on those. It's proved that reading never
  crashes or gives a negative weight, and that an error with no unit takes its weight's, for whole
  numbers up to 65,535 written as in "100 mg".

**An item and its portions never come to more than it once weighed, beyond the scale errors, without
a gap.**
- Proved: if the later receipts show that they do, at least one gain or excess puts in doubt the item
  or something that came from it. That may be a different and much smaller one, so it isn't proved that
  each gain is reported.
- Only tested: which box is flagged, that it's flagged once and is never a false alarm, and when the
  parent stays clear.

**A gross weighing never hides or shrinks a loss or gain between two weighings of the contents.**
- Only tested, on drawn cases: that the rest of the change is flagged, and that none is flagged twice.

**Ctrl+Z never changes the case in a way that the Undo button wouldn't.**
- Only tested, in Chromium: the keys against the buttons, in each sort of field.

**A box never shows just part of a result.** It shortens the method, or gives the result up to three
lines of its own, which makes every box taller. One that needs more is left off, and the box points to
Receipts and Test results, which give it in full.
- Only tested, in Chromium: drawn results, on the diagram and in the memo.

**A gap that's closed by joined names or unweighed packaging is always listed as an assumption.**
- Proved: the assumptions are exactly those defined above. A result cites one just if its gap would
  have listed that result, as downstream or as not cleared.
- A gap that's only made smaller, or reaches fewer results, isn't an assumption. So a result can owe its
  "None found" to a Gross tick, and cite nothing.

**A booking limit only ever adds Late bookings.**
- Proved: a box has a Late booking just if it's a seized item's first transfer, both are dated, and the
  wait is more than the limit, whatever any blank time of day was. The gap gives the shortest wait that
  the receipts allow. With a blank limit there's none.
- Proved: setting, changing or clearing the limit adds or removes no other gap and no assumption. A Late
  booking is never an assumption.
- Proved: an arrow's wait is never below zero, and there's none if either end lacks a date or a time.
- Only tested: reading the typed limit, that the other gaps and the assumptions keep their order, and
  the rest of what the arrows show.

**A result that's downstream of a gap, or not cleared by one, never shows "None found".**
- Proved: a result is judged clear just if no gap lists it either way. A loss or gain fails to clear
  exactly the tests between its two weighings, as defined above, and no other gap fails to clear any.
- Only tested: which two weighings a loss or gain compares.

**A gap affects only the item concerned and portions taken from it afterward.**
- Proved: the results downstream of a gap are exactly the tests that the arrows lead to from its box.
  There are two exceptions, which both list fewer. An item that's left unsealed is in doubt from its
  next box. An excess that only shows later may put in doubt just portions taken there or afterward.
  So nothing on an earlier box, the item's parent or another seizure is downstream.
- Proved: a loss or gain only touches its own item from the box of the earlier weighing on, and
  portions taken there or later. It never lists a result as both downstream and not cleared.
- Proved: each portion can be traced to its sampling, in any case that's opened, and after a box is
  added, moved or deleted.
- Only tested: when an excess that only shows later spares the parent, that a Delete takes only what
  came from its box, and that typing in a form never cuts a portion off from its sampling.

## Where the brief was silent

- A scale error that can't be read counts as zero, and the gap then says so. Stated ones are added
  together. One that's larger than its weight is believed, and isn't a gap, but the form warns of it
  unless the weight is zero.
- Weights are in g, mg or kg, or in g if they have no unit, and are compared as they're written.
  A witness is asked whether any packaging was on the scale for a weight that isn't marked gross.
- A packaging weight with no unit is in g. Unticking Gross drops it, and Undo brings it back.
- A weight left at a sampling or a test is of the package that goes on from there, as a seizure's or a
  portion's weight is. A broken or changed seal isn't a resealing, and an unreadable one is.
- Once a change is flagged at a gross weighing, later gross weighings of that package are held to it,
  and not to those before it.
- A gain and then an equal loss in one package leave nothing to take off a later loss in its contents.
  A change the other way is never added on. If a weighing shows one change in several ways, the
  largest figure is given.
- The scale errors for a gain after an excess are those of both weighings and of what was taken, as for
  any gain. A gain in the package from before the excess isn't taken off it. But once the contents are
  flagged as heavier, they're held to that new weight, even if a later box has an excess by the old one.
- If a portion's only growth is in its package, that spares its parent only from an excess that's no
  larger.
- For assumptions, a loss and a gain are two kinds of gap, and every excess is of one kind. The grams
  that are put down to packaging are those of the gap that there would be.
- A person is called by the first name that was joined, until you choose another. Taking one name out
  leaves the rest joined. A joined name that's no longer on a receipt stays under People with its
  person, and is left out of headings.
- A gap starts at the box where it first shows. A loss or gain compares a weighing with the nearest
  earlier one that it disagrees with. If that one is gross, a weighing of the contents before it is used
  where it shows a larger change. The diagram marks what's downstream, and not what isn't cleared.
- An item left unsealed is in doubt from its next box. A portion that outgrows its parent only after
  it's taken is in doubt from where it grew, and its parent isn't. If there would be an excess without
  that growth, the doubt starts at the parent's box.
- A gain that only shows in a portion's later weights isn't reported if a gain or an excess is
  flagged on the parent since the earlier weighing. It leaves out what the portion weighed once it
  had a gain or an excess of its own, so one that's 8 g and then 50 g counts as 8 g. The same
  weighing can be a loss by the portions' first weights and a gain by their later ones.
- Names match word by word, whatever their case, periods and commas. So "Paul A. Smith" isn't "Paula
  Smith". Seals match whatever their case, spaces, hyphens and #.
- In names, seals and weights, every kind of space is a space, every hyphen, dash or minus sign is a
  hyphen, and a curly apostrophe is a straight one. Zero-width spaces, soft hyphens and other invisible
  characters are ignored. Boxes, receipts and sentences keep what was typed, and People lists names that
  look alike once. If an older case joined two such names to different people, those are now one.
- A name or a seal is blank if it has no letter or digit, or has a question mark or a note such as
  "unk", "none", "not recorded" or "illegible" anywhere in it. "N/A", "nil", "no one", "blank" and
  "TBD" only count by themselves. The lists are in site/src/rules/step.stet, and any other wording
  passes for a name.
- A weight is only blank if its field looks empty. A dash or "N/A" there is reported as unreadable.
- Times are compared as they're written, with no time zones.
- Questions about a receipt that names nobody go to the "Custodian of records".
- If another tab changes the case while Delete or Replace is asking, nothing is removed.
- A gap can't be dismissed, and items can't be merged.

## Stet's parts

It uses the look, data_table, panes, gestures, undo, zoomable's buttons, uploads' file button, icons,
dialog, toasts, tabs, menus, tooltips, shortcuts and combobox. These might have fitted, and were left:

- **Zoomable's frame** scales to the whole picture, so the boxes would shrink as a case grew.
  extra/gestures keeps them readable.
- **sortable** orders lists, and these boxes sit on a branching grid where a drag pans. A box has
  Move up and Move down.
- **tree_view** would repeat what the diagram shows.
- **combobox's MultiSelect** could pick names to join, but the People table already lists them to tick.

## The code

In site/src, rules/ has the case and its checks, and report/ puts their findings into words. Neither
has any state. desk.stet holds the open case, and diagram/, panels/ and screens/ draw it.
salvage.stet has the stored cases that can't be read. In rules/, amounts.stet and shape.stet only define
what the claims mean, and proofs/ has the longer lemmas. To read the proofs, start at the claims of
`audit`, `review` and `closed_gaps`.
