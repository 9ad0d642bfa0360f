# Evidence Custody Diagram

This page is for a defense team with a stack of custody receipts. You draw each seizure, transfer,
sampling and test as a box. The page finds the gaps in the paperwork, lists the test results that
depend on each, and drafts questions for each witness. It has no server, and nothing leaves the browser.

## Using it

The page is written in Stet, whose pages are experimental, and has only been tried in Chromium. With Stet
and Node 22.15 or later, run this in the project's folder, and open the address that it prints:

    stet run --watch

It opens on a made-up case with six gaps, and you can choose one to trace what depends on it.

### An example

Choose **New case**, and then **Draw the first seizure**. Copy the first column into the form. Choose
**+ Transfer** at the foot of the form for the second, and **+ Test** for the third. Tick **Signed**
beside each name, leave the other fields blank, and choose **Done**.

| Seizure | Transfer | Test |
|-|-|-|
| Page: 1 | Page: 2 | Page: 3 |
| Item number: 1 | | Method: GC-MS |
| | | Result: Cocaine |
| Date: March 2, 2026 | Date: March 2, 2026 | Date: March 3, 2026 |
| Time: 9:00 AM | Time: 11:00 AM | Time: 10:00 AM |
| | Released by: Ann Lee | |
| Seized by: Ann Lee | Received by: Bo Chen | Tested by: Bo Chen |
| Sealed as: A-1 | Seal found: A-7 | Seal found: A-7 |

The list beside the diagram now has one gap, a **Changed seal**, with the result that's downstream of it:

> Item 1 bore seal A-1 after the seizure (p. 1), but A-7 at the transfer (p. 2). No resealing is
> recorded in between.
>
> GC-MS of Item 1: Cocaine (p. 3)

**Questions** has one for each witness:

> **Ann Lee.** Item 1 is recorded in your hands under seal A-1 (p. 1). Did you open or reseal it after
> that?
>
> **Bo Chen.** You recorded seal A-7 on Item 1 (p. 2). You can't say from your own knowledge what became
> of seal A-1, can you?

**Test results** says "Downstream of a gap: 1 of 1", and lists gap 1 beside the GC-MS.

### Your own case

1. Copy in what each receipt says, and leave its blanks blank. Changes are kept as you type.
2. Add the next box from a form, or with the **+** under a box. A sampling also offers **Portion**, which
   starts a column of its own.
3. Tick **Gross** beside a weight that includes packaging, and join one person's names under **People**.
4. To flag items that were handed in late, set a **Booking limit** above the list of gaps.
5. Proofread under **Receipts**, read the **Questions** and **Test results**, and print the **Memo**.

Drag or scroll to move around, and pinch or hold Ctrl to zoom. Escape closes a box. The browser keeps one
case at a time, unencrypted, so use **Save file** and **Open file** to keep others.

## What's proved, and what's only tested

**It isn't proved that every gap is found, so "None found" beside a result is no guarantee.** Finding
these is only tested: losses of weight, changes in one package's weight, missing weights, missing
handovers, and every gap about a seal. [Limits](#limits) has cases in which a loss or a gain is missed.

The proofs run from the boxes to the list of gaps, and don't cover a crash or what's on the screen. So
these are only tested too: the wording and the weights in a gap's sentence, the questions and who's asked,
which names a join makes one person, the forms, the diagram, the tables, the memo, saving, getting back a
case that can't be read, and Undo.

The rules in bold must always hold. [The rules](#the-rules) explains their terms.

**A missing time or signature is never filled in by guesswork.**
- It's proved that every blank date or time is a gap, and so is every signature that lacks a tick or a
  name, whatever the other receipts say and whichever names are joined. A new box starts with no date,
  time, name or tick. A blank name can't be joined, and is never the same person as any other.
- It's proved that times are only called out of order if they would be however their blanks were filled.
  If a box is dated before one that leads to it, then it or a box between them is flagged.
- Which notes, such as "unk", stand for a blank name is only tested.

**Portions that outweigh their parent, beyond the stated scale error, are always flagged.** This is called
an excess, and counts what tests used up too.
- It's proved that, going by each portion's first weight, a box has an excess just if it takes something
  out, and all that's been taken since some weighing is then more than that weighing, beyond the scale
  errors. Nothing on another receipt can hide a portion that's too heavy by itself.
- It's proved that if an excess only shows in a portion's later weighings, or in its own portions, there's
  an excess on one of the parent's boxes. Which box, and that it's never a false alarm, are only tested.
- It's proved that a weight or a packaging weight that can't be read is a gap, that a packaging weight is
  taken off with both errors added, and that without one, an excess is flagged if it holds whatever the
  packaging weighed.
- Every proof about weight relies on how a typed weight is read, when its field counts as blank, and when
  a packaging weight counts as given. Those are mostly only tested. It's proved that reading never crashes
  or gives a negative weight, and that an error with no unit takes its weight's, for whole numbers up to
  65,535 written as in "100 mg".

**An item and its portions never come to more than it once weighed, beyond the scale errors, without a
gap.**
- It's proved that if the later receipts show that they do, at least one gain or excess puts in doubt the
  item or something that came from it. That may be a different and much smaller one, so it isn't proved
  that each gain is reported.
- Which box is flagged, that it's flagged once and is never a false alarm, and when the parent stays clear
  are only tested.

**A gap affects only the item concerned and portions taken from it afterward.**
- It's proved that the results downstream of a gap are exactly the tests that the arrows lead to from its
  box. Two kinds list fewer: an item left unsealed is in doubt from its next box, and an excess that only
  shows later may put in doubt just portions taken there or afterward. So nothing on an earlier box, the
  item's parent or another seizure is downstream.
- It's proved that a loss or gain only touches its own item from the box of the earlier weighing on, and
  portions taken there or later. It never lists a result as both downstream and not cleared.
- It's proved that each portion can be traced to its sampling, in any case that's opened, and after a box
  is added, moved or deleted.
- It's only tested that a Delete takes just what came from its box, that typing in a form never cuts a
  portion off from its sampling, and when an excess that only shows later spares the parent.

**A result that's downstream of a gap, or not cleared by one, never shows "None found".**
- It's proved that a result is judged clear just if no gap lists it either way. A loss or gain fails to
  clear exactly the tests between its two weighings, and no other gap fails to clear any.
- Which two weighings a loss or gain compares is only tested.

**A gap that's closed by joined names or unweighed packaging is always listed as an assumption.**
- It's proved that the assumptions are exactly those [defined below](#assumptions). A result cites one
  just if its gap would have listed that result, as downstream or as not cleared.

**A booking limit only ever adds Late bookings.**
- It's proved that the Late bookings are exactly those [defined below](#times), each with the shortest
  wait that the receipts allow. With a blank limit there are none.
- It's proved that setting, changing or clearing the limit adds or removes no other gap and no assumption,
  and that a Late booking is never an assumption.
- It's proved that an arrow's wait is never below zero, and that there's none if either end lacks a date
  or a time.
- Reading the typed limit, that the other gaps and the assumptions keep their order, and the rest of what
  the arrows show are only tested.

Three more rules are only tested:
- **A gross weighing never hides or shrinks a loss or gain between two weighings of the contents.** Drawn
  cases check that the rest of the change is flagged, and that none is flagged twice.
- **Ctrl+Z never changes the case in a way that the Undo button wouldn't.** The keys are tried against the
  buttons in Chromium, in each sort of field.
- **A box never shows just part of a result.** Drawn results are tried in Chromium, on the diagram and in
  the memo.

## The rules

### Gaps and results

- A gap starts at the box where it first shows. It can't be dismissed, and items can't be merged.
- A result is **downstream** of a gap if the arrows lead to it from there. The diagram marks these.
- A result is **not cleared** by a loss or gain if it's from a box strictly between the boxes of the two
  weighings, or from anything that came of a portion taken at one, since the receipts don't say when the
  weight changed. The diagram doesn't mark these.
- A result that's neither shows "None found".
- Questions about a receipt that names nobody go to the "Custodian of records".

### Names and signatures

- A **Missing signature** is a blank name or signature. A portion is dated and signed for on its
  sampling's box.
- A **Missing handover** is an item that's released, sampled or tested by someone other than whoever last
  had it.
- Names match word by word, whatever their case, periods and commas. So "Paul A. Smith" isn't "Paula
  Smith". The page never joins names itself, so "D. Reyes" isn't "Dana Reyes" until you join them, under
  People or from a Missing handover.
- Joined names are one person in every check. Their questions go under one heading, which gives the other
  spellings. A person is called by the first name that was joined, until you choose another.
- Joining A to B, and B to C, joins all three. Taking one name out leaves the rest joined.
- A join belongs to the spelling, so it doesn't follow a name that's retyped as another. A joined name
  that's no longer on a receipt stays under People with its person, and is left out of headings.

### Times

- A **Missing time** is a blank date or time of day. Times are taken as they're written, to the minute,
  with no time zones or daylight saving.
- **Times are out of order** at a box that's dated before one that leads to it, unless a box between them
  is dated earlier still. So with a seizure on March 10, a transfer on March 5 and a test on March 7, just
  the transfer is flagged, and the test is downstream of it.
- An arrow shows the time from one box to the next, as in "2 d 3 h 15 min", "12 d" or "0 min". A portion
  counts from its sampling, so the arrow into its box shows nothing. Nor does an arrow to a box that's
  dated earlier, or one with a blank date or time of day at either end.
- The booking limit is a whole number of hours from 1 to 9999. It's blank at first, which means no limit.
  Anything else gets a warning, and means no limit too. The memo states the limit, or that there's none.
- A **Late booking** is a seized item's first transfer that comes more than the limit after its seizure.
  Later transfers, portions and items that are never transferred have none. The gap gives the wait, the
  limit and both pages, and whoever seized the item is asked where it was kept.
- If the seizure or the transfer has no time of day, the booking is late just if it would be at any time
  that day, and the wait is "at least" so long. If either has no date, there's only the Missing time, and
  no other receipt stands in for it.

### Seals

- It's a gap if the seal that's found isn't the last one recorded (**Changed seal**), is broken (**Broken
  seal**) or isn't given (**Seal not recorded**). Seals match whatever their case, spaces, hyphens and #.
- An **Unreadable seal** is a transfer's new seal that counts as blank, but has a digit, a question mark,
  "illegible", "not legible", "unreadable", "not readable" or "redacted" in it. The next box isn't held to
  any earlier number, and isn't flagged if it gives none. Any other blank there, such as "N/A", means that
  the item wasn't resealed.
- There's **No record of sealing** if an item goes on with no new seal after it's seized, split off,
  sampled or tested, unless the same person samples or tests it that day and finds no new seal number on
  it.

### Blanks and pasted text

- A name or a seal is blank if it has no letter or digit, or has a question mark or a note such as "unk",
  "none", "not recorded" or "illegible" anywhere in it. "N/A", "nil", "no one", "blank" and "TBD" only
  count by themselves. The lists are in site/src/rules/typed_text.stet, and any other wording passes for a
  name.
- In names, seals and weights, every kind of space is a space, every hyphen, dash or minus sign is a
  hyphen, and a curly apostrophe is a straight one. Zero-width spaces, soft hyphens and other invisible
  characters are ignored. People lists names that look alike once.
- Boxes, receipts and sentences keep what was typed, even for names that are joined or look alike.

### Weights and packaging

- Weights are in g, mg or kg, and are compared as they're written. A weight or a packaging weight with no
  unit is in g, and a scale error with no unit is in its weight's unit.
- Stated scale errors are added together, and one that isn't stated is zero. So is one that can't be read,
  and the gap then says so. One that's larger than its weight is believed, and isn't a gap, but the form
  warns of it unless the weight is zero.
- An **Unreadable weight** is a weight or a packaging weight that can't be read, or a packaging weight
  that's more than its gross weight. Such a packaging weight counts as not given. A weight is only blank
  if its field looks empty, so a dash or "N/A" there is unreadable.
- An item with no starting weight has a **Missing weight** if it, its parent or a portion is weighed
  elsewhere. A gross weight counts as a starting weight.
- Any weight but "Used up" can be marked gross. An unmarked one is the contents alone, though a witness is
  asked whether any packaging was on the scale. Unticking Gross drops the packaging weight.
- With a packaging weight, every check uses the difference, with both errors added. Without one, the
  contents could be anything from nothing up to the gross weight plus its error. A loss, gain or excess is
  then flagged just when it holds throughout that range, as "at least" so much. For an excess, that counts
  a portion as nothing, and its parent in full.

### Losses and gains

An **Unexplained loss** or **gain** is a weighing that differs from an earlier one, less what was taken
out, by more than their scale errors together. Small changes add up. A weighing is compared with the
nearest earlier one that it disagrees with. Each change is reported once, and if a weighing shows one
change in several ways, the largest figure is given.

**What was taken out.** For a loss, a portion counts as its first weight. For a gain, it counts as the
least that its weighings, its tests and its own portions show it weighed, and an amount that's within its
own error doesn't count. So the same weighing can be both a loss and a gain.
- What a portion weighed once it had a gain or an excess of its own is left out, so one that's 8 g and
  then 50 g counts as 8 g.
- A gain that only shows in a portion's later weights isn't reported if a gain or an excess is flagged on
  the parent since the earlier weighing.

**One package.** Two gross weighings of an item that wasn't sampled, tested or resealed between them are
of one package. They're also compared as they stand, unless both give a packaging weight.
- A transfer's weighing comes before its resealing. A weight left at a sampling or a test is of the
  package that goes on from there, as a seizure's or a portion's weight is.
- A broken or changed seal isn't a resealing, and an unreadable one is.
- Once a change is flagged at a gross weighing, later gross weighings of that package are held to it, and
  not to those before it.

**Gross weights in between.** A change between two weighings of the contents is flagged in full, whatever
gross weights lie between, and their scale errors don't count. So if the nearest weighing that disagrees
is gross, a weighing of the contents before it is used where it shows a larger change.
- All that's taken off is what's flagged in between in the same direction, and wasn't made up again. So
  30 g, 32 g gross, 29 g gross and then 20 g are losses of 3 g and 7 g. If it's back at 32 g gross before
  the 20 g, the last loss is 10 g.
- A change the other way is never added on. A gain and then an equal loss in one package leave nothing to
  take off a later loss in its contents.

**After an excess.** An excess leaves nothing, so whatever the item next weighs is a gain as well, unless
it's gross with no packaging weight.
- It has to be beyond the scale errors of both weighings and of what was taken, as any gain does.
- A gain in the package from before the excess isn't taken off it. But once the contents are flagged as
  heavier, they're held to that new weight, even if a later box has an excess by the old one.

### Excesses

- An item has an excess, shown as **Portions outweigh parent** or **Too much used up**, if its portions
  and what tests used come to more than an earlier weighing. The portions' later weighings, and portions
  of portions, count too.
- A portion that outgrows its parent only after it's taken is in doubt from where it grew, and its parent
  isn't. If there would be an excess without that growth, the doubt starts at the parent's box.
- If a portion's only growth is in its package, that spares its parent only from an excess that's no
  larger.

### Assumptions

- An assumption is a gap that the case would have if no names were joined and each gross weight with no
  packaging weight were unmarked, where no gap of its kind is left at that box and weighing. A loss and a
  gain are two kinds, and every excess is of one kind.
- Assumptions are lettered, listed beside the diagram and in the memo, and not counted as gaps. The grams
  that are put down to packaging are those of the gap that there would be.
- A result that the gap would have put downstream, or not cleared, cites the assumption, even beside "None
  found". Whoever recorded each gross weight involved is asked what the packaging weighed.

### Results on boxes, Undo and saving

- To fit a result, a box shortens the method, or gives the result up to three lines of its own, which
  makes every box taller. A result that needs more is left off, and the box points to Receipts and Test
  results, which give it in full.
- Ctrl+Z and Ctrl+Shift+Z do just what Undo and Redo do, even in a field. In the search under Receipts,
  they only change the search.
- All that's typed in one visit to a field is one step for Undo. But Undo brings back a booking limit that
  was erased, even if it had only just been typed.
- Joins, Gross ticks, packaging weights and the booking limit are saved with the case, and Undo covers
  them. Cases from before the page had them open with none. If an older case joined two names that look
  alike to different people, those are now one person.
- If a stored case can't be read, the page opens the example and offers the stored text as a download.
  Each such text stays on offer until you discard it.
- If another tab changes the case while Delete or Replace is asking, nothing is removed.

## Limits

What you type can be taken the wrong way:
- "tape" passes for a seal, and "Officer" for a person. So "tape" on two receipts is one seal.
- "no" and "not resealed" pass for seal numbers, which can hide a gap or make a false Changed seal. Leave
  the field blank.
- A partly legible seal such as "A-10?1" counts as blank under Seal found, Sealed as or a new seal after a
  sampling or a test. The witness is then told that none was recorded, which the receipt contradicts, and
  if the same person tests the item that day there may be no gap.
- Someone called Na needs a first name or a title, or the name counts as blank.
- A note beside a real name can make it blank, as in "Det. Ana Ruiz, Missing Persons" or "Ofc. Reyes
  (badge illegible)". That gives a false Missing signature, hides a Missing handover, and the person is
  asked nothing. Put such words under Notes.
- A bare scale error of "5" beside "1.2 kg" is 5 kg, and can hide a gap. The form shows which unit it
  takes.
- In a US browser, Time is a 12-hour field, so typing 2240 can store 02:24. Check it on the box.

A result can show "None found" though a weight puts it in doubt:
- Packaging can be any part of a gross weight, so 1 kg gross and then 1 g is an assumption, and no gap.
- A loss isn't a gap if the box that it's at depends on what the packaging weighed. So if 60 g gross is
  taken from 100 g, 40 g is left and the portion is tested at 2 g, the 58 g is only an assumption.
- A gap that's only made smaller, or reaches fewer results, isn't an assumption. So a result can owe its
  "None found" to a Gross tick, and cite nothing.
- A rough weighing can stand in for a better one before it. With 30 ± 0.01 g, a test, 29 ± 5 g and then
  20 ± 0.01 g, the loss is counted from the 29 g, and the test is cleared. Likewise a gain over several
  gross weights alone is counted from the nearest.
- An excess casts no doubt on earlier portions or tests. If two samplings each take 8 g from 10 g, the
  first portion is clear, and so is a test of 10 g from which 50 g is taken later.
- A test with no weights isn't a gap, even if nothing was left to test.

The diagram doesn't show everything, so check the memo's diagrams before you hand it on. These faults
don't touch the memo's text:
- A box cuts a long description, name or seal short, and Receipts leaves out the description.
- Where a diagram runs onto a second printed page, boxes can overlap and hide a seal or an arrow, and a
  flag can be left under the wrong box. Long results and gross weights make a diagram taller.
- A wide diagram is shrunk to one page's width, so with 12 portions it's too small to read.

## The code

    stet test       # needs Chromium
    stet prove
    stet release    # writes the site to site/dist

In site/src, rules/ has the case and its checks, and report/ puts their findings into words. Neither has
any state. desk.stet holds the open case and its Undo steps, and diagram/, panels/ and screens/ draw it.
salvage.stet has the stored cases that can't be read.

| In rules/ | What it has |
|-|-|
| case, step, people, weight | The case as it's saved: its items, boxes, joins and weights |
| typed_text | How names, seals, notes for a blank and pasted text are read |
| audit, finding | The list of every gap, and what describes one |
| custody, seals, waiting, missing_weight | The checks that compare no weights |
| weight_checks, ledger | The checks that do, run in turn on each item's list of weighings and amounts taken |
| loss_or_gain | The whole rule for a loss or gain |
| excess, later_excess | An excess in a ledger, and one that only shows in portions' later weights |
| ungrown | What each portion weighed before it grew |
| reach, assumed | The results that a gap reaches, and the gaps that are only closed by an assumption |
| weight_specs, shape, proofs/ | What the claims mean, and the longer lemmas. None of it runs |

To read the proofs, start at the claims of `audit`, `review` and `closed_gaps`. Tests sit beside their
subject, and share rules/helpers.tests and page_helpers.tests. readme.tests runs the example above. Keep
each spec function and slow model apart from the code that it checks, or one slip would change both.

### Stet's parts

The page uses the look, data_table, panes, gestures, undo, zoomable's buttons, uploads' file button, icons,
dialog, toasts, tabs, menus, tooltips, shortcuts and combobox. These might have fitted, and were left:

- **Zoomable's frame** scales to the whole picture, so the boxes would shrink as a case grew.
  extra/gestures keeps them readable.
- **sortable** orders lists, and these boxes sit on a branching grid where a drag pans. A box has Move up
  and Move down.
- **tree_view** would repeat what the diagram shows.
- **combobox's MultiSelect** could pick names to join, but the People table already lists them to tick.
