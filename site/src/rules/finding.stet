import ./case { Case, Hours, Spot }
import ./custody { runs_backward }
import ./ledger { Entry }
import ./reach { reaches }
import ./step { Signer, Step }
import ./weight { Weight, Written, total }
import ./weight_specs { at_least }

pub type Role = giver | keeper

pub fn Role.signer(self, step: Step) -> Signer {
  if self == :giver { step.giver } else { step.keeper }
}

pub fn Role.label(self, step: Step) -> Text {
  if self == :giver { "Released by" } else { step.kind.keeper_label }
}

// `last` is the earlier step that this one disagrees with.
pub type Problem =
  | missing_time
  | out_of_order(last: Spot)
  | late_booking(Delay)
  | missing_signature(Role)
  | missing_handover(last: Spot)
  | changed_seal(last: Spot)
  | unrecorded_seal(last: Spot)
  | broken_seal
  | unreadable_seal
  | left_unsealed
  | missing_weight
  | unreadable_weight(written: Text)
  | unreadable_packaging(Written)
  | changed_weight(Change)
  | overweight(Excess)
  | overweight_later(Excess)  // It only shows once the portions' later weighings are counted.

pub fn Problem.is_growth(self) -> Bool {
  match self {
    :changed_weight(change) => change.is_gain()
    :overweight(_) | :overweight_later(_) => true
    else => false
  }
}

// The wait from a seizure to its item's first transfer. It `is_at_least` so long if either has no
// time of day.
pub data Delay { seizure: Spot, minutes: Int, is_at_least: Bool, limit: Hours }

// A weighing, and the amounts taken out after it, which by the step `at` come to more. The
// difference `is_at_least` so much if packaging that nobody weighed could make it larger.
pub data Excess { at: Spot, parent: Entry, taken: List<Entry>, is_at_least: Bool }

pub fn Excess.total(self) -> Weight { total(@taken.map(entry => entry.weight)) }
pub fn Excess.difference(self) -> Weight { @total().minus(@parent.weight) }

// The portions that were taken after the weighing, whether or not they count for anything.
pub fn Excess.portions(self, case: Case) -> List<Int> {
  steps_after(@parent, @at.position + 1).flat_map(spot => case.portions(spot))
}

// Two weighings of an item that disagree, and all that was taken out between them.
// loss_or_gain.stet has the rule that finds one.
pub data Change {
  before: Entry,
  taken: Weight,
  now: Entry,
  basis: Basis,
  start: Entry,  // Only the gaps after this can be part of the same change.
  remainder: Weight,  // What there should be once `taken` is out.
  already_flagged: Weight = Weight {},  // The part of the change that's an earlier gap.
  later: List<Entry> = [],  // The weights that show a portion to be more than its first.
}

// A change is `at_least` so much if packaging that nobody weighed could make it larger. One of
// `one_package` compares gross weights as they stand, and one `after_excess` is a gain from
// nothing.
pub type Basis = contents | at_least | one_package | after_excess

pub fn Change.new(before: Entry, taken: Weight, now: Entry, basis: Basis) -> Change {
  Change { before, taken, now, basis, start: before, remainder: before.weight.minus(taken) }
}

pub fn Change.is_gain(self) -> Bool { @now.weight.exceeds(@before.weight.minus(@taken)) }

// What the later weighing should have been.
pub fn Change.expected(self) -> Weight {
  if @is_gain() { @remainder.plus(@already_flagged) } else { @remainder.minus(@already_flagged) }
}

// How much was gained or lost.
pub fn Change.difference(self) -> Weight {
  if @is_gain() { @now.weight.minus(@expected()) } else { @expected().minus(@now.weight) }
}

// The steps at which something could have been taken out between the two weighings.
pub fn Change.span(self) -> List<Spot> { steps_after(@before, @now.next_step()) }

// The portions that were taken between the two weighings.
pub fn Change.portions(self, case: Case) -> List<Int> {
  @span().flat_map(spot => case.portions(spot))
}

fn steps_after(weighing: Entry, end: Int) -> List<Spot> {
  first = weighing.next_step()
  List.filled_by(end - first, offset => Spot { ..weighing.at, position: first + offset })
}

// A gap in the paperwork. It shows on the receipt `at`, and its doubt spreads from `starts`.
pub data Finding { at: Spot, problem: Problem, starts: List<Spot> }

pub fn Finding.new(at: Spot, take problem: Problem) -> Finding {
  Finding { at, problem, starts: [at] }
}

// Whether this is a gain or an excess that puts the item in doubt from that entry of its ledger.
pub fn Finding.is_growth_at(self, entry: Entry) -> Bool {
  claim result == grows_at(self, entry)

  match @problem {
    :changed_weight(change) => change.now.is_same_field(entry) and change.is_gain()
    :overweight(_) | :overweight_later(_) => entry.is_taken() and @starts == [entry.at]
    else => false
  }
}

// The receipts to lay side by side to see the gap, earliest first, and then any of its portions'.
pub fn Finding.receipts(self) -> List<Spot> {
  earlier = match @problem {
    :out_of_order(last) | :missing_handover(last) => last
    :changed_seal(last) | :unrecorded_seal(last) => last
    :late_booking(delay) => delay.seizure
    :changed_weight(change) => change.before.at
    :overweight(excess) | :overweight_later(excess) => excess.parent.at
    else => @at
  }

  var receipts: List<Spot> = if earlier == @at { [@at] } else { [earlier, @at] }
  if @problem is :changed_weight(change) {
    for entry in change.later {
      if not receipts.has(entry.at) { receipts.push(entry.at) }
    }
  }

  receipts
}

// These two say for a claim what `is_growth` and `is_growth_at` do, with sums that can't overflow.
pub spec fn is_gain_or_excess(problem: Problem) -> Bool {
  :changed_weight(change) = problem else return problem is :overweight(_) | :overweight_later(_)
  (before, taken, now) = (change.before.weight, change.taken, change.now.weight)
  at_least(now) + taken.micrograms - before.micrograms > taken.error + before.error
}

pub spec fn grows_at(finding: Finding, entry: Entry) -> Bool {
  is_gain_or_excess(finding.problem)
    and if finding.problem is :changed_weight(change) {
      change.now.is_same_field(entry)
    } else {
      entry.is_taken() and finding.starts == [entry.at]
    }
}

// Whether a finding is at the box where it shows, and its doubt starts where it should.
pub spec fn is_placed(finding: Finding, case: Case) -> Bool {
  at = finding.at
  case.has(at) and match finding.problem {
    :left_unsealed => finding.starts == [at.next()] and case.has(at.next())
    :changed_weight(change) => finding.starts == [at]
      and at == change.now.at
      and change.before.at.item == at.item
      and change.before.at.position <= at.position
    :overweight(excess) => finding.starts == [at] and at == excess.at
    :overweight_later(excess) => finding.starts == [at] and at == excess.at
      or finding.starts.size > 0
        and at.item == excess.at.item
        and at.position <= excess.at.position
        and every start in finding.starts { is_in_later_portion(case, at, start) }
    :out_of_order(last) => finding.starts == [at] and runs_backward(case, last, at)
    else => finding.starts == [at]
  }
}

pub spec fn is_in_later_portion(case: Case, at: Spot, start: Spot) -> Bool {
  case.has(start) and start.item > at.item and reaches(case, at, start)
}
