import ./case { Case, Hours, Spot }
import ./custody { runs_backward }
import ./ledger { Entry }
import ./reach { reaches }
import ./step { Signer, Step }
import ./weight { Weight, Written, total }
import ./weight_specs { at_least }

pub type Role = giver | keeper

pub fn Role.signer(self, step: Step) -> Signer {
  if self == :giver { step.giver } else { step.keeper }
}

pub fn Role.label(self, step: Step) -> Text {
  if self == :giver { "Released by" } else { step.kind.keeper_label }
}

// `last` is the earlier step that this one disagrees with.
pub type Problem =
  | missing_time
  | out_of_order(last: Spot)
  | late_booking(Delay)
  | missing_signature(Role)
  | missing_handover(last: Spot)
  | changed_seal(last: Spot)
  | unrecorded_seal(last: Spot)
  | broken_seal
  | unreadable_seal
  | left_unsealed
  | missing_weight
  | unreadable_weight(written: Text)
  | unreadable_packaging(Written)
  | changed_weight(Change)
  | overweight(Excess)
  | overweight_later(Excess)  // It only shows once the portions' later weighings are counted.

pub fn Problem.is_growth(self) -> Bool {
  match self {
    :changed_weight(change) => change.is_gain()
    :overweight(_) | :overweight_later(_) => true
    else => false
  }
}

// The wait from a seizure to its item's first transfer. It `is_at_least` so long if either has no
// time of day.
pub data Delay { seizure: Spot, minutes: Int, is_at_least: Bool, limit: Hours }

// A weighing, and the amounts taken out after it, which by the step `at` come to more. The
// difference `is_at_least` so much if packaging that nobody weighed could make it larger.
pub data Excess { at: Spot, parent: Entry, taken: List<Entry>, is_at_least: Bool }

pub fn Excess.total(self) -> Weight { total(@taken.map(entry => entry.weight)) }
pub fn Excess.difference(self) -> Weight { @total().minus(@parent.weight) }

// The portions that were taken after the weighing, whether or not they count for anything.
pub fn Excess.portions(self, case: Case) -> List<Int> {
  steps_after(@parent, @at.position + 1).flat_map(spot => case.portions(spot))
}

// Two weighings of an item that disagree, and all that was taken out between them. If that counts a
// portion as more than its first weight, `later` has the weights that show how heavy it was.
// `reported` is how much of the same loss or gain is flagged at an earlier weighing, and still
// stands. If an excess left nothing, `emptied_by` is the last amount that was taken.
pub data Change {
  before: Entry,
  taken: Weight,
  now: Entry,
  basis: Basis,
  later: List<Entry> = [],
  reported: Weight = Weight {},
  emptied_by: Entry? = none,
}

// A change is `at_least` so much if packaging that nobody weighed could make it larger. One of
// `one_package` compares gross weights as they stand.
pub type Basis = contents | at_least | one_package

pub fn Change.is_gain(self) -> Bool { @now.weight.exceeds(@before.weight.minus(@taken)) }

pub fn Change.expected(self) -> Weight {
  var rest = @before.weight.minus(@taken)
  if @emptied_by is not none { (rest.micrograms, rest.places) = (0, 0) }
  if @is_gain() { rest.plus(@reported) } else { rest.minus(@reported) }
}

// What's left of this change once those that were reported since its earlier weighing are allowed
// for, or none if that's within the scale errors.
pub fn Change.beyond(self, reported: [Change]) -> Change? {
  claim if result is some(rest) { rest.before == @before and rest.now == @now }

  rest = Change { ..self, reported: @still_standing(reported) }
  if rest.difference().micrograms > rest.difference().error { rest } else { none }
}

// How much of this change was reported at a weighing in between, and wasn't made up again.
fn Change.still_standing(self, reported: [Change]) -> Weight {
  (is_gain, is_of_contents) = (@is_gain(), @is_of_contents())
  start = @emptied_by else @before
  var net = Weight {}, last = start
  for other in reported {
    if not other.now.is_after(start) { continue }
    if other.is_gain() != is_gain {
      // One that's measured from further back may have been over by the earlier weighing. But that
      // doubt mustn't shrink a change in the contents.
      is_within = not start.is_after(other.before)
      if is_within or is_of_contents and net.micrograms > 0 { net = net.minus(other.difference()) }
    } else if not other.now.is_same_field(@now) {
      // Nor must one that only undoes a change the other way, as from 40 g to 43 g and back.
      undoes = is_of_contents and not last.is_after(other.before)
      if net.micrograms < 0 and not undoes { net = Weight {} }
      net = net.plus(other.difference())
    }

    last = other.now
  }

  if net.micrograms <= 0 { return Weight {} }

  // Two weighings of the contents settle the total, however rough the scales between them were.
  if is_of_contents {
    return Weight { micrograms: net.micrograms, places: net.places }
  }

  Weight { ..net, includes_packaging: false }
}

fn Change.is_of_contents(self) -> Bool {
  @basis != :one_package
    and not @before.weight.includes_packaging
    and not @now.weight.includes_packaging
}

// The steps at which something could have been taken out between the two weighings.
pub fn Change.span(self) -> List<Spot> { steps_after(@before, @now.next_step()) }

// The portions that were taken between the two weighings.
pub fn Change.portions(self, case: Case) -> List<Int> {
  @span().flat_map(spot => case.portions(spot))
}

fn steps_after(weighing: Entry, end: Int) -> List<Spot> {
  first = weighing.next_step()
  List.filled_by(end - first, offset => Spot { ..weighing.at, position: first + offset })
}

// How much was gained or lost.
pub fn Change.difference(self) -> Weight {
  if @is_gain() { @now.weight.minus(@expected()) } else { @expected().minus(@now.weight) }
}

// A gap in the paperwork. It shows on the receipt `at`, and its doubt spreads from `starts`.
pub data Finding { at: Spot, problem: Problem, starts: List<Spot> }

pub fn Finding.new(at: Spot, take problem: Problem) -> Finding {
  Finding { at, problem, starts: [at] }
}

// Whether this is a gain or an excess that puts the item in doubt from that entry of its ledger.
pub fn Finding.is_growth_at(self, entry: Entry) -> Bool {
  claim result == grows_at(self, entry)

  match @problem {
    :changed_weight(change) => change.now.is_same_field(entry) and change.is_gain()
    :overweight(_) | :overweight_later(_) => entry.is_taken() and @starts == [entry.at]
    else => false
  }
}

// The receipts to lay side by side to see the gap, earliest first, and then any of its portions'.
pub fn Finding.receipts(self) -> List<Spot> {
  earlier = match @problem {
    :out_of_order(last) | :missing_handover(last) => last
    :changed_seal(last) | :unrecorded_seal(last) => last
    :late_booking(delay) => delay.seizure
    :changed_weight(change) => change.before.at
    :overweight(excess) | :overweight_later(excess) => excess.parent.at
    else => @at
  }

  var receipts: List<Spot> = if earlier == @at { [@at] } else { [earlier, @at] }
  if @problem is :changed_weight(change) {
    for entry in change.later {
      if not receipts.has(entry.at) { receipts.push(entry.at) }
    }
  }

  receipts
}

// These two say for a claim what `is_growth` and `is_growth_at` do, with sums that can't overflow.
pub spec fn is_gain_or_excess(problem: Problem) -> Bool {
  :changed_weight(change) = problem else return problem is :overweight(_) | :overweight_later(_)
  (before, taken, now) = (change.before.weight, change.taken, change.now.weight)
  at_least(now) + taken.micrograms - before.micrograms > taken.error + before.error
}

pub spec fn grows_at(finding: Finding, entry: Entry) -> Bool {
  is_gain_or_excess(finding.problem)
    and if finding.problem is :changed_weight(change) {
      change.now.is_same_field(entry)
    } else {
      entry.is_taken() and finding.starts == [entry.at]
    }
}

// Whether a finding is at the box where it shows, and its doubt starts where it should.
pub spec fn is_placed(finding: Finding, case: Case) -> Bool {
  at = finding.at
  case.has(at) and match finding.problem {
    :left_unsealed => finding.starts == [at.next()] and case.has(at.next())
    :changed_weight(change) => finding.starts == [at]
      and at == change.now.at
      and change.before.at.item == at.item
      and change.before.at.position <= at.position
    :overweight(excess) => finding.starts == [at] and at == excess.at
    :overweight_later(excess) => finding.starts == [at] and at == excess.at
      or finding.starts.size > 0
        and at.item == excess.at.item
        and at.position <= excess.at.position
        and every start in finding.starts { is_in_later_portion(case, at, start) }
    :out_of_order(last) => finding.starts == [at] and runs_backward(case, last, at)
    else => finding.starts == [at]
  }
}

pub spec fn is_in_later_portion(case: Case, at: Spot, start: Spot) -> Bool {
  case.has(start) and start.item > at.item and reaches(case, at, start)
}
