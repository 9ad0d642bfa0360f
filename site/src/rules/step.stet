// A step is one box of the diagram, and holds what one receipt says and no more.
import json { Json }
import time
import ./typed_text { is_filled_in, is_unreadable, looks_blank, name_key }
import ./weight { Written }

// A kind that `is_first` begins an item, one that `leaves_open` needs a new seal afterward, and one
// that `uses_up` can leave the item lighter.
pub table Kind | title: Str | keeper_label: Str | is_first: Bool | leaves_open: Bool
    | uses_up: Bool {
  seizure  | "Seizure"  | "Seized by"   | true  | true  | false
  portion  | "Portion"  | "Taken by"    | true  | true  | false
  transfer | "Transfer" | "Received by" | false | false | false
  sampling | "Sampling" | "Sampled by"  | false | true  | true
  lab_test | "Test"     | "Tested by"   | false | true  | true
}

pub Kind is Json

// The kinds of box that can be added after this one.
pub fn Kind.followers(self) -> List<Kind> {
  Kind.all.filter(kind => not kind.is_first or kind == :portion and self == :sampling)
}

pub data Signer is Json { name: Text = "", has_signed: Bool = false }

// A receipt may give a date, a time of day, both or neither.
pub data When is Json { date: time.Date? = none, clock: time.TimeOfDay? = none }

// Every default stands for a blank on the receipt.
pub data Step is Json {
  key id: Int,
  kind: Kind,
  page: Text = "",
  when: When = When {},
  giver: Signer = Signer {},   // Who released the item, in a transfer.
  keeper: Signer = Signer {},  // Who has the item once the step is over.
  seal_found: Text = "",
  is_seal_broken: Bool = false,
  seal_applied: Text = "",
  weighed: Written = Written {},  // The weight before anything was taken out.
  used: Written = Written {},     // What a test used up.
  left: Written = Written {},     // The weight after a sampling or a test.
  method: Text = "",
  outcome: Text = "",
  notes: Text = "",
}

// The claims that a new box is blank rest on those defaults.
pub proof fn defaults_fill_nothing_in(id: Int, kind: Kind) {
  spec step = Step { id, kind }
  claim step.when.date is none and step.when.clock is none
  claim every signer in [step.giver, step.keeper] { signer.name == "" and not signer.has_signed }
}

// The same step, without anything that its kind has no field for.
pub fn Step.own_fields(self) -> Step {
  var own = copy self
  if @kind == :portion { (own.when, own.keeper) = (When {}, Signer {}) }
  if @kind != :transfer { own.giver = Signer {} }
  own.used.gross = none
  if @kind != :lab_test { (own.used, own.method, own.outcome) = (Written {}, "", "") }
  if @kind.is_first { (own.seal_found, own.is_seal_broken) = ("", false) }
  if not @kind.uses_up { own.left = Written {} }
  own
}

// Who has the item as the step begins.
pub fn Step.first_holder(self) -> Signer {
  if @kind == :transfer { @giver } else { @keeper }
}

pub fn Step.signers(self) -> List<Signer> {
  if @kind == :transfer { [@giver, @keeper] } else { [@keeper] }
}

// The seal that's on the package once the step is over, which is blank if that isn't recorded.
pub fn Step.final_seal(self) -> Str {
  if @ends_old_seal() { @seal_applied } else { @seal_found }
}

// Whether the item was opened or resealed here, so that no earlier number should still be on it.
pub fn Step.ends_old_seal(self) -> Bool {
  @kind.leaves_open or is_filled_in(@seal_applied) or @has_unreadable_seal()
}

// Whether a transfer's new seal counts as blank, but shows that there was one.
pub fn Step.has_unreadable_seal(self) -> Bool {
  @kind == :transfer and is_unreadable(@seal_applied)
}

pub fn Step.gives_a_weight(self) -> Bool {
  [@weighed, @used, @left].any(written => not looks_blank(written.amount))
}

pub fn Step.is_weighed_gross(self) -> Bool { @weighed.gross is not none or @left.gross is not none }

pub fn When.is_complete(self) -> Bool { @date is not none and @clock is not none }

// Whether what's written settles that this came first.
pub fn When.is_before(self, other: When) -> Bool {
  claim if @date is some(a) and other.date is some(b) and a < b { result }
  claim if @date is not none
      and @date == other.date
      and @clock is some(a)
      and other.clock is some(b) {
    result == (a < b)
  }

  date = @date else return false
  other_date = other.date else return false
  if date != other_date { return date < other_date }
  clock = @clock else return false
  other_clock = other.clock else return false
  clock < other_clock
}

// No verdict on the order of two steps rests on a guess: it stands however the blanks are filled.
pub proof fn order_needs_no_guess(a: When, b: When, full_a: When, full_b: When) {
  require fills_in(full_a, a) and fills_in(full_b, b)
  claim if a.is_before(b) { full_a.is_before(full_b) }
}

pub spec fn fills_in(full: When, part: When) -> Bool {
  (part.date is none or part.date == full.date) and (part.clock is none or part.clock == full.clock)
}

pub fn Signer.is_named(self) -> Bool { is_filled_in(@name) }

// Two blanks never match.
pub fn Signer.has_same_name(self, other: Signer) -> Bool {
  claim if result { @is_named() and other.is_named() }

  @is_named() and other.is_named() and name_key(@name) == name_key(other.name)
}
