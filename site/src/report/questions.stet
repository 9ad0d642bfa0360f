// The questions that a gap raises. Each says what the paper shows, and never what must have
// happened.
import ../rules/assumed { unweighed_in }
import ../rules/case { Case }
import ../rules/finding { Change, Excess, Finding, Role }
import ../rules/ledger { Entry }
import ../rules/step { Signer, Step }
import ../rules/weight { Weight }
import ./explain { amounts_taken, cited, expected, missing_part, waited }
import ./words { item_name, moment, page, person, receipt }

// The witness has no name if the receipt gives none.
pub data Question { witness: Signer, text: Text }

fn ask(witness: Signer, text: Str) -> Question { Question { witness, text } }

pub fn questions(case: Case, finding: Finding) -> List<Question> {
  step = case.step(finding.at)
  keeper = case.step(case.signed_at(finding.at)).keeper
  (item, here) = (item_name(case.items[finding.at.item]), receipt(step))
  match finding.problem {
    :missing_time => step.signers().map(
      signer => ask(
        signer,
        "No {missing_part(step.when)} is recorded for {here}. What record, if any, shows when you handled {item}?",
      )
    )
    :out_of_order(last) => about_order(item, case.step(last), step)
    :late_booking(delay) => [
      ask(
        case.step(delay.seizure).keeper,
        "{item} is recorded as seized ({page(case.step(delay.seizure))}), and as first transferred "
          + "{waited(delay)} later ({page(step)}). Where was it kept meanwhile?",
      ),
    ]
    :missing_signature(role) => about_signature(case, item, step, role)
    :missing_handover(last) => about_handover(item, case.step(last), step)
    :changed_seal(last) => [
      ask(
        case.step(case.signed_at(last)).keeper,
        "{item} is recorded in your hands under seal {case.step(last).final_seal()} "
          + "({page(case.step(last))}). Did you open or reseal it after that?",
      ),
      ask(
        keeper,
        "You recorded seal {step.seal_found} on {item} ({page(step)}). You can't say from your own "
          + "knowledge what became of seal {case.step(last).final_seal()}, can you?",
      ),
    ]
    :unrecorded_seal(_) => [
      ask(keeper, "You recorded no seal number for {item} at {here}, did you?"),
    ]
    :broken_seal => step.signers().map(
      signer => ask(
        signer,
        "The seal on {item} is recorded as broken at {here}. Do you know who broke it, or when?",
      )
    )
    :unreadable_seal => step.signers().map(
      signer => ask(
        signer,
        "{item} is recorded as resealed at {here}, as “{step.seal_applied.trim()}”. "
          + "Who resealed it, why, and under what number?",
      )
    )
    :left_unsealed => [
      ask(
        keeper,
        "Nothing shows that you sealed {item} after {here}. Where was it kept, and who could reach it?",
      ),
    ]
    :missing_weight => [
      ask(keeper, "You recorded no starting weight for {item} ({page(step)}), did you?"),
    ]
    :unreadable_weight(written) => [
      ask(
        keeper,
        "A weight for {item} is given as “{written}” ({page(step)}). What was it in grams?",
      ),
    ]
    :unreadable_packaging(written) => [
      ask(
        keeper,
        "The packaging of {item} is given as “{written.gross?.packaging.trim() else ""}” "
          + "({page(step)}). What was it in grams?",
      ),
    ]
    :changed_weight(change) => about_change(case, item, change)
    :overweight(excess) | :overweight_later(excess) => about_excess(case, item, keeper, excess)
  }
}

// The questions for a gap that's closed by an assumption. Joined names raise none.
pub fn about_packaging(case: Case, closed: Finding) -> List<Question> {
  unweighed_in(case, closed).map(
    weighing => ask(
      case.step(case.signed_at(weighing.at)).keeper,
      "{item_name(case.items[weighing.at.item])} is recorded at {cited(case, weighing)} in your "
        + "hands. What did the packaging weigh?",
    )
  )
}

fn about_order(item: Str, last: Step, step: Step) -> List<Question> {
  text =
    "For {item}, {receipt(last)} is dated {moment(last.when)}, and {receipt(step)} that follows "
      + "it is dated {moment(step.when)}. They can't both be right, can they?"
  [ask(last.keeper, text), ask(step.keeper, text)]
}

fn about_signature(case: Case, item: Str, step: Step, role: Role) -> List<Question> {
  signer = role.signer(step)
  if not signer.is_named() {
    text = "For {item}, nobody is named under “{role.label(step)}” on {receipt(step)}. Who was it, and what record shows that?"
    return step.signers().map(witness => ask(witness, text))
  }

  step.signers().map(witness => if case.people.are_one(witness, signer) {
    ask(
      witness,
      "For {item}, you're named under “{role.label(step)}” on {receipt(step)}. You didn't sign there, did you?",
    )
  } else {
    ask(
      witness,
      "You didn't get {person(signer)}'s signature for {item} on {receipt(step)}, did you?",
    )
  })
}

fn about_handover(item: Str, last: Step, step: Step) -> List<Question> {
  [
    ask(
      last.keeper,
      "{item} is recorded in your hands ({page(last)}), and next in those of "
        + "{person(step.first_holder())} ({page(step)}). You have no receipt for giving it up, do you?",
    ),
    ask(
      step.first_holder(),
      "You had {item} at {receipt(step)}. Who gave it to you, when, and where is the receipt?",
    ),
  ]
}

fn about_change(case: Case, item: Str, change: Change) -> List<Question> {
  (difference, is_at_least) = (change.difference(), change.basis == :at_least)
  closing = if change.is_gain() {
    about_extra(difference, is_at_least)
  } else if is_at_least {
    "Where is the rest, at least {difference.text()}?"
  } else {
    "Where is the other {difference.text()}?"
  }

  records = if change.later.is_empty() { "earlier" } else { "other" }
  [
    about_scale(case, item, change.before),
    ask(
      case.step(change.now.at).keeper,
      "{item} is recorded at {cited(case, change.now)} in your hands, where the {records} "
        + "records leave {expected(change)}. {closing}",
    ),
  ]
}

fn about_excess(case: Case, item: Str, sampler: Signer, excess: Excess) -> List<Question> {
  [
    about_scale(case, item, excess.parent),
    ask(
      sampler,
      "{item} weighed {cited(case, excess.parent)}, yet the records have "
        + "{amounts_taken(case, excess)} coming out of it. "
        + about_extra(excess.difference(), excess.is_at_least),
    ),
  ]
}

fn about_extra(extra: Weight, is_at_least: Bool) -> Text {
  if is_at_least {
    return "Where did the extra weight, at least {extra.text()}, come from?"
  }

  "Where did the extra {extra.text()} come from?"
}

fn about_scale(case: Case, item: Str, weighing: Entry) -> Question {
  packaging = if weighing.written(case).gross is none {
    "was any packaging on it"
  } else {
    "what did the packaging weigh"
  }

  ask(
    case.step(case.signed_at(weighing.at)).keeper,
    "{item} is recorded at {cited(case, weighing)} in your hands. Which scale was "
      + "used, when was it last calibrated, and {packaging}?",
  )
}
