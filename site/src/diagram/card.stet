// What a box shows of its receipt, and how many lines that takes.
import icons { Icon }
import ../kinds { KindIcon }
import ../report/words
import ../rules/case { Item }
import ../rules/step { Kind, Signer, Step }
import ../rules/typed_text { looks_blank }
import ../rules/weight { Written }
import ./outcome { Outcome }

// The lines to allow under a box's heading. A box doesn't grow to fit, but gets its height from
// this, so a line that's added to `Card` has to be counted here.
pub fn line_count(step: Step) -> Int {
  above_facts = match step.kind {
    :seizure => 3                         // What, who and when.
    :portion => 3                         // It only shows what, but has as much room as a seizure.
    :transfer => 3                        // From whom, to whom and when.
    :sampling => 2                        // Who and when.
    :lab_test => 3 + Outcome(step).lines  // The method, any lines for the result, who and when.
  }

  above_facts + fact_lines(step.kind, step.is_weighed_gross())
}

table fact_lines(kind: Kind, is_weighed_gross: Bool) -> Int {
  :sampling or :lab_test | true  => 3  // The seals, the weight before and the weight left.
  _                      | true  => 2  // The seals, and then the weight.
  :sampling              | false => 2  // The seals, and then both weights.
  _                      | false => 1
}

pub view Card(item: Item, step: Step) {
  <span class="heading">
    <KindIcon kind={step.kind}/>
    <strong>{heading(item, step)}</strong>
    <span class="page">{words.page(step)}</span>
  </span>
  if step.kind.is_first and not item.description.is_blank() {
    <span class="line lead">{item.description}</span>
  }
  if step.kind == :lab_test {
    outcome = Outcome(step)
    <span class="lead test-result" class.stacked={outcome.lines > 0}>
      <span class="line">"{words.method(step)}: "</span>
      <span class="outcome" class.left-off={outcome.is_left_off}>{outcome.text}</span>
    </span>
  }
  if step.kind != :portion {
    if step.kind == :transfer { <span class="line"><Name signer={step.giver}/></span> }
    <span class="line">
      if step.kind == :transfer { "→ " }
      <Name signer={step.keeper}/>
    </span>
    <span class="line muted">
      <span class.blank={step.when.date is none}>{words.date(step.when)}</span>
      ", "
      <span class.blank={step.when.clock is none}>{words.clock(step.when)}</span>
    </span>
  }
  <span class="facts muted" class.stacked={fact_lines(step.kind, step.is_weighed_gross()) > 1}>
    <Fact
      icon={if step.is_seal_broken { icons.lock_open } else { icons.lock }}
      text={seal_text(step)}
    />
    (before, after) = (weight_text(step.weighed), weight_text(step.left))
    if step.is_weighed_gross() {
      <Fact icon={icons.scale} text={before}/>
      if not looks_blank(after) { <span class="line">"→ {after}"</span> }
    } else {
      <Fact icon={icons.scale} text={change_text(before, after)}/>
    }
  </span>
}

fn heading(item: Item, step: Step) -> Text {
  if step.kind.is_first { "{words.item_name(item)} · {step.kind.title}" } else { step.kind.title }
}

fn seal_text(step: Step) -> Text {
  if step.kind.is_first {
    step.seal_applied
  } else {
    change_text(step.seal_found, step.seal_applied)
  }
}

fn change_text(before: Str, after: Str) -> Text {
  if looks_blank(after) { before } else { "{before} → {after}" }
}

fn weight_text(written: Written) -> Text { words.with_packaging(written, ", pkg.", words.amount) }

view Name(signer: Signer) {
  <span class.blank={not signer.has_signed or not signer.is_named()}>{words.person(signer)}</span>
}

view Fact(icon: icons.Drawing, text: Str) {
  if not looks_blank(text) { <span class="line"><Icon name={icon}/>{text}</span> }
}
