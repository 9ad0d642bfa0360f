// What a box shows of its receipt.
import icons { Icon }
import ../kinds { KindIcon }
import ../report/words
import ../rules/case { Item }
import ../rules/step { Signer, Step }
import ../rules/typed_text { looks_blank }
import ../rules/weight { Written }
import ./outcome { Outcome }

pub view Card(item: Item, step: Step) {
  <span class="heading">
    <KindIcon kind={step.kind}/>
    <strong>{heading(item, step)}</strong>
    <span class="page">{words.page(step)}</span>
  </span>
  if step.kind.is_first and not item.description.is_blank() {
    <span class="line lead">{item.description}</span>
  }
  if step.kind == :lab_test {
    outcome = Outcome(step)
    <span class="lead test-result" class.stacked={outcome.lines > 0}>
      <span class="line">"{words.method(step)}: "</span>
      <span class="outcome" class.left-off={outcome.is_left_off}>{outcome.text}</span>
    </span>
  }
  if step.kind != :portion {
    if step.kind == :transfer { <span class="line"><Name signer={step.giver}/></span> }
    <span class="line">
      if step.kind == :transfer { "→ " }
      <Name signer={step.keeper}/>
    </span>
    <span class="line muted">
      <span class.blank={step.when.date is none}>{words.date(step.when)}</span>
      ", "
      <span class.blank={step.when.clock is none}>{words.clock(step.when)}</span>
    </span>
  }
  <span class="facts muted" class.stacked={step.kind == :sampling or step.is_weighed_gross()}>
    <Fact
      icon={if step.is_seal_broken { icons.lock_open } else { icons.lock }}
      text={seal_text(step)}
    />
    (before, after) = (weight_text(step.weighed), weight_text(step.left))
    if step.is_weighed_gross() {
      <Fact icon={icons.scale} text={before}/>
      if not looks_blank(after) { <span class="line">"→ {after}"</span> }
    } else {
      <Fact icon={icons.scale} text={change_text(before, after)}/>
    }
  </span>
}

fn heading(item: Item, step: Step) -> Text {
  if step.kind.is_first { "{words.item_name(item)} · {step.kind.title}" } else { step.kind.title }
}

fn seal_text(step: Step) -> Text {
  if step.kind.is_first {
    step.seal_applied
  } else {
    change_text(step.seal_found, step.seal_applied)
  }
}

fn change_text(before: Str, after: Str) -> Text {
  if looks_blank(after) { before } else { "{before} → {after}" }
}

fn weight_text(written: Written) -> Text { words.with_packaging(written, ", pkg.", words.amount) }

view Name(signer: Signer) {
  <span class.blank={not signer.has_signed or not signer.is_named()}>{words.person(signer)}</span>
}

view Fact(icon: icons.Drawing, text: Str) {
  if not looks_blank(text) { <span class="line"><Icon name={icon}/>{text}</span> }
}
