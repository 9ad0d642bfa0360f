// The form in which a receipt is copied into its box.
import icons { Icon }
import ../desk
import ../kinds { KindIcon }
import ../navigate
import ../report/words
import ../rules/case { Item, Spot }
import ../rules/step { Step }
import ./editor_footer { EditorFooter }
import ./fields { SignerFields, TextField, WeighingFields, WeightFields, WhenFields }

pub view Editor(spot: Spot, item: Item, step: Step) {
  <section class="editor kind-{step.kind.name}" aria-label="Receipt">
    <header>
      <KindIcon kind={step.kind}/>
      <h2 tabindex="-1" autofocus>"{step.kind.title} · {words.item_name(item)}"</h2>
      <button class="small" on.click={navigate.deselect()}><Icon name={icons.check}/>"Done"</button>
    </header>
    <div class="fields">
      <Naming item={item} step={step}/>
      if step.kind != :portion { <Signing step={step}/> }
      <Sealing step={step}/>
      <Weighing step={step}/>
      <label>
        "Notes"
        <textarea
          value={step.notes}
          on.input={desk.edit_step(step.id, it => it.notes = value)}
        ></textarea>
      </label>
      for gap in desk.gaps.filter(it => it.finding.at == spot) {
        <p class="problem">
          <span class="gap-number">"{gap.number}"</span><span>{gap.summary}</span>
        </p>
      }
    </div>
    <EditorFooter spot={spot} step={step}/>
  </section>
}

view Naming(item: Item, step: Step) {
  <div class="pair">
    <TextField
      id="first-field"
      label="Page"
      text={step.page}
      on.change={desk.edit_step(step.id, it => it.page = value)}
    />
    if step.kind.is_first {
      <TextField
        label="Item number"
        text={item.label}
        on.change={desk.edit_item(step.id, it => it.label = value)}
      />
    } else {
      <p class="hint muted">"Copy only what's written. Leave blanks blank."</p>
    }
  </div>
  if step.kind.is_first {
    <TextField
      label="Description"
      text={item.description}
      on.change={desk.edit_item(step.id, it => it.description = value)}
    />
  }
  if step.kind == :lab_test {
    <div class="pair">
      <TextField
        label="Method"
        text={step.method}
        on.change={desk.edit_step(step.id, it => it.method = value)}
      />
      <TextField
        label="Result"
        text={step.outcome}
        on.change={desk.edit_step(step.id, it => it.outcome = value)}
      />
    </div>
  }
}

view Signing(step: Step) {
  <WhenFields when={step.when} on.change={desk.edit_step(step.id, it => it.when = value)}/>
  if step.kind == :transfer {
    <SignerFields
      label="Released by"
      signer={step.giver}
      on.change={desk.edit_step(step.id, it => it.giver = value)}
    />
  }
  <SignerFields
    label={step.kind.keeper_label}
    signer={step.keeper}
    on.change={desk.edit_step(step.id, it => it.keeper = value)}
  />
}

view Sealing(step: Step) {
  if step.kind.is_first {
    <TextField
      label="Sealed as"
      text={step.seal_applied}
      on.change={desk.edit_step(step.id, it => it.seal_applied = value)}
    />
  } else {
    <div class="with-tick">
      <TextField
        label="Seal found"
        text={step.seal_found}
        on.change={desk.edit_step(step.id, it => it.seal_found = value)}
      />
      <label>
        <input
          type="checkbox"
          checked={step.is_seal_broken}
          on.change={desk.edit_step(step.id, it => it.is_seal_broken = checked)}
        />
        "Broken"
      </label>
      <TextField
        label="Resealed as"
        text={step.seal_applied}
        on.change={desk.edit_step(step.id, it => it.seal_applied = value)}
      />
    </div>
  }
}

view Weighing(step: Step) {
  <WeighingFields
    label={if step.kind.uses_up { "Weight before" } else { "Weight" }}
    written={step.weighed}
    on.change={desk.edit_step(step.id, it => it.weighed = value)}
  />
  if step.kind == :lab_test {
    <WeightFields
      label="Used up"
      written={step.used}
      on.change={desk.edit_step(step.id, it => it.used = value)}
    />
  }
  if step.kind.uses_up {
    <WeighingFields
      label="Weight left"
      written={step.left}
      on.change={desk.edit_step(step.id, it => it.left = value)}
    />
  }
}
