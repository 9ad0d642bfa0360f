// The fields of a receipt. Each reports every change as it's made, so there's nothing to submit.
import widgets/combobox { Combobox }
import ../desk
import ../rules/step { Signer, When, name_key }
import ../rules/weight { Written }

pub view TextField(label: Str, text: Str, on.change: Text, ...input) {
  <label>{label}<input autocomplete="off" value={text} on.input={on.change(value)} .../></label>
}

// These fields are tied to a var, which turns to none when one is half erased. A plain handler
// wouldn't hear of that, and the receipt would keep a time that someone had begun to take back.
pub view WhenFields(when: When, on.change: When) {
  var typed = when

  task follow_case {
    restart on when

    @typed = when
  }

  <div class="pair">
    <label>
      "Date"
      <input type="date" max="9999-12-31" value={edit @typed.date} on.input={on.change(@typed)}/>
    </label>
    <label>
      "Time" <input type="time" value={edit @typed.clock} on.input={on.change(@typed)}/>
    </label>
  </div>
}

// Names from other receipts are offered, but none is filled in unless it's picked.
pub view SignerFields(label: Str, signer: Signer, on.change: Signer) {
  live offered = desk.case.names()
    .filter(name => name != signer.name.trim() and name_key(name).contains(name_key(signer.name)))

  <div class="with-tick">
    <label>
      {label}
      <Combobox
        aria-label={label}
        text={signer.name}
        options={@offered}
        no_options=""
        on.input={on.change(Signer { ..signer, name: value })}
        on.pick={on.change(Signer { ..signer, name: value })}
      >
        view row(name) { {name} }
      </Combobox>
    </label>
    <label>
      <input
        type="checkbox"
        aria-label="{label}: signed"
        checked={signer.has_signed}
        on.change={on.change(Signer { ..signer, has_signed: checked })}
      />
      "Signed"
    </label>
  </div>
}

pub view WeightFields(label: Str, written: Written, on.change: Written) {
  <div class="pair">
    <TextField
      label={label}
      text={written.amount}
      placeholder="grams"
      on.change={on.change(Written { ..written, amount: value })}
    />
    <TextField
      label="Scale error ({written.error_unit().name})"
      aria-label="{label}: scale error"
      text={written.error}
      placeholder="±"
      on.change={on.change(Written { ..written, error: value })}
    />
    if written.is_unreadable() {
      <small class="danger">
        "This weight can't be checked. Write it like 28.4, 350 mg or 1.2 kg."
      </small>
    } else if not written.error.is_blank() and written.stated_error() is none {
      <small class="danger">"This scale error can't be read, so it counts as zero."</small>
    } else if written.outsize_error() is some((error, weight)) {
      <small class="warning">
        "A scale error of {error} is more than the weight of {weight}. Check it against the receipt."
      </small>
    }
  </div>
}
