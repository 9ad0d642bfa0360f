// The fields of a receipt. Each reports every change as it's made, so there's nothing to submit.
import widgets/combobox { Combobox }
import ../desk
import ../rules/step { Signer, When }
import ../rules/typed_text { look_alike, looks_blank, name_key }
import ../rules/weight { Gross, Written }

pub view TextField(label: Str, text: Str, on.change: Text, ...input) {
  <label>{label}<input autocomplete="off" value={text} on.input={on.change(value)} .../></label>
}

// These fields are tied to a var, which turns to none when one is half erased. A plain handler
// wouldn't hear of that, and the receipt would keep a time that someone had begun to take back.
pub view WhenFields(when: When, on.change: When) {
  var typed = when

  task follow_case {
    restart on when

    @typed = when
  }

  <div class="pair">
    <label>
      "Date"
      <input type="date" max="9999-12-31" value={edit @typed.date} on.input={on.change(@typed)}/>
    </label>
    <label>
      "Time" <input type="time" value={edit @typed.clock} on.input={on.change(@typed)}/>
    </label>
  </div>
}

// Names from other receipts are offered, but none is filled in unless it's picked.
pub view SignerFields(label: Str, signer: Signer, on.change: Signer) {
  live offered = desk.case.names().filter(
    name => not look_alike(name, signer.name) and name_key(name).contains(name_key(signer.name))
  )

  <div class="with-tick">
    <label>
      {label}
      <Combobox
        aria-label={label}
        text={signer.name}
        options={@offered}
        no_options=""
        on.input={on.change(Signer { ..signer, name: value })}
        on.pick={on.change(Signer { ..signer, name: value })}
      >
        view row(name) { {name} }
      </Combobox>
    </label>
    <label>
      <input
        type="checkbox"
        aria-label="{label}: signed"
        checked={signer.has_signed}
        on.change={on.change(Signer { ..signer, has_signed: checked })}
      />
      "Signed"
    </label>
  </div>
}

// A weighing of an item, which may be marked gross.
pub view WeighingFields(label: Str, written: Written, on.change: Written) {
  <WeightFields label={label} written={written} on.change={on.change(value)}>
    <label class="tick">
      <input
        type="checkbox"
        aria-label="{label}: gross"
        checked={written.gross is not none}
        on.change={on.change(Written { ..written, gross: if checked { Gross {} } else { none } })}
      />
      "Gross"
    </label>
  </WeightFields>

  gross = written.gross else return

  <div class="packaging">
    <WeightFields
      label="Packaging"
      name="{label}: packaging"
      written={gross.written()}
      on.change={on.change(Written {
        ..written,
        gross: Gross { packaging: value.amount, error: value.error },
      })}
    />
    if written.has_unreadable_packaging() and not gross.written().is_unreadable() {
      <small class="danger">"This is more than the gross weight, so it counts as not given."</small>
    }
  </div>
}

// `name` tells the fields apart, where a form has `label` twice.
pub view WeightFields(
  label: Str,
  name: Str? = none,
  written: Written,
  on.change: Written,
  children: view(),
) {
  <div class="pair weight">
    <TextField
      label={label}
      aria-label={name}
      text={written.amount}
      placeholder="grams"
      on.change={on.change(Written { ..written, amount: value })}
    />
    <TextField
      label="Scale error ({written.error_unit().name})"
      aria-label="{name else label}: scale error"
      text={written.error}
      placeholder="±"
      on.change={on.change(Written { ..written, error: value })}
    />
    children()
    if written.is_unreadable() {
      <small class="danger">
        "This weight can't be checked. Write it like 28.4, 350 mg or 1.2 kg."
      </small>
    } else if not looks_blank(written.error) and written.stated_error() is none {
      <small class="danger">"This scale error can't be read, so it counts as zero."</small>
    } else if written.outsize_error() is some((error, weight)) {
      <small class="warning">
        "A scale error of {error} is more than the weight of {weight}. Check it against the receipt."
      </small>
    }
  </div>
}
