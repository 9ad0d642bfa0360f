// What a gap shows once it's traced: its weights to scale, the results that it doesn't clear, its
// questions and its receipts.
import ../desk
import ../navigate
import ../report/explain { expected, so_much, why_not_cleared }
import ../report/review { Gap }
import ../report/witnesses { witnesses }
import ../report/words
import ../rules/finding { Change, Excess, Finding }
import ../rules/weight { Weight }

pub view GapDetail(gap: Gap) {
  <div class="detail">
    match gap.finding.problem {
      :changed_weight(change) => <Bars bars={bars_of_change(change)}/>
      :overweight(excess) | :overweight_later(excess) => <Bars bars={bars_of_excess(excess)}/>
      else => {}
    }
    for spot in gap.not_cleared key (spot.item, spot.position) {
      <div class="not-cleared">
        <p>
          <b>"Not cleared by gap {gap.number}: "</b>
          "{words.test_result(desk.case, spot)}. {why_not_cleared(desk.case, gap.finding, spot)}"
        </p>
      </div>
    }
    for witness in witnesses(desk.case, [gap]) {
      <p class="question">
        <b>"Ask {witness.name}: "</b>{witness.lines.map(line => line.text).join(" ")}
      </p>
    }
    <ReceiptButtons finding={gap.finding}/>
  </div>
}

pub view ReceiptButtons(finding: Finding) {
  <div class="links">
    for step in finding.receipts().map(spot => copy desk.case.step(spot)) {
      <button class="small" on.click={navigate.to_step(step.id)}>
        "Open {words.receipt(step)}"
      </button>
    }
  </div>
}

data Bar { label: Text, weight: Weight, figure: Text }

fn Bar.new(label: Str, weight: Weight, is_gross: Bool) -> Bar {
  Bar { label, weight, figure: if is_gross { "{weight.text()} gross" } else { weight.text() } }
}

fn bars_of_change(change: Change) -> List<Bar> {
  [
    Bar { label: "Expected", weight: change.expected(), figure: expected(change) },
    Bar(
      "Weighed",
      change.now.weight,
      change.now.weight.includes_packaging or change.basis == :one_package,
    ),
  ]
}

fn bars_of_excess(excess: Excess) -> List<Bar> {
  figure = so_much(excess.total(), excess.is_at_least)
  [
    Bar("Parent", excess.parent.weight, excess.parent.weight.includes_packaging),
    Bar { label: "Taken out", weight: excess.total(), figure },
  ]
}

// The part by which one bar is longer is marked.
view Bars(bars: List<Bar>) {
  amounts = bars.map(bar => F64(max(0, bar.weight.micrograms)))
  longer = max(1.0, max(amounts[0], amounts[1]))
  shared = min(amounts[0], amounts[1])

  <div class="bars">
    for index, bar in bars key index {
      <span class="muted">{bar.label}</span>
      <span class="bar">
        <span class="shared" style.width="{100.0 * shared / longer}%"></span>
        <span class="extra" style.width="{100.0 * (amounts[index] - shared) / longer}%"></span>
      </span>
      <b>{bar.figure}</b>
    }
  </div>
}
