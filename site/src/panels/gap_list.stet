// The gaps and the assumptions, each with the test results that depend on it.
import icons { Icon }
import ../desk
import ../navigate
import ../report/assumptions { Assumption }
import ../report/review { Gap }
import ../report/words
import ../rules/case { Spot }
import ./gap_detail { GapDetail, ReceiptButtons }

pub view GapList() {
  <div class="gap-list">
    <header>
      <h2>
        if desk.gaps.is_empty() {
          "No gaps found"
        } else {
          "{desk.gaps.size.with_noun("gap", "gaps")} in the paperwork"
        }
      </h2>
      <BookingLimit/>
      <p class="muted">
        if desk.gaps.is_empty() {
          "Missing handovers, changed seals and unexplained weight will be listed here as you add receipts."
        } else {
          "Choose a gap to trace what depends on it."
          if desk.is_example {
            " This case is an example. To draw your own, choose New case."
          }
        }
      </p>
    </header>
    for gap in desk.gaps { <GapRow gap={gap}/> }
    if not desk.assumption_list.is_empty() { <AssumptionList/> }
  </div>
}

view BookingLimit() {
  live is_unreadable = not desk.case.booking_limit.is_blank() and desk.case.booking_hours() is none

  <div class="limit">
    <label for="booking-limit">"Booking limit"</label>
    <input
      id="booking-limit"
      inputmode="numeric"
      autocomplete="off"
      aria-describedby="booking-unit"
      aria-invalid={@is_unreadable}
      value={desk.case.booking_limit}
      on.input={desk.set_booking_limit(value)}
    />
    <small id="booking-unit" class="muted">"hours from seizure to first transfer"</small>
    if @is_unreadable {
      <small class="danger" role="alert">
        "This isn't a whole number from 1 to 9999, so there's no limit."
      </small>
    }
  </div>
}

view GapRow(gap: Gap) {
  live is_traced = desk.selection == :gap(gap.number)

  <article id="gap-{gap.number}" class="gap" class.traced={@is_traced}>
    <h3>
      <button
        class="plain"
        aria-label="Trace gap {gap.number}: {gap.title}"
        aria-pressed={@is_traced}
        on.click={if @is_traced { desk.select(:nothing) } else { navigate.to_gap(gap.number) }}
      >
        <span class="gap-number">"{gap.number}"</span>
        {gap.title}
      </button>
      <small class="muted">{words.item_name(desk.case.items[gap.finding.at.item])}</small>
    </h3>
    <p>{gap.summary}</p>
    <ul aria-label="Test results downstream">
      <ResultItems results={gap.results}/>
      if gap.results.is_empty() { <li class="none">"No test result is downstream."</li> }
    </ul>
    if gap.finding.problem is :missing_handover(last) {
      <JoinButton
        earlier={words.person(desk.case.step(last).keeper)}
        later={words.person(desk.case.step(gap.finding.at).first_holder())}
      />
    }
    if @is_traced { <GapDetail gap={gap}/> }
  </article>
}

view JoinButton(earlier: Str, later: Str) {
  <button class="link join" on.click={desk.change(case => case.people.join(earlier, later))}>
    "Join “{earlier}” and “{later}” as one person"
  </button>
}

view AssumptionList() {
  <section aria-label="Assumptions">
    <header>
      <h2>{desk.assumption_list.size.with_noun("assumption", "assumptions")}</h2>
      <p class="muted">"Each would be a gap, but for what's assumed."</p>
    </header>
    for assumption in desk.assumption_list { <AssumptionRow assumption={assumption}/> }
  </section>
}

view AssumptionRow(assumption: Assumption) {
  <article
    id="assumption-{assumption.letter}"
    class="assumption"
    class.chosen={desk.selection == :assumption(assumption.letter)}
  >
    <h3>
      <span class="assumption-letter">{assumption.letter}</span>
      <span class="assumed">{assumption.assumed}</span>
    </h3>
    <p><b>"Otherwise, {assumption.title}: "</b>{assumption.summary}</p>
    <ul aria-label="Test results that rest on it">
      <ResultItems results={assumption.results}/>
    </ul>
    <ReceiptButtons finding={assumption.finding}/>
  </article>
}

view ResultItems(results: [Spot]) {
  for spot in results key (spot.item, spot.position) {
    <li class="kind-lab_test">
      <Icon name={icons.flask_conical}/>{words.test_result(desk.case, spot)}
    </li>
  }
}
