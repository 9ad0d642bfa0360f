import ../desk
import ../navigate

pub view GapLink(number: Int) {
  gap = desk.gaps.get(number - 1) else return

  <button
    class="plain gap-link"
    aria-label="Show gap {number}: {gap.title}"
    data-tip={gap.summary}
    on.click={navigate.to_gap(number)}
  >
    <span class="gap-number">"{number}"</span>
    {gap.title}
  </button>
}

pub view AssumptionLink(letter: Str) {
  assumption = desk.assumption_list.first_where(it => it.letter == letter) else return

  <button
    class="plain assumption-link"
    aria-label="Show assumption {letter}"
    data-tip={assumption.assumed}
    on.click={navigate.to_assumption(letter)}
  >
    <span class="assumption-letter">{letter}</span>
    "Assumption"
  </button>
}
