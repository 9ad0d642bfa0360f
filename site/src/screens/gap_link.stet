import ../desk
import ../navigate

pub view GapLink(number: Int) {
  gap = desk.gaps.get(number - 1) else return

  <button
    class="plain gap-link"
    aria-label="Show gap {number}: {gap.title}"
    data-tip={gap.summary}
    on.click={navigate.to_gap(number)}
  >
    <span class="gap-number">"{number}"</span>
    {gap.title}
  </button>
}
