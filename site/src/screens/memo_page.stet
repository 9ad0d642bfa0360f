// The memo as it will be printed, with a diagram for each seizure.
import icons { Icon }
import ../desk
import ../diagram/geometry
import ../diagram/layout { Layout }
import ../diagram/picture { Picture }
import ../files
import ../report/memo { Section }
import ../report/words

const printed_width = 660.0

pub view MemoPage() {
  <div class="screen">
    <div class="row buttons">
      <button
        on.click={files.download(memo.text(desk.case, desk.gaps, desk.assumption_list), "txt")}
      >
        "Download as text"
      </button>
      <button class="primary" on.click={Window.print()}><Icon name={icons.printer}/>"Print"</button>
    </div>
    <article class="paper light">
      <h2>{memo.title(desk.case)}</h2>
      <p class="muted">{memo.caveat}</p>
      <p>{memo.booking_limit(desk.case)}</p>
      for section in memo.sections(desk.case, desk.gaps, desk.assumption_list) {
        <MemoSection section={section}/>
      }
      for item in desk.case.seizures() { <Figure item={item}/> }
    </article>
  </div>
}

view MemoSection(section: Section) {
  <h3>{section.heading}</h3>
  if section.passages.is_empty() { <p>"None."</p> }
  for index, passage in section.passages key index {
    <div class="passage">
      <h4>{passage.heading}</h4>
      for line in passage.lines { <p>{line}</p> }
    </div>
  }
}

view Figure(item: Int) {
  layout = Layout.of_seizures(desk.case, [item])

  <figure>
    <h3>"Diagram of {words.item_name(desk.case.items[item])}"</h3>
    <div inert style.zoom="{min(0.65, printed_width / F64(geometry.width(layout)))}">
      <Picture layout={layout}/>
    </div>
  </figure>
}
