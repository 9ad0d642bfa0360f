// The questions, under the witness that each is for.
import icons { Icon }
import widgets/toasts
import ../desk
import ../report/witnesses { Witness }
import ./gap_link { AssumptionLink, GapLink }

pub view WitnessList() {
  <div class="screen">
    <hgroup>
      <h2>"Questions for each witness"</h2>
      <p>"Drafts for an interview or a cross-examination. Each cites the page that it rests on."</p>
    </hgroup>
    if desk.witness_list.is_empty() {
      <p class="empty">"There are no gaps, so there's nothing to ask yet."</p>
    }
    for witness in desk.witness_list { <WitnessCard witness={witness}/> }
  </div>
}

view WitnessCard(witness: Witness) {
  <article class="witness">
    <header>
      <Icon name={icons.user_round}/>
      <h3>{witness.heading()}</h3>
      <button
        class="small ghost"
        aria-label="Copy the questions for {witness.name}"
        on.click={copy_text(witness.text())}
      >
        <Icon name={icons.copy_icon}/>"Copy"
      </button>
    </header>
    <ol>
      for line in witness.lines key line.text {
        <li>
          <div>
            <p>{line.text}</p>
            <span class="links">
              for number in line.gaps { <GapLink number={number}/> }
              for letter in line.assumptions { <AssumptionLink letter={letter}/> }
            </span>
          </div>
        </li>
      }
    </ol>
  </article>
}

action copy_text(text: Text) {
  queue if running

  if await Clipboard.write(text) {
    toasts.show("Copied.", kind: :success)
  } else {
    toasts.show("This browser wouldn't copy them.", kind: :error)
  }
}
