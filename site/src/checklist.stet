// What there is to do before leaving. Each item leads back to its line.
import icons { Icon }
import ./marks { Mark }
import ./notebook { Lamp }
import ./review
import ./session
import ./spots
import ./wording

pub view Checklist() {
  if not session.reviewed.queries().is_empty() { <Queries/> }
  if not session.reviewed.overloaded().is_empty() { <MoreReadings/> }
}

view Queries() {
  <section class="panel queries" aria-labelledby="queries-title">
    <header><h2 id="queries-title">"Check these lines"</h2></header>
    <ul>
      for i, mark in session.reviewed.queries() key i {
        <Item mark={mark} advice={wording.advice(mark.finding, session.units)}/>
      }
    </ul>
    if session.reviewed.queries().any(mark => mark.finding.can_be_vouched_for()) {
      <p class="footnote">
        "If an odd reading is right, write " <code>"checked"</code> " after its numbers."
      </p>
    }
  </section>
}

view MoreReadings() {
  <section class="panel more" aria-labelledby="more-title">
    <header><h2 id="more-title">"Take more readings"</h2></header>
    <ul class="spots" aria-label="Where to measure">
      for spot in spots.across(session.reviewed.discharge) {
        <li><Icon name={icons.map_pin}/>{wording.length(spot, session.units)}</li>
      }
    </ul>
    <ul>
      for overload in session.reviewed.overloaded() key overload.portion.strip.reading.line {
        advice = wording.overload_advice(overload, session.units)
        <Item mark={review.overload_mark(overload)} advice={advice}/>
      }
    </ul>
    <p class="footnote">
      if not session.reviewed.queries().is_empty() {
        "Settle the lines above first, since they change the shares. "
      }
      "Put a new reading in its place, or at the end with "
      <code>"extra"</code>
      " after its numbers."
    </p>
  </section>
}

view Item(mark: Mark, advice: Str) {
  line = session.reviewed.lines.get(mark.line - 1) else return

  <li data-level={mark.finding.level().name}>
    <button
      class="plain item"
      on.pointerenter={session.point_at(mark.line)}
      on.pointerleave={session.point_at(none)}
      on.click={session.go_to(mark.line)}
    >
      <Lamp level={mark.finding.level()}/>
      <strong>{wording.title(mark.finding)}</strong>
      <span class="place">{wording.place(line, session.units)}</span>
      <span class="remedy">{advice}</span>
    </button>
  </li>
}
