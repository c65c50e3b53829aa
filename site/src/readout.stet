// The verdict and the discharge.
import ./copying { CopyResult }
import ./discharge { Channel }
import ./session
import ./summary

pub view Readout() {
  reviewed = session.reviewed
  measured = reviewed.discharge

  <section class="panel readout" aria-label="Result" data-verdict={reviewed.verdict.name}>
    <div class="verdict" role="status">
      <strong>{summary.headline(reviewed.verdict)}</strong>
      <p>{summary.reason(reviewed)}</p>
    </div>
    <div class="dials">
      <div class="discharge">
        <h2>"Discharge"</h2>
        <p class="total">
          if measured.portions.is_empty() { "–.–––" } else { {measured.show(measured.total)} }
          <small>" {reviewed.units.flow}"</small>
        </p>
        if summary.caveat(reviewed) is some(caveat) {
          <p class="caveat" data-level={if measured.is_incomplete { "red" } else { "amber" }}>
            {caveat}
          </p>
        }
      </div>
      if measured.channel() is some(channel) {
        <Dimensions channel={channel} readings={measured.portions.size}/>
      }
      <CopyResult/>
    </div>
  </section>
}

view Dimensions(channel: Channel, readings: Int) {
  <dl class="dimensions">
    <dt>"Readings"</dt><dd>"{readings}"</dd>
    for it in summary.dimensions(channel, session.units) {
      <dt>{it.name}</dt><dd>"{it.figure} {it.unit}"</dd>
    }
  </dl>
}
