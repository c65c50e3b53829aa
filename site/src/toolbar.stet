import icons { Icon }
import widgets/dialog
import ./session
import ./units { Units }

pub view Toolbar() {
  <div class="row">
    <div class="segmented" role="group" aria-label="The units that the notes are in">
      for choice in Units.all {
        <button aria-pressed={choice == session.units} on.click={session.set_units(choice)}>
          {choice.label}
        </button>
      }
    </div>
    if not session.is_sample {
      <button class="ghost" on.click={if await may_discard() { session.show_sample() }}>
        "Sample"
      </button>
    }
    <button class="primary" on.click={if await may_discard() { start_afresh() }}>
      <Icon name={icons.clipboard_paste}/>"New crossing"
    </button>
  </div>
  <dialog.ConfirmDialog/>
}

// Readings that were typed in on the bank may be nowhere else.
fn may_discard() -> Bool {
  if session.is_sample or session.text.is_blank() { return true }
  await dialog.confirm(
    "Discard these notes?",
    detail: "The page holds one crossing at a time, and keeps no other copy.",
    accept: "Discard",
    decline: "Keep them",
    is_destructive: true,
  )
}

fn start_afresh() {
  session.write("")
  Window.focus("notes")
}
