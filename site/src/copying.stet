// The button that copies the result.
import icons { Icon }
import ./report
import ./session

// A test's browser never refuses to copy, so the clipboard is behind a port that a test can fake.
pub port Copier {
  put(text: Str) within forever -> copied | refused
}

pub data BrowserCopier {}

pub BrowserCopier is Copier {
  fn put(self, text: Str) -> Copier.put {
    if await Clipboard.write(text) { :copied } else { :refused }
  }
}

pub view CopyResult() {
  // Copying changes neither her notes nor their units, and all else on the page follows from those.
  claim never uses session.write
  claim never uses session.set_units
  claim never uses session.show_sample

  // This is none until the browser has answered a press for these notes and units.
  var was_copied: Bool? = none

  action copy_result() {
    restart if running

    @was_copied = none
    answer = await Copier.put(report.of(session.reviewed))
    @was_copied = answer is :copied
  }

  task forget_answer {
    restart on session.text, session.units

    copy_result.stop()  // An answer that's still on its way would be about the old notes too.
    @was_copied = none
  }

  <div class="copying">
    <button disabled={session.reviewed.discharge.portions.is_empty()} on.click={copy_result()}>
      <Icon name={icons.clipboard_copy}/>"Copy result"
    </button>
    <p role="status" class.refused={@was_copied == false}>
      if @was_copied is some(was_copied) {
        if was_copied { "Copied" } else { "The browser refused to copy" }
      }
    </p>
  </div>
}
