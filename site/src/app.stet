import icons { Icon }
import site
import ./checklist { Checklist }
import ./copying { BrowserCopier, Copier }
import ./section { CrossSection }
import ./toolbar { Toolbar }
import ./reference { Reference }
import ./notebook { Notebook }
import ./readout { Readout }
import ./session

// There's often no signal on a riverbank.
const config = site.Config { base: "./", offline: site.Offline { files: ["icon.svg"] } }

with Copier = BrowserCopier {}

// Wherever a button for one of these is put, it can't throw her notes away without the check.
claim before session.show_sample() { toolbar.may_discard returned true }
claim before toolbar.start_afresh() { toolbar.may_discard returned true }

// Nor can it go round those. Otherwise only typing and pasting write to her notes.
claim never uses session.write except [toolbar.start_afresh, start_from, notebook.keep_typing]

view Page() {
  <div class="dark instrument" on.paste={start_from(event)}>
    <header class="masthead">
      <h1><Icon name={icons.waves}/>"Stream Gauging Notes Checker"</h1>
      <Toolbar/>
    </header>
    <main>
      <Readout/>
      <Notebook/>
      <div class="advice"><CrossSection/><Checklist/></div>
      <Reference/>
    </main>
  </div>
}

// Until there are notes to lose, pasting some anywhere on the page starts a crossing. Left to the
// browser, they'd land among the sample's lines, and the two rivers would be added together.
fn start_from(paste: TextEvent) {
  // A textarea ends every line with "\n", and the caret is placed by counting its characters.
  text = paste.text.replace("\r\n", "\n").replace("\r", "\n")
  needs_help = session.is_sample or (session.text.is_empty() and not paste.in_text_field)
  if not needs_help or text.lines().size < 2 { return }
  paste.prevent_default()
  session.write(text)
}
