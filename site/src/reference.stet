// The panel under the notes, which explains the page.
import widgets/tabs
import ./guide
import ./working

table Topic  | label: Str {
  format     | "Writing notes"
  thresholds | "Thresholds"
  arithmetic | "Arithmetic"
}

pub view Reference() {
  var topic = Topic.format

  <section class="panel reference" aria-label="How this page works">
    <tabs.Tabs
      id="reference"
      aria-label="Topics"
      items={Topic.all}
      selected={@topic}
      on.select={@topic = value}
    >
      view label(item) { {item.label} }
    </tabs.Tabs>
    <tabs.Panel id="reference">
      match @topic {
        :format => <guide.Format/>
        :thresholds => <guide.Thresholds/>
        :arithmetic => <working.Working/>
      }
    </tabs.Panel>
  </section>
}
