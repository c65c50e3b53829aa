// The notes, with their marks and their margin. They're typed into an ordinary textarea whose text
// is clear, over a coloured copy, so pasting, selecting and undoing are all the browser's own.
import icons { Icon }
import ./columns { Header }
import ./margin { AnnotatedLine }
import ./marks { Level }
import ./numbers
import ./session
import ./wording

const placeholder = """
  Paste your notes,
  a reading to a line:

  tape  depth  velocity
  0.6   0      0
  1.0   0.14   0.09
  """

pub view Notebook() {
  <section
    class="panel notebook"
    aria-labelledby="notebook-title"
    data-separator={session.header?.separator.name}
  >
    <header>
      <h2 id="notebook-title">"Field notes"</h2>
      if session.is_sample {
        <span class="badge primary">"Sample: paste yours over it"</span>
      }
      <span class="figures"><span>{session.units.flow}</span><span>"share"</span></span>
    </header>
    if session.header is some(header) { <ColumnKey header={header}/> }
    <div class="sheet">
      <ol class="margin" aria-label="Each line’s flow and share">
        for line in session.annotated { <MarginItem annotated={line}/> }
      </ol>
      <div class="scroller">
        <div class="writing" style.--column-spacing={session.column_spacing}>
          <div aria-hidden="true">
            for line in session.annotated { <MarkedLine annotated={line}/> }
          </div>
          <textarea
            id="notes"
            aria-label="Gauging notes"
            wrap="off"
            spellcheck="false"
            autocapitalize="off"
            autocomplete="off"
            autocorrect="off"
            placeholder={placeholder}
            value={session.text}
            on.input={keep_typing(value)}
          ></textarea>
        </div>
      </div>
    </div>
    <Sum/>
  </section>
}

// This has a name so that the claim in app.stet can let it write.
fn keep_typing(text: Str) { session.write(text) }

view ColumnKey(header: Header) {
  <ul class="column-key" aria-label="How each column was taken">
    for i, column in header.columns key i {
      if wording.column_use(column, session.units) is some(use) {
        <li><code>{wording.column_name(column, i)}</code>" → {use}"</li>
      }
    }
    if wording.unused_columns(header) is some(unused) { <li class="unused">{unused}</li> }
  </ul>
}

view MarkedLine(annotated: AnnotatedLine) {
  <div class="line">
    <span class="written" class.aside={annotated.line.content is :heading | :header(_) | :comment}>
      for i, piece in annotated.pieces() key i {
        if piece.level is some(level) {
          <mark data-level={level.name}>{piece.text}</mark>
        } else {
          {piece.text}
        }
      }
    </span>
    if wording.tag(annotated) is some(tag) {
      <span class="after"><span class="tag" data-level={annotated.level()?.name}>{tag}</span></span>
    }
  </div>
}

view MarginItem(annotated: AnnotatedLine) {
  measured = session.reviewed.discharge

  <li
    id="line-{annotated.number}"
    class.pointed={session.pointed == annotated.number}
    on.pointerenter={session.point_at(annotated.number)}
    on.pointerleave={session.point_at(none)}
    data-level={annotated.level()?.name}
  >
    <span class="gutter">
      if annotated.level() is some(level) { <Lamp level={level}/> }
      "{annotated.number}"
    </span>
    if annotated.portion is some(portion) {
      <span class="track">
        if annotated.bar is some(bar) {
          <span
            class="bar"
            class.upstream={portion.flow < 0}
            style.left="{bar.left}%"
            style.width="{bar.width}%"
          ></span>
        }
      </span>
      <span class="figures">
        <span class="strip-flow">{measured.show(portion.flow)}</span>
        <span class="share">
          if measured.has_shares() { {numbers.percent(portion.share)} } else { "–" }
        </span>
      </span>
    }
  </li>
}

// The two levels differ in shape as well as in colour.
pub view Lamp(level: Level) {
  <span class="lamp" role="img" aria-label="{level.name} mark">
    match level {
      :amber => <Icon name={icons.triangle_alert}/>
      :red => <Icon name={icons.octagon_x}/>
    }
  </span>
}

view Sum() {
  measured = session.reviewed.discharge

  if measured.portions.is_empty() { return }
  <footer class="sum">
    <span>
      if measured.is_incomplete { "Sum of strips (incomplete)" } else { "Sum of strips" }
    </span>
    <span class="figures">
      <span>{measured.show(measured.total)}</span>
      <span>
        if measured.has_shares() { "100.0%" } else { "–" }
      </span>
    </span>
  </footer>
}
