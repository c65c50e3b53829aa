// How to write the notes, and what the page takes to be wrong. Its figures come from limits.stet.
import ./limits
import ./numbers
import ./session
import ./wording

pub view Thresholds() {
  units = session.units

  <p>
    "These are this page’s own rules of thumb, and not any agency’s standard. "
    "A mistake that leaves a plausible number will get past them."
  </p>
  <dl>
    <dt>"Too much flow"</dt>
    <dd>
      "Amber when one strip has over {numbers.percent(limits.amber_share)} of the discharge, "
      "and red over {numbers.percent(limits.red_share)}."
    </dd>
    <dt>"One distance"</dt>
    <dd>
      "The same limits apply to all the readings at one distance, added together, unless both gaps "
      "beside it are under {wording.length(limits.narrowest_gap, units)}."
    </dd>
    <dt>"Slipped decimal"</dt>
    <dd>
      "One reading, or two together, at least {limits.slip_ratio} times larger or smaller than "
      "those beside it, and unusual for the crossing. Red for a depth, and amber for a velocity."
    </dd>
    <dt>"Two velocities"</dt>
    <dd>
      "Amber when one is at least {limits.pair_ratio} times the other, ignoring signs, "
      "unless both are zero. Of three, the largest and the smallest are compared."
    </dd>
    <dt>"The tape"</dt>
    <dd>
      "Red for a distance that’s out of order, an extra reading at a pier’s face, "
      "or a reading with flow between two others at its distance. "
      "Amber for a repeat, or a gap over {limits.gap_ratio} times the usual one. "
      "The tape may count up or down."
    </dd>
    <dt>"Remarks"</dt>
    <dd>
      "Three numbers in a row, before any #, make the line unreadable. A line break may have been lost."
    </dd>
    <dt>"Wading"</dt>
    <dd>
      "Amber over {wording.length(limits.deepest(units), units)} deep, "
      "or over {numbers.show(limits.fastest(units))} {units.speed.symbol}. These catch mistakes, and aren’t safety limits."
    </dd>
    <dt>"The current"</dt>
    <dd>"Amber for a lone still or upstream reading, or a velocity with no depth."</dd>
    <dt>"The edges"</dt>
    <dd>"Amber for water that’s moving at either end, even if its line is checked."</dd>
  </dl>
}

const examples: List<(Text, Text)> = [
  (
    "2.6 0.46 0.47",
    "Distance, depth and velocity, with spaces, tabs, commas or semicolons between. Decimal commas work too.",
  ),
  ("0.6 0 0 LEW", "The water’s edge. Words after the numbers are a remark."),
  ("7.8 0.31 -0.08", "Upstream flow, which subtracts."),
  ("4.8 0.9 0.62/0.48", "Two velocities in one vertical, which are averaged."),
  ("3.0 0.05 0.5 checked", "You vouch for an odd depth, velocity or gap."),
  ("4.5 0.75 0.88 extra", "Taken afterward, so it may be out of order."),
  ("# stage 0.42", "Not counted. Nor is a heading above the first reading."),
]

pub const sheet = """
  No;Tape;Depth (cm);V0.2;V0.6;V0.8;Remarks
  1;0.6;0;;;;LEW
  2;1.0;24;;0.29;;
  3;1.4;80;0.62;;0.48;weed
  4;1.8;92;0.71;0.64;0.50;
  """

const sheet_rules: List<(Text, Text)> = [
  (
    "Names",
    "Tape, Distance, Dist, Chainage or else Station. Depth. V0.2, V0.6 and V0.8, where Velocity, Vel, V and Speed mean V0.6. Remarks, Notes or Comments. Other columns aren’t used, and if there are any, Station needs a unit to be the distance.",
  ),
  (
    "Units",
    "m, cm or ft, or m/s, cm/s or ft/s, in brackets, in a header of one line. With none, a column is in the page’s units. Any other line above the readings may only name the page’s own.",
  ),
  (
    "Velocity",
    "V0.6 alone, the mean of V0.2 and V0.8, or (V0.2 + 2 × V0.6 + V0.8) / 4. A dry row needs none.",
  ),
  (
    "On a phone",
    "Write checked or extra after the number in any used cell. A plain line works too, if it says extra.",
  ),
]

pub view Format() {
  <dl>
    for (line, meaning) in examples key line {
      <dt><code>{line}</code></dt>
      <dd>{meaning}</dd>
    }
  </dl>
  <section class="field-sheet" aria-label="Field sheets">
    <p>
      "Or paste a sheet with its header. Its columns may be in any order, with tabs, semicolons or commas between."
    </p>
    <pre>{sheet}</pre>
    <dl>
      for (topic, rule) in sheet_rules key topic {
        <dt>{topic}</dt>
        <dd>{rule}</dd>
      }
    </dl>
  </section>
}
