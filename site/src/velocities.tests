// What the page shows for two velocities on a line, and for whatever else follows the first.
import test_tabs { BrowserTab, css }
import ./helpers { clear, marked, one_left_out, open_with, outcome, plain_crossing }

with test_tabs

fn flows(tab: BrowserTab, lines: [Int]) -> List<Text> {
  lines.flat_map(line => tab.texts(css("#line-{line} .strip-flow")))
}

test "two velocities are averaged, with spaces on either side of the slash" {
  pair = each("0.6 / 0.4", "0.6 /0.4", "0.6/ 0.4", "0,6 / 0,4")
  tab = open_with(plain_crossing(wet: "0.8 {pair}"))
  expect outcome(tab) == clear
  expect tab.texts(css(".tag")) == List.filled(14, Text("Mean 0.50"))
  expect tab.texts(css(".strip-flow"))[1..15] == List.filled(14, Text("0.400"))
}

test "a doubt about the mean is marked over both velocities, and can be vouched for" {
  tab = open_with(plain_crossing(at_6: "6 0.8 0.1 / -0.3"))
  expect flows(tab, [7]) == ["−0.080"]
  expect outcome(tab) == "5.120 m³/s, Counts doubtful lines as written, Look again before you go"
  expect tab.texts(css("mark[data-level=amber]")) == ["0.1 / -0.3"]
  expect tab.texts(css(".tag")) == ["Stray minus?"]

  tab.type("Gauging notes", plain_crossing(at_6: "6 0.8 0.1 / -0.3 checked"))
  expect flows(tab, [7]) == ["−0.080"] and outcome(tab) == "5.120 m³/s, Waders off"
}

test "an extra reading may have two velocities" {
  tab = open_with(plain_crossing() + "\n6.5 0.8 0.9 / 0.5 extra")
  expect flows(tab, [17, 7, 8]) == ["0.280", "0.300", "0.300"]
  expect outcome(tab) == "5.680 m³/s, Waders off"
}

test "a slash with no second velocity, or a number too many, makes the line unreadable" {
  (velocity, blamed) = each(
    ("0.6 /", "0.6 /"),
    ("0.6 / O.4", "0.6 / O.4"),
    ("0.6 / 0.5 / 0.4", "0.4"),
    ("0.6 / 0.4 0.3", "0.3"),
    ("0.6 & 0.4", "0.4"),
    ("0.6 - 0.4", "0.4"),
    ("0.6 \\ 0.4", "0.4"),
  )
  tab = open_with(plain_crossing(at_6: "6 0.8 {velocity}"))
  expect outcome(tab) == one_left_out
  expect marked(tab, "red") == ["7"]
  expect tab.texts(css(".tag")) == ["Too much flow", "Unreadable", "Too much flow"]
  expect tab.texts(css("mark")) == [blamed]
  expect flows(tab, [6, 7, 8]) == ["0.600", "0.600"]
  expect tab.has_text(css(".queries"), "Write two velocities as 0.62/0.48")
}

test "the advice fits what was written" {
  tab = open_with("1 1 0.6 / O.4\n2 1 0.6&0.4\n3 1 0.6 & 0.4\n4 1 0.6m\n5 1/2 0.5")
  how = "Write two velocities as 0.62/0.48, and start a remark with #."
  expect tab.texts(css(".queries .remedy")) == [
    "Can’t read “0.6 / O.4” as a velocity. It has a letter O in it. {how} The line isn’t counted.",
    "Can’t read “0.6&0.4” as a velocity. {how} The line isn’t counted.",
    "“0.4” is one number too many. {how} The line isn’t counted.",
    "Can’t read “0.6m” as a velocity. The line isn’t counted.",
    "Can’t read “1/2” as a depth. The line isn’t counted.",
  ]
}

test "a slip in one of two velocities is amber, and is counted as written" {
  tab = open_with(plain_crossing(at_6: "6 0.8 0.62/0.05"))
  expect outcome(tab) == "5.468 m³/s, Counts doubtful lines as written, Look again before you go"
  expect marked(tab, "amber") == ["7"]
  expect tab.texts(css("mark[data-level=amber]")) == ["0.62/0.05"]
  expect tab.texts(css(".queries .remedy")) == [
    "Its two velocities, 0.62 m/s and 0.05 m/s, are far apart. Did one slip, or is the bed weedy?",
  ]

  tab.type("Gauging notes", plain_crossing(at_6: "6 0.8 0.62/0.05 checked"))
  expect outcome(tab) == "5.468 m³/s, Waders off"
}

test "two velocities are doubted at four times, whatever their order and signs" {
  pair = each("0.8/0.2", "0.2 / 0.8", "1/0", "1.2/-0.2")
  tab = open_with(plain_crossing(at_6: "6 0.8 {pair}"))
  expect marked(tab, "amber") == ["7"]
  expect outcome(tab) == "5.600 m³/s, Counts doubtful lines as written, Look again before you go"
}

test "two velocities aren't doubted at under four times, or when both are zero" {
  tab = open_with(
    each(plain_crossing(at_6: "6 0.8 0.79/0.21"), plain_crossing().replace("0 0 0", "0 0 0/0"))
  )
  expect outcome(tab) == clear
}
