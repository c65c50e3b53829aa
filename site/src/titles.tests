import ./helpers { kinds }
import ./plain_lines { read }

test "words are a heading above the readings, and unreadable among them" {
  expect kinds(read("Alder Creek, 8 Jan 2027\ndist,depth,vel\n\n0 0 0\n# rain\ntoo deep"))
    == ["heading", "heading", "blank", "reading", "comment", "distance too"]
}

test "a long title may have several numbers in it" {
  expect kinds(read("Big Sandy River at Highway 12 bridge, 8 Jan 2027")) == ["heading"]
  expect kinds(read("tape 1 m depth 2 m speed 3 m/s")) == ["distance tape"]
}

test "a spoiled first reading isn't passed over as a heading" {
  expect kinds(read("O 0.1 0.2\nLEW 0.6\ntape 1 depth 2 speed 3"))
    == ["distance O", "no depth", "distance tape"]
}

test "a letter O for a zero doesn't turn a first reading into a heading" {
  expect kinds(
    read("O 0 O LEW\nO O O\n? 0.4 0.3O\nl o.4 o.3\nO,6 O O\ntape 0.6 depth O.1 speed 0.2")
  ) == ["distance O", "distance O", "distance ?", "distance l", "distance O", "distance tape"]
  expect kinds(read("Site O\nO Burgo ford, 8 Jan\nat 2 o clock"))
    == ["heading", "heading", "heading"]
}

test "a first reading with any one word spoiled is unreadable, whichever zeros became letters" {
  for spoiled in 0..3 {
    for smudge in ["?", "x", "edge", "--", "l.5", "0.4m", "1..2", "12000"] {
      for zeros in 0..8 {
        var written: List<Text> = ["0.6", "0", "-0.30"]
        for i in 0..3 {
          if ((zeros >> i) & 1) == 1 { written[i] = written[i].replace("0", "O") }
        }

        written[spoiled] = smudge
        for gap in [" ", "\t", ", ", ";", " | "] {
          expect read("Alder Creek\n" + written.join(gap))[1].is_unreadable()
        }
      }
    }
  }
}

test "a first reading is unreadable even if all of its numbers are spoiled" {
  smudges: List<Text> = ["?", "??", "0.?", "0,?", "(0.4)", "0.4m", "0,4m", "0.4 ft", "0.l4", "٠٫٤"]
  (before, after) = each(("", ""), ("", " LEW"), ("", " big rock"), ("left edge ", ""), ("- ", ""))
  for depth in smudges {
    for velocity in smudges + ["0.3", "0.3 m/s"] {
      expect read("edge {depth} {velocity}")[0].is_unreadable()
      for distance in smudges {
        expect read("{before}{distance} {depth} {velocity}{after}")[0].is_unreadable()
      }
    }
  }
}

test "the lines at the top of a field sheet are headings" {
  title = each(
    "stage 0.42",
    "Stage: 0.42 m at 10:42",
    "Pegel 0,42m",
    "stage 0.42m, water 12°C",
    "Date: 8 Jan 2027",
    "Date 8/1/2027 10:42",
    "USGS 12345678 2027-01-08",
    "Alder Creek, 8 Jan 2027, 50m below the bridge",
    "tape (m) depth (m) velocity (m/s)",
    "tape depth v0.2 v0.6 v0.8",
    "m m m/s",
    "| --- | --- | --- |",
  )
  expect kinds(read(title)) == ["heading"]
}

test "three numbers make a title only in a line of ten words or more" {
  expect kinds(read("Alder Creek at Highway 12 bridge, 8 Jan 2027")) == ["distance Alder"]
  expect kinds(read("Alder Creek at the Highway 12 bridge, 8 Jan 2027")) == ["heading"]
}

test "every edge label starts a reading, and never a heading" {
  label = each("LEW", "rew", "Lwe", "RWE:", "LB", "rb:")
  expect kinds(read("{label}\n{label} 0.6\n{label} 0.6 0 0"))
    == ["no distance", "no depth", "reading"]
}

test "spaces around a slash neither hide a spoiled first reading nor spoil a title" {
  spoiled = each("O 0.8 0.6/ 0.4", "O 0.8 0.6 / O.4", "Left bank 0 / 0.8 / 0.5")
  expect read(spoiled)[0].is_unreadable()
  expect kinds(read("Big Sandy River / Highway 12 bridge, 8 Jan 2027\ntape / depth / velocity"))
    == ["heading", "heading"]
}
