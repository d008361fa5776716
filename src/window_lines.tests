import csv

fn line_for(window: Span, cells: [Text]) -> Text {
  var line = "{spans.timestamp(window.start)},{spans.timestamp(window.end)},"
  csv.add_exact_row(edit line, cells, ',', line_ending: :lf)
  line
}

test "a line is kept or left out whole, whatever its cells hold" (cells: List<Text>) {
  early = Span { start: 0, end: 10 }
  late = Span { start: 10, end: 20 }
  early_line = line_for(early, cells + ["\n" + line_for(late, ["a decoy"])])
  late_line = line_for(late, ["\"\r\n"] + cells)
  text = late_line + early_line + late_line
  expect during(text, early) == early_line.bytes
  expect during(text, late) == late_line.repeat(2).bytes
  expect during(text, spans.all_time) == text.bytes
}

test "any window that can be saved is read back exactly" (window: Span) {
  if window.start == window.end or window.end == spans.all_time.end { return }
  expect window_of(line_for(window, ["a"])) == window
}

test "text that a join wouldn't write is noticed" {
  times = "2027-01-07T09:00:00Z,2027-01-07T09:10:00Z"
  text = each("{times},a", "{times},\"a\n", "{times},a\n\n", "a,{times}\n")
  expect during(text, spans.all_time) is none
}
