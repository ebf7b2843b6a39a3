import ./journey { travel }
import ./samples { belt_of, two_gaps_code }
import ./scenes

test "a link holds the whole puzzle" {
  sent = read(two_gaps_code) else panic("it's a puzzle")
  expect sent.scene.title == "Two Gaps"
    and sent.scene.inkwell == 260
    and code_of(sent) == two_gaps_code
}

test "a copy of each scene arrives with its title, its backdrop, its pieces and its answer" {
  title = "Łódź ~ 50% & <b>橋</b>"
  for played in scenes.all {
    planned = plan.copy_of(played).edited(:retitle(title))
    code = code_of(puzzle_from(planned, played.answer) else panic("it can be sent"))
    expect code.percent_encode() == code
    arrived = read(code) else panic("it can be read")
    expect arrived.scene.title == title and arrived.scene.backdrop == played.backdrop
    expect arrived.scene.answer == played.answer and read(code_of(arrived)) == arrived
    expect arrived.plan.laps.map(lap => Set.of(lap)) == planned.laps.map(lap => Set.of(lap))
  }
}

test "a link that breaks a rule is refused" {
  (part, altered) = each(
    ("100.100.223.100", "100.100.180.100"),
    ("l.200.125", "l.200.143"),
    ("g.0.100.100-g.180.480.100_lap-g.0.150.100-g.223.480.100", "g.0.480.100_lap-g.0.480.100"),
    ("g.0.100.100", "g.0.181.100"),
    ("g.0.100.100", "g.10.100.100"),
    ("g.0.480.100", "g.0.470.100"),
    ("g.0.480.100", "g.0.9223372036854775807.100"),
    ("g.0.480.100", "g.0.480.100.100"),
    ("l.200.125", "l.200.125" + "-l.200.125".repeat(10)),
    ("_lap-g.0.480.100", "_lap-g.0.480.100".repeat(4)),
    ("_lap-g.0.480.100", "_lapse-g.0.480.100"),
    ("54776f2047617073", ""),
    ("54776f2047617073", "61".repeat(41)),
    ("54776f2047617073", "ff"),
    ("morning", "teatime"),
    ("_100.100.223.100", ""),
    ("223.100", "223.100_9.9.9.9"),
    ("223.100", "223.100_0.260.478.260"),
  )
  expect two_gaps_code.contains(part) and read(two_gaps_code.replace(part, altered)) is none
}

test "the order of the pieces doesn't make another puzzle, but anything else does" {
  reordered = two_gaps_code.replace("g.223.480.100-l.200.125", "l.200.125-g.223.480.100")
  expect reordered != two_gaps_code and read(reordered) == read(two_gaps_code)
  for (part, altered) in [
    ("7073_", "7074_"), ("morning", "noon"), ("125", "126"), ("_100.", "_99."),
  ] {
    expect read(two_gaps_code.replace(part, altered)) is some(other)
      and other != read(two_gaps_code)
  }
}

type Figure = Int where -10 <= it <= 490

test "with any figure altered or its end torn off, a link is refused or is a fair puzzle" (
  place: u8,
  figure: Figure,
) {
  var words = two_gaps_code.split('.').list().map(word => Text(word))
  words[Int(place) % words.size] = "{figure}"
  for code in [words.join("."), Text(two_gaps_code.first_bytes(place))] {
    played = (read(code) else continue).scene
    answer = belt_of(played.answer, inkwell: played.inkwell)
    expect played.stars(answer, travel(played.land, answer)) == 3
    expect not travel(played.land, Belt(played.inkwell)).is_home()
  }
}

test "a show of a puzzle reads back, unless its ink or its puzzle breaks a rule" {
  code = two_gaps_code + "~90.100.235.100~20.200.-30.210"
  (played, inked) = read_show(code) else panic("it's a show")
  expect played == read(two_gaps_code) and show_code(played, inked) == code
  expect read_show(two_gaps_code + "~0.9.260.9") is not none
    and read_show(two_gaps_code + "~0.9.261.9") is none
  expect read_show(code.replace("l.200.125", "l.200.143")) is none and read_show(code + "~") is none
}
