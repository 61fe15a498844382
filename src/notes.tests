import ./units { Time, date_and_time, litres }

const at_three = 1_798_858_800  // 2027-01-02 03:00.

test "litres have up to two decimals" {
  (written, volume) = each(
    ("12000.5", 1_200_050),
    ("12000.05", 1_200_005),
    ("012000", 1_200_000),
    ("0.01", 1),
    ("42949672.95", 0xffff_ffff),
  )
  expect parse("2027-01-02 03:00,{written}") == [Note { time: at_three, volume }]
}

test "any other amount is refused" {
  written = each(
    "",
    "0",
    "0.00",
    "42949672.96",
    "92233720368547758",
    "99999999999999999999",
    "1.000",
    "1.",
    ".5",
    "1.2.3",
    "+5",
    "-5",
    "1.-5",
    "1e3",
    "12,000",
    "12 000",
    "5,",
    "5 L",
    "5 # x",
    "\t5",
  )
  expect parse("2027-01-02 03:00,{written}") fails BadLine { number: 1 }
}

test "a time that doesn't exist, or is written another way, is refused" {
  written = each(
    "",
    "2027-02-29 03:00",
    "2027-13-01 03:00",
    "2027-01-02 24:00",
    "2027-01-02 03:60",
    "2027-01-02",
    "2027-01-02 3:00",
    "2027-1-2 03:00",
    "2027-01-02 03:00:00",
    "2027-01-02T03:00",
    "2027-01-02  03:00",
    "2027-01-02 03:00Z",
    "02/01/2027 03:00",
  )
  expect parse("{written},5") fails BadLine { number: 1 }
}

test "a note may be from a time that the gauge can't record" {
  expect parse("1969-12-31 23:59,1\n9999-12-31 23:59,1").map(note => note.time)
    == [-60, 253_402_300_740]
}

test "a file may have no notes" {
  expect parse(each("", "\u{feff}", "\n \t\r\n", "#2027-01-02 03:00,5")).is_empty()
}

test "the first bad line is named, counting those that are skipped" {
  bad = each("time,litres", " # indented", "\u{feff}2027-01-02 03:00,5", "2027-01-02 03:00")
  expect parse("\u{feff}# January\r\n\r\n2027-01-02 03:00,5\n{bad}\nworse\n") fails BadLine {
    number: 4,
  }
}

test "only a CR just before an LF shares its line ending" {
  (endings, number) = each(("\r\n", 2), ("\n\r", 3), ("\r\r", 3), ("\r\r\n", 3))
  expect parse("# January{endings}bad") fails BadLine { number }
}

test "bytes that aren't UTF-8 only matter outside a comment" {
  expect parse(concat(["# 15 ", [0xb0], "C\n2027-01-02 03:00,5"])).size == 1
  expect parse(concat(["\n2027-01-02 03:00,5", [0xa0]])) fails BadLine { number: 2 }
}

table Ending | text: Str {
  lf         | "\n"
  crlf       | "\r\n"
  cr         | "\r"
}

data Written { at: Time, volume: NotedVolume, is_padded: Bool, ending: Ending, has_comment: Bool }

test "however notes are laid out, they're all read in order, and a bad line is named" (
  lines: List<Written>,
  has_mark: Bool,
) {
  var text: Text = if has_mark { "\u{feff}" } else { "" }
  for line in lines {
    pad = if line.is_padded { "  " } else { "" }
    end = line.ending.text
    amount = litres(line.volume).replace(",", "")
    if line.has_comment { text += "# A comment{end}{pad}{end}" }
    text += "{pad}{date_and_time(line.at)}{pad},{pad}{amount}{pad}{end}"
  }

  expect parse(text) == lines.map(line => Note { time: line.at / 60 * 60, volume: line.volume })

  number = 1 + lines.size + 2 * lines.count(line => line.has_comment)
  expect parse(text + "bad") fails BadLine { number }
}
