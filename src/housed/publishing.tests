// Publishing a year, and the corrections that later runs report.
import server/scenarios { read_file, write_file }
import ./main {
  change_definitions, check_ins_file, listed_rows, printed, publish_a_single_stay, publish_one,
  publish_two, read_report, stays_file, with_example, with_no_records, write_check_ins, write_stays,
}

test "without a publication file, the corrections have only their header" with scenarios {
  with_example(() => { expect listed_rows(:corrections).is_empty() })
}

test "a year that has just been published has no corrections" with scenarios {
  with_example(() => {
    publish_one()
    expect printed("--published ONE", as_of: "2025-04-30")
      == printed(as_of: "2025-04-30")
        .replace("As of 2025-04-30\n", "As of 2025-04-30\n2024/25 was published as of 2025-04-30\n")
        .replace("\nCheck-ins that", "\nCorrections: none\n\nCheck-ins that")
    expect listed_rows(:corrections, "--published ONE", as_of: "2025-04-30").is_empty()
  })
}

test "the order of the records doesn't change a publication file" with scenarios {
  with_example(() => {
    publish_one()
    one = read_file("ONE") else panic("it was just published")
    for (name, contents) in [("stays.csv", stays_file), ("check-ins.csv", check_ins_file)] {
      lines = contents.utf8_lossy().lines().map(line => Text(line))
      write_file(name, (lines[..1] + lines[1..].reversed()).join("\n"))
    }

    publish_one()
    expect read_file("ONE") == one
  })
}

// The checksum covers every byte, so this notices any change to the format.
test "a publication file is written as it always has been" with scenarios {
  with_no_records(() => {
    publish_a_single_stay()
    expect read_file("ONE") is some(one) and one.ends_with("\ncrc64 d162dbe0efae70ab\n")
  })
}

fn first_corrections(reported_in: Str) -> List<Text> {
  [
    "a17,2024/25,{reported_in},nights_housed,214,335",
    "a17,2024/25,{reported_in},nights_unconfirmed,121,0",
    "a17,2024/25,{reported_in},12_months,lost_contact,",
  ]
}

test "a year later, the published year is as it was, and late evidence is a correction"
    with scenarios {
  with_example(() => {
    publish_one()
    expect read_report("--published ONE").lines == [
      "As of 2026-04-01",
      "2024/25 was published as of 2025-04-30",
      "",
      "Year People housed Nights housed Nights bridged Nights unconfirmed",
      "2024/25 3 406 12 121",
      "2025/26 4 685 14 260",
      "",
      "Year Months Reached Fell short Lost contact Too recent",
      "2024/25 6 1 1 0 0",
      "2024/25 12 0 1 1 0",
      "2025/26 6 1 0 1 1",
      "2025/26 12 1 1 1 1",
      "",
      "Corrections",
      "",
      "Year Reported in People housed Nights housed Nights bridged Nights unconfirmed",
      "2024/25 (new) 0 +121 0 -121",
      "",
      "Year Reported in Months Reached Fell short Lost contact Too recent",
      "2024/25 (new) 12 0 0 -1 0",
      "",
      "Check-ins that fell in no stay, and weren't used as evidence: 1",
    ]
    expect listed_rows(:corrections, "--published ONE") == first_corrections("(new)")
    expect listed_rows(:spells, "--published ONE")
      .has("a17,2024/25,2024-05-01,2024-05-01,2024-12-01,214,0")
    expect listed_rows(:outcomes, "--published ONE")
      .has("a17,2024/25,12,lost_contact,2024-05-01,2025-05-01,2024-12-01")
    expect printed("--published ONE --show unmatched") == printed("--show unmatched")
  })
}

test "published corrections stay as they were, and new ones follow them" with scenarios {
  with_example(() => {
    publish_one()
    publish_two()
    expect listed_rows(:corrections, "--published TWO") == first_corrections("2025/26")
    before = read_report("--published TWO")

    write_file("check-ins.csv", check_ins_file.replace("2026-04-01", "2025-03-01"))
    after = read_report("--published TWO")
    expect after.lines[..15] == before.lines[..15] and after.lines[14] == "Corrections"
    expect after.lines[2] == "2025/26 was published as of 2026-04-01"
    expect listed_rows(:corrections, "--published TWO")
      == first_corrections("2025/26") + [
        "a17,2024/25,(new),nights_housed,335,304",
        "a17,2024/25,(new),nights_unconfirmed,0,31",
        "a17,2024/25,(new),12_months,,lost_contact",
        "a17,2025/26,(new),nights_housed,365,0",
        "a17,2025/26,(new),nights_unconfirmed,0,365",
        "a17,2025/26,(new),12_months,reached,",
      ]
    expect after.net_changes() == [
      "2024/25 2025/26 0 +121 0 -121",
      "2024/25 (new) 0 -31 0 +31",
      "2025/26 (new) -1 -365 0 +365",
      "2024/25 2025/26 12 0 0 -1 0",
      "2024/25 (new) 12 0 0 +1 0",
      "2025/26 (new) 12 -1 0 0 0",
    ]
  })
}

test "a later year, another reason or another order is accepted" with scenarios {
  changes: List<(Text, Text)> = [
    (
      `"years": [`,
      `"years": [{ "name": "2026/27", "first_day": "2026-04-01", "last_day": "2027-03-31" },`,
    ),
    (`"moved": 7`, `"prison": 30, "moved": 7`),
    ("[6, 12]", "[12, 6]"),
  ]
  with_example(() => {
    publish_one()
    for (from, to) in changes {
      change_definitions(from, to)
      expect listed_rows(:corrections, "--published ONE") == first_corrections("(new)")
    }
  })
}

test "late evidence moves a claim back" with scenarios {
  with_no_records(() => {
    write_stays(["a,flats,2024-08-01,,", "a,respite,2025-03-01,2025-10-01,"])
    write_check_ins(["a,flats,2024-12-01", "a,flats,2026-05-01"])
    publish_one()
    publish_two()
    corrections = listed_rows(:corrections, "--published TWO", as_of: "2026-06-01")
    expect corrections.filter(row => row.contains(",6_months,")) == [
      "a,2024/25,2025/26,6_months,too_recent,lost_contact",
      "a,2024/25,(new),6_months,lost_contact,reached",
      "a,2025/26,(new),6_months,reached,",
    ]

    report = read_report("--published TWO", as_of: "2026-06-01")
    expect report.lines.has("2025/26 6 1 0 0 0") and report.lines.has("(from 2026-04-01) 1 30 0 31")
    expect not corrections.any(row => row.contains("(from"))
  })
}

test "a corrected record moves a claim on" with scenarios {
  with_no_records(() => {
    publish_a_single_stay()
    write_stays(["a,flats,2024-11-01,2025-06-01,"])
    report = read_report("--published ONE", as_of: "2025-06-30")
    expect report.lines[4..6] == ["2024/25 1 212 0 0", "2025/26 1 61 0 0"]
    expect report.lines.has("2024/25 6 1 0 0 0") and report.lines.has("2025/26 6 1 0 0 0")
    expect listed_rows(:corrections, "--published ONE", as_of: "2025-06-30")
      == ["a,2024/25,(new),nights_housed,212,151", "a,2024/25,(new),6_months,reached,"]
  })
}

test "an old copy with another move-in still counts, and so hides its correction" with scenarios {
  with_no_records(() => {
    publish_a_single_stay()
    write_stays(["a,flats,2024-09-01,2025-06-01,", "a,flats,2024-11-01,2025-06-01,"])
    expect listed_rows(:corrections, "--published ONE", as_of: "2025-06-30").is_empty()
  })
}

test "corrections that net to zero still have their rows" with scenarios {
  with_no_records(() => {
    publish_a_single_stay()
    write_stays(["b,flats,2024-09-01,2025-06-01,"])
    expect read_report("--published ONE", as_of: "2025-06-30").net_changes()
      == ["2024/25 (new) 0 0 0 0", "2024/25 (new) 6 0 0 0 0"]
    expect listed_rows(:corrections, "--published ONE", as_of: "2025-06-30") == [
      "a,2024/25,(new),nights_housed,212,0",
      "a,2024/25,(new),6_months,reached,",
      "b,2024/25,(new),nights_housed,0,212",
      "b,2024/25,(new),6_months,,reached",
    ]
  })
}

test "an id that needs quotes has its whole row quoted only while the correction is new"
    with scenarios {
  with_no_records(() => {
    publish_a_single_stay()
    write_stays(["a,flats,2024-09-02,2025-06-01,", `"b, 2",flats,2025-03-31,2025-04-02,`])
    expect listed_rows(:corrections, "--published ONE", as_of: "2025-06-30") == [
      "a,2024/25,(new),nights_housed,212,211",
      `"b, 2","2024/25","(new)","nights_housed","0","1"`,
    ]

    publish_two()
    expect listed_rows(:corrections, "--published TWO")
      == ["a,2024/25,2025/26,nights_housed,212,211", `"b, 2",2024/25,2025/26,nights_housed,0,1`]
  })
}
