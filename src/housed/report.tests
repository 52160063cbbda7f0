// The report and the audit trail, in runs with no publication file.
import server/scenarios { write_file }
import ./main {
  change_definitions, definitions_file, listed_rows, printed, read_report, with_example,
  with_no_records, write_check_ins, write_stays,
}

const report_file: [u8] = embed "../../example/report.txt"

test "the example's report" with scenarios {
  with_example(() => { expect printed() == report_file.utf8_lossy() })
}

test "the example's audit trail" with scenarios {
  with_example(() => {
    expect listed_rows(:spells)[..3] == [
      "a17,2024/25,2024-05-01,2024-05-01,2025-04-01,335,0",
      "a17,2025/26,2024-05-01,2025-04-01,2026-04-01,365,0",
      "b42,2024/25,2025-01-10,2025-01-10,2025-04-01,69,12",
    ]
    expect listed_rows(:outcomes)[..2] == [
      "a17,2024/25,6,reached,2024-05-01,2024-11-01,2026-04-01",
      "c08,2024/25,6,fell_short,2024-11-18,2025-05-18,2025-01-05",
    ]
    expect listed_rows(:unmatched) == ["c08,rooms,2025-02-01"]
  })
}

test "time outside the years is named by its dates" with scenarios {
  with_example(() => {
    write_file(
      "definitions.json",
      definitions_file.replace("2024-04-01", "2024-07-01").replace("2025-03-31", "2024-12-31"),
    )
    report = printed(as_of: "2026-05-01")
    expect report.contains(
      each("\n(up to 2024-06-30) ", "\n(2025-01-01 to 2025-03-31) ", "\n(from 2026-04-01) ")
    )
  })
}

test "an id can't run as a formula" with scenarios {
  with_example(() => {
    write_check_ins(["=1+1,flats,2025-01-01"])
    expect printed("--show unmatched").contains("'=1+1")
  })
}

test "a planned move-out becomes evidence on its day" with scenarios {
  with_no_records(() => {
    write_stays(["a,flats,2025-01-01,2026-01-01,"])
    expect read_report(as_of: "2025-12-31").year("2024/25")
      == ["0 0 0 90", "6 0 0 1 0", "12 0 0 1 0"]
    expect read_report(as_of: "2026-01-01").year("2024/25")
      == ["1 90 0 0", "6 0 0 0 0", "12 0 0 0 0"]
    expect read_report(as_of: "2026-01-01").year("2025/26")
      == ["1 275 0 0", "6 1 0 0 0", "12 1 0 0 0"]
  })
}

test "a respite night cuts a hospital gap short, unless it has that reason too" with scenarios {
  (reason, nights, outcomes) =
    each(("", "1 215 0 0", "6 0 1 0 0"), ("hospital", "1 215 30 0", "6 1 0 0 0"))
  with_no_records(() => {
    write_stays([
      "a,flats,2024-05-01,2024-08-01,hospital",
      "a,respite,2024-08-01,2024-08-02,{reason}",
      "a,flats,2024-09-01,2025-01-01,",
    ])
    expect read_report().year("2024/25")[..2] == [nights, outcomes]
  })
}

test "a check-in on another program's open stay cuts a hospital gap short" with scenarios {
  with_no_records(() => {
    write_stays([
      "a,flats,2024-05-01,2024-08-01,hospital",
      "a,flats,2024-09-01,2025-01-01,",
      "a,support,2024-06-01,,",
    ])
    expect listed_rows(:spells) == ["a,2024/25,2024-05-01,2024-05-01,2025-01-01,214,31"]

    write_check_ins(["a,support,2024-08-05"])
    expect read_report().year("2024/25")[1..] == ["6 0 1 0 0", "12 0 1 0 0"]
    expect listed_rows(:spells) == [
      "a,2024/25,2024-05-01,2024-05-01,2024-08-05,96,0",
      "a,2024/25,2024-09-01,2024-09-01,2025-01-01,122,0",
    ]
  })
}

test "a spell with an open stay can be lost while its gap could still be bridged" with scenarios {
  in_hospital = "a,flats,2025-01-01,2025-03-01,hospital"
  with_no_records(() => {
    change_definitions(`"lost_after_days": 90`, `"lost_after_days": 30`)
    write_stays([in_hospital])
    expect read_report(as_of: "2025-04-10").year("2024/25")[1..] == ["6 0 0 0 1", "12 0 0 0 1"]

    write_stays([in_hospital, "a,hostel,2025-01-01,,"])
    expect read_report(as_of: "2025-04-10").year("2024/25")[1..] == ["6 0 0 1 0", "12 0 0 1 0"]
  })
}
