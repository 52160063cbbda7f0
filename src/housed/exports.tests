// Untidy exports that are still accepted: stays that are listed more than once, cancelled bookings
// and extra columns.
import server/scenarios { write_file }
import ./main {
  listed_rows, read_report, refusal, run_housed, with_no_records, write_check_ins, write_stays,
}

const empty_year: List<Text> = ["0 0 0 0", "6 0 0 0 0", "12 0 0 0 0"]

test "stays in different programs don't clash" with scenarios {
  with_no_records(() => {
    write_stays(["a,flats,2025-04-01,2025-11-01,", "a,hostel,2025-04-01,2025-06-01,eviction"])
    expect read_report().year("2025/26") == ["1 214 0 0", "6 1 0 0 0", "12 0 1 0 0"]
  })
}

test "different people's stays don't clash" with scenarios {
  with_no_records(() => {
    write_stays(["a,flats,2025-04-01,2025-11-01,", "b,flats,2025-04-01,2025-06-01,eviction"])
    expect read_report().year("2025/26") == ["2 275 0 0", "6 1 1 0 0", "12 0 2 0 0"]
  })
}

test "rows that differ only in their reason don't clash" with scenarios {
  with_no_records(() => {
    write_stays([
      "a,flats,2025-04-01,2025-06-01,eviction", "a,flats,2025-04-01,2025-06-01,hospital",
      "a,flats,2025-06-20,2025-11-01,",
    ])
    expect read_report().year("2025/26") == ["1 195 0 0", "6 0 1 0 0", "12 0 1 0 0"]
  })
}

test "a cancelled booking and an open copy don't clash with a move-out" with scenarios {
  with_no_records(() => {
    write_stays([
      "a,flats,2025-04-01,2025-04-01,", "a,flats,2025-04-01,,", "a,flats,2025-04-01,2025-11-01,",
    ])
    expect read_report().year("2025/26") == ["1 214 0 0", "6 1 0 0 0", "12 0 1 0 0"]
  })
}

test "an old copy's move-out ends a stay that was extended past the cut-off" with scenarios {
  extended = "a,flats,2024-05-01,2026-09-01,"
  with_no_records(() => {
    write_stays([extended])
    write_check_ins(["a,flats,2026-03-01"])
    expect read_report().year("2024/25") == ["1 335 0 0", "6 1 0 0 0", "12 0 0 0 0"]
    expect read_report().year("2025/26") == ["1 334 0 31", "6 0 0 0 0", "12 1 0 0 0"]

    write_stays([extended, "a,flats,2024-05-01,2024-08-01,"])
    expect read_report().year("2024/25") == ["1 92 0 0", "6 0 1 0 0", "12 0 1 0 0"]
    expect read_report().year("2025/26") == empty_year
    expect listed_rows(:unmatched) == ["a,flats,2026-03-01"]
  })
}

// The third row was exported before the booking was cancelled.
const cancelled_rows: List<Text> = [
  "a,hostel,2024-05-01,2024-08-01,",
  "a,flats,2024-08-08,2024-08-08,",
  "a,flats,2024-08-08,,",
  "a,hostel,2024-08-15,2024-12-01,",
]

test "an open copy of a cancelled booking bridges no gap, and earns no milestone" with scenarios {
  planned = each("", "2026-08-08")
  rows = cancelled_rows.map(row => row.replace(",,", ",{planned},"))
  listed = each(copy rows, rows.reversed())
  with_no_records(() => {
    write_stays(listed)
    expect read_report().year("2024/25") == ["1 200 0 0", "6 0 1 0 0", "12 0 1 0 0"]
    expect read_report().year("2025/26") == empty_year
  })
}

test "an open stay counts if it has a check-in, or the cancelled booking was elsewhere"
    with scenarios {
  (program, check_in) = each(("flats", "a,flats,2024-08-08"), ("rooms", ""))
  var rows = copy cancelled_rows
  rows[1] = "a,{program},2024-08-08,2024-08-08,"
  with_no_records(() => {
    write_stays(rows)
    write_check_ins([check_in])
    expect read_report().year("2024/25") == ["1 200 14 128", "6 1 0 0 0", "12 0 0 1 0"]
    expect read_report().year("2025/26") == ["0 0 0 365", "6 0 0 0 0", "12 0 0 0 0"]
  })
}

test "a rebooked stay counts once the cut-off has reached its check-in" with scenarios {
  with_no_records(() => {
    write_stays(cancelled_rows[1..3])
    write_check_ins(["a,flats,2025-03-01"])
    expect read_report(as_of: "2025-02-28").year("2024/25") == empty_year
    expect read_report(as_of: "2025-02-28").year("2025/26") == empty_year
    expect read_report(as_of: "2025-03-01").year("2024/25")
      == ["1 205 0 0", "6 1 0 0 0", "12 0 0 0 1"]
  })
}

// An earlier version, which counted the open copy, wrote this from `cancelled_rows`.
const open_copy_counted: [u8] = embed "open-copy-counted.published"

test "a year that was published with a cancelled booking's open copy is corrected" with scenarios {
  with_no_records(() => {
    write_stays(cancelled_rows)
    write_file("ONE", open_copy_counted)
    expect read_report("--published ONE").year("2024/25") == [
      "1 200 14 128", "6 1 0 0 0", "12 0 0 1 0", "(new) 0 0 -14 -128", "(new) 6 -1 +1 0 0",
      "(new) 12 0 +1 -1 0",
    ]
    expect listed_rows(:corrections, "--published ONE") == [
      "a,2024/25,(new),nights_bridged,14,0",
      "a,2024/25,(new),nights_unconfirmed,128,0",
      "a,2024/25,(new),6_months,reached,fell_short",
      "a,2024/25,(new),12_months,lost_contact,fell_short",
    ]
  })
}

test "extra columns may have the same name" with scenarios {
  with_no_records(() => {
    write_stays(["a,flats,2024-05-01,,"])
    write_file("check-ins.csv", "id,person,program,date,id\n1,a,flats,2024-06-01,2\n")
    expect listed_rows(:programs) == ["2024/25,flats,1,31"]

    write_file(
      "stays.csv",
      "person,program,move_in,move_out,reason,notes,notes\na,flats,2024-05-01,2024-06-01,,x,y\n",
    )
    write_check_ins([])
    expect listed_rows(:programs) == ["2024/25,flats,1,31"]
  })
}

test "a row is skipped as blank only if all of its needed cells are empty" with scenarios {
  numbered =
    "row,person,program,move_in,move_out,reason\n1,a,flats,2024-05-01,2024-06-01,\n2,,,,,\n"
  with_no_records(() => {
    write_file("stays.csv", numbered)
    expect listed_rows(:programs) == ["2024/25,flats,1,31"]

    write_file("stays.csv", numbered + "3,,,,,moved\n")
    expect run_housed() == refusal("stays.csv: person: can't be blank, on line 4")
  })
}
