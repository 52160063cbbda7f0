// `--show programs`.
import server/scenarios
import ./main {
  listed_rows, publish_a_single_stay, read_report, refusal, run_housed, with_example,
  with_no_records, write_check_ins, write_stays,
}

// a17's nine nights in both the hostel and the flat go to the flat.
test "the example's programs add up to its 527 and 685 nights" with scenarios {
  with_example(() => {
    expect listed_rows(:programs) == [
      "2024/25,flats,2,373",
      "2024/25,hostel,2,106",
      "2024/25,rooms,1,48",
      "2025/26,flats,3,624",
      "2025/26,rooms,1,61",
    ]
  })
}

test "someone who moves is in both programs' rows, which can't be published" with scenarios {
  with_no_records(() => {
    write_stays([
      "a,hostel,2024-05-01,2024-06-10,moved",
      "a,flats,2024-06-10,2025-06-01,",
      "b,hostel,2025-03-30,2025-04-02,",
    ])
    expect listed_rows(:programs)
      == ["2024/25,flats,1,295", "2024/25,hostel,2,42", "2025/26,flats,1,61", "2025/26,hostel,1,1"]

    run = run_housed("--show programs --publish 2024/25")
    expect run.exit_code == 2 and run.stdout == ""
  })
}

test "bridged nights belong to no program" with scenarios {
  with_no_records(() => {
    write_stays([
      "a,hostel,2024-09-01,2024-11-15,hospital",
      "a,rooms,2024-12-01,2025-01-05,",
      "a,hostel,2025-02-01,2025-02-11,",
    ])
    expect listed_rows(:programs) == ["2024/25,hostel,1,85", "2024/25,rooms,1,35"]
  })
}

test "a program with no confirmed night has no row" with scenarios {
  with_no_records(() => {
    write_stays([
      "a,flats,2025-06-01,,", "b,hostel,2025-06-01,,", "c,respite,2025-07-01,2025-07-01,",
    ])
    write_check_ins(["a,flats,2025-08-01", "a,rooms,2025-09-01"])
    expect listed_rows(:programs) == ["2025/26,flats,1,61"]
    expect listed_rows(:programs, as_of: "2025-07-31").is_empty()
  })
}

test "a program takes a night from another only once a check-in confirms it" with scenarios {
  with_no_records(() => {
    write_stays(["a,hostel,2025-06-01,2025-07-01,", "a,flats,2025-06-11,,"])
    expect listed_rows(:programs) == ["2025/26,hostel,1,30"]

    write_check_ins(["a,flats,2025-06-16"])
    expect listed_rows(:programs) == ["2025/26,flats,1,5", "2025/26,hostel,1,25"]
  })
}

test "programs are in order of date and then of bytes, even outside the years" with scenarios {
  with_no_records(() => {
    write_stays(["a,rooms,2024-03-30,2024-04-03,", "b,Shelter,2024-04-01,2024-04-02,"])
    expect listed_rows(:programs)
      == [`"(up to 2024-03-31)","rooms","1","2"`, "2024/25,Shelter,1,1", "2024/25,rooms,1,2"]
  })
}

test "ids that differ only in case are different people, and different programs" with scenarios {
  with_no_records(() => {
    write_stays([
      "a,flats,2024-05-01,2024-06-01,",
      "A,flats,2024-05-01,2024-06-01,",
      "a,Flats,2024-05-01,2024-05-11,",
    ])
    expect listed_rows(:programs) == ["2024/25,Flats,1,10", "2024/25,flats,2,52"]
  })
}

test "a published year's programs include its corrections" with scenarios {
  with_no_records(() => {
    publish_a_single_stay()
    write_stays(["a,flats,2024-11-01,2025-06-01,"])
    expect listed_rows(:programs, "--published ONE", as_of: "2025-06-30")
      == ["2024/25,flats,1,151", "2025/26,flats,1,61"]

    report = read_report("--published ONE", as_of: "2025-06-30")
    expect report.lines.has("2024/25 1 212 0 0") and report.lines.has("2024/25 (new) 0 -61 0 0")
    expect run_housed("--show programs --published ONE", as_of: "2025-06-29")
      == refusal("ONE: the cut-off is before 2025-06-30, which is the latest publication's")
  })
}

test "a published year's nights can move to another program with no correction" with scenarios {
  with_no_records(() => {
    publish_a_single_stay()
    write_stays(["a,hostel,2024-09-01,2025-06-01,"])
    expect read_report("--published ONE", as_of: "2025-06-30").lines.has("Corrections: none")
    expect listed_rows(:programs, "--published ONE", as_of: "2025-06-30")
      == ["2024/25,hostel,1,212", "2025/26,hostel,1,61"]
  })
}
