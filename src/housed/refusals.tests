// Runs that the command refuses.
import server/scenarios { CommandResult, read_file, run_command, write_file }
import ./main {
  Listing, change_definitions, definitions_file, publish_one, publish_two, read_report, refusal,
  refusals, run_housed, stays_file, with_example, with_no_records, write_check_ins, write_stays,
}

// A wrong command line, or a file that can't be read.

test "a missing file or date exits with 2" with scenarios {
  with_example(() => {
    expect run_command("definitions.json x check-ins.csv --as-of 2026-04-01")
      == CommandResult { exit_code: 2, stderr: "housed: \"x\": no such file or folder\n" }
    expect run_command("definitions.json stays.csv check-ins.csv").exit_code == 2
  })
}

test "publishing with a listing, or a missing publication file, exits with 2" with scenarios {
  with_example(() => {
    for listing in Listing.all {
      run = run_housed("--publish 2024/25 --show {listing.name}", as_of: "2025-04-30")
      expect run.exit_code == 2 and run.stdout == ""
      expect run.stderr.contains("--publish can't be used with --show")
    }

    expect run_housed("--published x")
      == CommandResult { exit_code: 2, stderr: "housed: \"x\": no such file or folder\n" }
  })
}

test "an option that's given twice is refused by name, even with the same value" with scenarios {
  (name, options) = each(
    ("--published", "--published TWO --published ONE"),
    ("--published", "--published ONE --published TWO"),
    ("--published", "--published TWO --publish 2025/26 --published=ONE"),
    ("--as-of", "--as-of 2026-04-01"),
    ("--show", "--show spells --show programs"),
    ("--publish", "--publish 2025/26 --publish 2024/25"),
  )
  with_example(() => {
    publish_one()
    publish_two()
    run = run_housed(options)
    expect run.exit_code == 2 and run.stdout == ""
    expect run.stderr.lines()[0].words().has(name)
  })
}

// Wrong records and definitions.

test "bad input names its file, and gives no figures" with scenarios {
  (file, text, problem) = each(
    (
      "check-ins.csv",
      "person,program,date\na17,flats,1/2/25",
      "date: must be a date, such as 2026-01-02, on line 2",
    ),
    (
      "stays.csv",
      stays_file.utf8_lossy().replace("eviction", "evicted"),
      "person c08 left for the reason evicted, which has no gap rule",
    ),
    (
      "definitions.json",
      definitions_file.utf8_lossy().replace("2025-03-31", "2025-04-01"),
      "the year 2025/26 overlaps another",
    ),
  )
  with_example(() => {
    write_file(file, text)
    expect run_housed() == refusal("{file}: {problem}")
  })
}

test "a bad row under repeated columns, or a needed column that's repeated, is refused"
    with scenarios {
  with_example(() => {
    write_file(
      "stays.csv",
      "person,program,move_in,move_out,reason,notes,notes\n"
        + "a,flats,2024-05-01,2024-06-01,,x,y\nb,flats,2024-13-01,,,x,y\n",
    )
    expect run_housed()
      == refusal("stays.csv: move_in: must be a date, such as 2026-01-02, on line 3")

    write_file(
      "stays.csv",
      "person,program,move_in,move_out,reason,move_out\na,flats,2024-05-01,2024-06-01,,2024-07-01\n",
    )
    expect run_housed() == refusal("stays.csv: two columns have the same name, on line 1")
  })
}

// Clashes.

test "a stay with two move-outs is refused, in either order and whatever is asked for"
    with scenarios {
  rows: List<Text> = ["a,flats,2025-04-01,2025-11-01,", "a,flats,2025-04-01,2025-06-01,eviction"]
  listed = each(copy rows, rows.reversed())
  listing = each(Listing.all)
  with_no_records(() => {
    write_stays(listed)
    expect run_housed("--show {listing.name}") == refusal(
      "stays.csv: person a has more than one move-out"
        + " for the stay in flats from 2025-04-01: 2025-06-01, 2025-11-01"
    )
  })
}

test "a move-out only clashes once the cut-off has reached it" with scenarios {
  with_no_records(() => {
    write_stays(["a,flats,2025-04-01,2025-11-01,", "a,flats,2025-04-01,2025-06-01,eviction"])
    expect read_report(as_of: "2025-10-31").year("2025/26")
      == ["1 61 0 0", "6 0 1 0 0", "12 0 1 0 0"]
    expect run_housed(as_of: "2025-11-01").exit_code == 1
  })
}

test "every clashing stay has one line, in order, with each of its move-outs once" with scenarios {
  with_no_records(() => {
    write_stays([
      "b,rooms,2025-05-01,2025-05-10,",
      "a,flats,2025-04-01,2025-11-01,",
      "c,flats,2025-04-01,2025-08-01,",
      "a,flats,2025-04-01,2025-06-01,eviction",
      "a,flats,2025-04-01,2025-07-01,",
      "a,flats,2025-04-01,2025-11-01,",
      "b,rooms,2025-05-01,2025-05-09,moved",
    ])
    expect run_housed() == refusals([
      "stays.csv: person a has more than one move-out"
        + " for the stay in flats from 2025-04-01: 2025-06-01, 2025-07-01, 2025-11-01",
      "stays.csv: person b has more than one move-out"
        + " for the stay in rooms from 2025-05-01: 2025-05-09, 2025-05-10",
    ])
  })
}

test "clashes are in order of their ids' bytes, so p10's comes before p9's" with scenarios {
  problem =
    "has more than one move-out for the stay in flats from 2024-05-01: 2024-06-01, 2024-07-01"
  with_no_records(() => {
    write_stays([
      "p9,flats,2024-05-01,2024-06-01,",
      "p9,flats,2024-05-01,2024-07-01,",
      "p10,flats,2024-05-01,2024-06-01,",
      "p10,flats,2024-05-01,2024-07-01,",
    ])
    expect run_housed()
      == refusals(["stays.csv: person p10 {problem}", "stays.csv: person p9 {problem}"])
  })
}

test "a space around an id hides no clash, and a line break in one starts no line" with scenarios {
  with_no_records(() => {
    write_stays([
      "\"a\nb\",flats,2025-04-01,2025-06-01,",
      "\"a\nb\",flats\u{a0},2025-04-01,2025-07-01,",
    ])
    expect run_housed() == refusal(
      `stays.csv: person a\x0ab has more than one move-out`
        + " for the stay in flats from 2025-04-01: 2025-06-01, 2025-07-01"
    )
  })
}

test "records with a clash can't be published, or be reported beside a publication" with scenarios {
  with_example(() => {
    publish_one()
    write_stays(["a,flats,2024-05-01,2024-11-01,", "a,flats,2024-05-01,2024-06-01,"])
    write_check_ins([])
    run = run_housed(each("--publish 2024/25", "--published ONE"))
    expect run.exit_code == 1 and run.stdout == "" and run.stderr.contains("more than one move-out")
  })
}

// Publishing, and runs that don't follow on from a publication.

test "a year that's out of turn or isn't over can't be published" with scenarios {
  with_example(() => {
    expect run_housed("--publish 2025/26")
      == refusal("the year 2025/26 can't be published before 2024/25")
    expect run_housed("--publish 2030/31") == refusal("the definitions have no year named 2030/31")
    expect run_housed("--publish 2024/25", as_of: "2025-03-31")
      == refusal("the year 2024/25 needs a cut-off after its last day, 2025-03-31")
    expect run_housed("--publish 2024/25", as_of: "2025-04-01").exit_code == 0

    publish_one()
    expect run_housed("--published ONE --publish 2024/25")
      == refusal("the year 2024/25 has already been published")
    expect run_housed("--published ONE", as_of: "2025-04-29")
      == refusal("ONE: the cut-off is before 2025-04-30, which is the latest publication's")
  })
}

test "a file that was published as of a mistyped year refuses every earlier cut-off"
    with scenarios {
  with_example(() => {
    publish_one(as_of: "2062-04-30")
    expect run_housed("--published ONE")
      == refusal("ONE: the cut-off is before 2062-04-30, which is the latest publication's")
  })
}

test "a publication file that's empty, cut short or altered is refused" with scenarios {
  with_example(() => {
    publish_one()
    one = read_file("ONE") else panic("it was just published")
    write_file("ONE", "")
    expect run_housed("--published ONE") == refusal("ONE: the file is empty")

    damaged: List<List<u8>> = [
      one.bytes[..one.size / 2],
      one.bytes.replace("406", "407"),
      one.bytes.replace("\n", "\r\n"),
      one.bytes.replace("a17", [0xff, '1', '7']),
    ]
    for contents in damaged {
      write_file("ONE", contents)
      expect run_housed("--published ONE")
        == refusal("ONE: the file has been cut short or altered, or isn't a publication file")
    }
  })
}

test "definitions that would judge a published year differently are refused" with scenarios {
  differs = "differs from the latest publication's"
  changes: List<(Text, Text, Text)> = [
    (`"max_nights": 7`, `"max_nights": 8`, "max_nights {differs}"),
    (`"hospital": 60`, `"hospital": 30`, "the gap limit for hospital is missing, or {differs}"),
    (`days": 90`, `days": 91`, "lost_after_days {differs}"),
    ("[6, 12]", "[6]", "milestone_months {differs}"),
    (
      "2024/25",
      "2024",
      "the published year 2024/25 is missing, or has another name or other dates",
    ),
    (
      `"years": [`,
      `"years": [{ "name": "2023/24", "first_day": "2023-04-01", "last_day": "2024-03-31" },`,
      "the year 2023/24 is new, and is before the published year 2024/25",
    ),
  ]
  with_example(() => {
    publish_one()
    for (from, to, problem) in changes {
      change_definitions(from, to)
      expect run_housed("--published ONE") == refusal("definitions.json: {problem}")
    }
  })
}
