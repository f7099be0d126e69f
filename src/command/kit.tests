// Choosing a kit, with no real van.
import server/scenarios { CommandResult, write_file }
import ../main { example_report, refused, roomy, spares, with_example, with_four_parts }

test "the example" with scenarios {
  with_example(() => {
    expect spares(roomy) == CommandResult { stdout: example_report.utf8_lossy() }
  })
}

test "with no jobs, the van carries just the safety items" with scenarios {
  with_example(() => {
    write_file("jobs", "job,date,part,quantity\n")
    expect spares("--max-weight 2.04 --max-value 75").stdout == """
      Parts to stock: 3
      Part  Stock  Was  Required  Name
      LOCK      1    1         1  Lockout kit
      AID       1    1         1  First aid kit
      FUSE      2    2         2  Fuse

      Parts no longer stocked: none

               Completed on first visit  Weight (kg)  Value
      Old kit                    0 of 0        2.040  75.00
      New kit                    0 of 0        2.040  75.00
      Limit                                    2.040  75.00

      Jobs won: none

      Jobs lost: none

      """
  })
}

test "the van is restocked on Mondays, and not at New Year" with scenarios {
  with_four_parts(() => {
    write_file(
      "jobs",
      """
        job,date,part,quantity
        MON2,2027-01-04,FUSE,2
        SUN1,2027-01-03,FUSE,1
        MON1,2026-12-28,FUSE,2
        SUN0,2026-12-27,FUSE,2
        THU,2026-12-31,BELT,1

        """,
    )
    expect spares("--max-weight 1.84 --max-value 200") == CommandResult {
      stdout: """
        Parts to stock: 2
        Part  Stock  Was  Required  Name
        AID       1    1         1  Part AID
        FUSE      3    3         2  Part FUSE

        Parts no longer stocked: none

                 Completed on first visit  Weight (kg)   Value
        Old kit                    4 of 5        0.860   32.50
        New kit                    4 of 5        0.860   32.50
        Limit                                    1.840  200.00

        Jobs won: none

        Jobs lost: none

        """,
    }
  })
}

test "no list is printed if the safety items don't fit" with scenarios {
  with_example(() => {
    expect spares("--max-weight 2.039 --max-value 75")
      == refused(1, "a kit of just the safety items is over the weight limit")
    expect spares("--max-weight 2.04 --max-value 74.99")
      == refused(1, "a kit of just the safety items is over the value limit")
  })
}

test "every unit of a safety item counts toward the weight, to the gram" with scenarios {
  with_four_parts(() => {
    expect spares("--max-weight 0.839 --max-value 200")
      == refused(1, "a kit of just the safety items is over the weight limit")
  })
}

test "the earliest and latest dates, and the largest numbers, get through Python and the search"
    with scenarios {
  with_example(() => {
    write_file("parts", "part,weight_kg,value,required\nPIN,0.001,0.01,\n")
    write_file(
      "jobs",
      "job,date,part,quantity\n1,0001-01-01,PIN,9223372036854775806\n2,9999-12-31,PIN,1\n",
    )
    result = spares("--max-weight 9223372036854775.807 --max-value 92233720368547758.07")
    expect result.exit_code == 0 and result.stdout.count("2 of 2") == 2
    expect spares("--max-weight 0 --max-value 0").stdout.count("0 of 2") == 2
  })
}
