// Reading the options and the files.
import server/scenarios { CommandResult, run_command, write_file }
import ../main { four_jobs, refused, repeated_jobs, roomy, spares, with_example, with_four_parts }

test "bad input is refused, with its file and line" with scenarios {
  with_example(() => {
    expect spares("--max-weight -1 --max-value 400").exit_code == 2
    expect spares("--max-weight 12").exit_code == 2
    expect run_command("nowhere jobs {roomy}") == refused(2, "nowhere: no such file or folder")

    write_file("jobs", "job,date,part,quantity\n1,2026-11-02,COG,1\n")
    expect spares(roomy) == refused(2, "jobs: part COG isn't in the parts file, on line 2")

    write_file("parts", "part,weight_kg,value\n")
    expect spares(roomy) == refused(2, "parts: there's no column named required, on line 1")
  })
}

test "a job with two dates is refused" with scenarios {
  with_four_parts(() => {
    write_file("jobs", "{four_jobs}2,2026-11-10,BELT,1\n")
    expect spares("--max-weight 7 --max-value 200")
      == refused(2, "jobs: job 2 is dated both 2026-11-03 and 2026-11-10, on line 6")
  })
}

test "a no-break space after an id doesn't let half of a repair count as completed" with scenarios {
  with_example(() => {
    write_file("parts", "part,weight_kg,value,required\nBELT,1,1,\nTENS,1,1,\n")
    write_file("jobs", "job,date,part,quantity\n7,2026-11-02,BELT,1\n7\u{a0},2026-11-02,TENS,1\n")
    expect spares("--max-weight 1 --max-value 9").stdout.count("0 of 1") == 2
  })
}

test "two stray quotes can't hide a safety item" with scenarios {
  rows = each(
    """
      part,name,weight_kg,value,required
      HOSE,"Pressure hose,1.5,38,
      LOCK,Lockout kit,1.2,45,1
      PIPE,Pipe 3/4",0.6,28,
      BELT,Drive belt,0.6,28,
      """,
    """
      part,name,weight_kg,value,required,notes
      BELT,Drive belt,0.6,28,,"check the length
      LOCK,Lockout kit,1.2,45,1,
      PIPE,Pipe,0.6,28,,bore 3/4"
      """,
  )
  with_example(() => {
    write_file("parts", "{rows}\n")
    write_file("jobs", "job,date,part,quantity\n1,2026-11-02,BELT,1\n")
    expect spares(roomy) == refused(
      2,
      "parts: a cell has a line break, or a quote isn't closed, so look for a stray quote, on line 2",
    )
  })
}

test "a part's name may have a doubled quote, and a job's notes a line break" with scenarios {
  with_example(() => {
    write_file(
      "parts",
      "part,name,weight_kg,value,required\r\nLOCK,Lockout kit,1.2,45,1\r\n"
        + "PIPE,\"Pipe 3/4\"\", steel\",0.6,28,\r\n",
    )
    write_file(
      "jobs",
      """
        job,date,part,quantity,notes
        1,2026-11-02,PIPE,1,"Leak at the joint.
        Tested after the repair."
        2,2026-11-03,PIPE,1,
        """,
    )
    expect spares(roomy) == CommandResult {
      stdout: """
        Parts to stock: 2
        Part  Stock  Was  Required  Name
        LOCK      1    1         1  Lockout kit
        PIPE      2    2            Pipe 3/4", steel

        Parts no longer stocked: none

                 Completed on first visit  Weight (kg)   Value
        Old kit                    2 of 2        2.400  101.00
        New kit                    2 of 2        2.400  101.00
        Limit                                   12.000  400.00

        Jobs won: none

        Jobs lost: none

        """,
    }
  })
}

test "repeated rows are added up, with a warning" with scenarios {
  with_example(() => {
    write_file(
      "parts",
      "part,name,weight_kg,value,required\nBELT,Drive belt,0.6,28,\nFUSE,Fuse,0.02,2.50,\n",
    )
    write_file("jobs", repeated_jobs)
    expect spares(roomy) == CommandResult {
      stdout: """
        Parts to stock: 2
        Part  Stock  Was  Required  Name
        BELT      2    2            Drive belt
        FUSE      7    7            Fuse

        Parts no longer stocked: none

                 Completed on first visit  Weight (kg)   Value
        Old kit                    2 of 2        1.340   73.50
        New kit                    2 of 2        1.340   73.50
        Limit                                   12.000  400.00

        Jobs won: none

        Jobs lost: none

        """,
      stderr: "spares: jobs: repeated rows were added up: 2, the first on line 6\n",
    }
  })
}

test "a run that prints no report doesn't warn of repeated rows" with scenarios {
  with_example(() => {
    write_file("jobs", repeated_jobs)
    expect spares("--max-weight 1 --max-value 400")
      == refused(1, "a kit of just the safety items is over the weight limit")
  })
}
