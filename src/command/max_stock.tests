// Limiting a part, with the column max_stock.
import server/scenarios { CommandResult, read_file, write_file }
import ../main {
  example_report, example_van, four_parts, refused, repeated_jobs, roomy, spares, with_example,
  with_four_parts, write_max_stock,
}

test "a max_stock that's blank, or that both kits keep to, changes nothing" with scenarios {
  cells: List<(Str, Str)> =
    each([], [("OIL", "2"), ("BELT", "1"), ("RELAY", "50")], [("LOCK", "1")])
  with_example(() => {
    write_max_stock(cells)
    expect spares(roomy) == CommandResult { stdout: example_report.utf8_lossy() }
  })
}

test "a part with a max_stock of 0 is never carried, and its jobs still count" with scenarios {
  with_example(() => {
    write_max_stock([("HOSE", "0")])
    expect spares(roomy) == CommandResult {
      stdout: """
        Parts to stock: 6
        Part   Stock  Was  Required  Name
        LOCK       1    1         1  Lockout kit
        AID        1    1         1  First aid kit
        BELT       1    0            Drive belt
        TENS       1    0            Belt tensioner
        RELAY      1    0            Contactor
        FUSE       3    3         2  Fuse

        Parts no longer stocked: 2
        Part    Was  Name
        OIL       2  Hydraulic oil, 5 l
        FILTER    1  Hydraulic filter

                 Completed on first visit  Weight (kg)   Value
        Old kit                   2 of 11       11.960  159.50
        New kit                   6 of 11        4.460  218.50
        Limit                                   12.000  400.00

        Jobs won: 5
        Job  Date        Needs
        102  2026-11-03  1 x BELT, 1 x TENS
        103  2026-11-05  1 x RELAY, 3 x FUSE
        106  2026-11-10  1 x BELT, 1 x TENS
        109  2026-11-17  1 x RELAY, 3 x FUSE
        110  2026-11-19  1 x BELT, 1 x TENS

        Jobs lost: 1
        Job  Date        Needs
        105  2026-11-09  2 x OIL, 1 x FILTER

        """,
    }
  })
}

test "the kit has exactly a max_stock, and the room that's freed goes to another repair"
    with scenarios {
  with_example(() => {
    write_file(
      "parts",
      """
        part,name,weight_kg,value,required,max_stock
        AID,First aid kit,1,25,1,
        OIL,"Hydraulic oil, 5 l",4.5,30,,
        PUMP,Gear pump,12,420,,
        GAS,Gas cartridge,2,15,,2
        BELT,Drive belt,2,28,,

        """,
    )
    write_file(
      "jobs",
      """
        job,date,part,quantity
        201,2026-11-02,OIL,4
        201,2026-11-02,PUMP,1
        202,2026-11-03,GAS,1
        203,2026-11-04,GAS,1
        204,2026-11-05,GAS,1
        205,2026-11-06,BELT,2

        """,
    )
    expect spares("--max-weight 10 --max-value 400") == CommandResult {
      stdout: """
        Parts to stock: 3
        Part  Stock  Was  Required  Name
        AID       1    1         1  First aid kit
        GAS       2    0            Gas cartridge
        BELT      2    0            Drive belt

        Parts no longer stocked: 1
        Part  Was  Name
        OIL     2  Hydraulic oil, 5 l

                 Completed on first visit  Weight (kg)   Value
        Old kit                    0 of 5       10.000   85.00
        New kit                    3 of 5        9.000  111.00
        Limit                                   10.000  400.00

        Jobs won: 3
        Job  Date        Needs
        202  2026-11-03  1 x GAS
        203  2026-11-04  1 x GAS
        205  2026-11-06  2 x BELT

        Jobs lost: none

        """,
    }
  })
}

test "nothing takes the place of the units that are crossed off the old kit" with scenarios {
  with_four_parts(() => {
    write_max_stock([("GAS", "1")], four_parts)
    expect spares("--max-weight 7 --max-value 200") == CommandResult {
      stdout: """
        Parts to stock: 4
        Part  Stock  Was  Required  Name
        AID       1    1         1  Part AID
        GAS       1    1            Part GAS
        BELT      2    0            Part BELT
        FUSE      2    2         2  Part FUSE

        Parts no longer stocked: none

                 Completed on first visit  Weight (kg)   Value
        Old kit                    1 of 4        2.840   45.00
        New kit                    2 of 4        4.840  101.00
        Limit                                    7.000  200.00

        Jobs won: 1
        Job  Date        Needs
        4    2026-11-05  2 x BELT

        Jobs lost: none

        """,
    }
  })
}

test "no list is printed or saved if a safety item is over its own max_stock" with scenarios {
  options = each("", " --van van", " --van van --max-spend 0")
  with_example(() => {
    write_max_stock([("FUSE", each("0", "1"))])
    write_file("van", "part,quantity\n")
    expect spares("{roomy} --save next{options}")
      == refused(1, "a kit of just the safety items is over the max_stock of FUSE")
    expect read_file("next") is none
  })
}

test "a safety item's max_stock is blamed though the other limits leave room" with scenarios {
  with_four_parts(() => {
    write_max_stock([("FUSE", "1")], four_parts)
    expect spares("--max-weight 7 --max-value 200")
      == refused(1, "a kit of just the safety items is over the max_stock of FUSE")
  })
}

test "a van that's over a max_stock is put right, with a warning" with scenarios {
  with_example(() => {
    write_max_stock([("HOSE", "1"), ("FUSE", "4")])
    write_file("van", "part,quantity\nLOCK,1\nAID,1\nOIL,1\nFILTER,1\nFUSE,10\n")
    expect spares("{roomy} --van van --max-spend 0") == CommandResult {
      stdout: """
        Parts to stock: 5
        Part    Stock  Was  Required  Name
        LOCK        1    1         1  Lockout kit
        AID         1    1         1  First aid kit
        OIL         1    1            Hydraulic oil, 5 l
        FILTER      1    1            Hydraulic filter
        FUSE        4   10         2  Fuse

        Parts to load: none

        Parts to unload: 1
        Part  Units  Value  Name
        FUSE      6  15.00  Fuse

        Spend: 0.00 of 0.00

                 Completed on first visit  Weight (kg)   Value
        Old kit                   1 of 11        7.600  147.00
        New kit                   1 of 11        7.480  132.00
        Limit                                   12.000  400.00

        Jobs won: none

        Jobs lost: none

        """,
      stderr: "spares: van: the van is over the max_stock of FUSE\n",
    }
  })
}

test "the warnings of a max_stock come last, in the parts file's order" with scenarios {
  with_example(() => {
    write_max_stock([("AID", "1"), ("PUMP", "0"), ("BELT", "2"), ("FUSE", "4")])
    write_file("jobs", repeated_jobs)
    write_file("van", "part,quantity\nFUSE,5\nBELT,2\nPUMP,2\nAID,2\n")
    result = spares("{roomy} --van van")
    expect result.exit_code == 0
      and result.stderr.lines() == [
        "spares: jobs: repeated rows were added up: 2, the first on line 6",
        "spares: van: the van is over the weight limit",
        "spares: van: the van is over the value limit",
        "spares: van: the van is short of safety items",
        "spares: van: the van is over the max_stock of AID",
        "spares: van: the van is over the max_stock of PUMP",
        "spares: van: the van is over the max_stock of FUSE",
      ]
  })
}

test "the money that a max_stock frees goes to another repair, and that kit is saved"
    with scenarios {
  with_example(() => {
    write_max_stock([("RELAY", "0")])
    write_file("van", example_van)
    expect spares("{roomy} --van van --max-spend 93 --save next") == CommandResult {
      stdout: """
        Parts to stock: 7
        Part    Stock  Was  Required  Name
        LOCK        1    1         1  Lockout kit
        AID         1    1         1  First aid kit
        OIL         1    2            Hydraulic oil, 5 l
        FILTER      1    1            Hydraulic filter
        BELT        1    0            Drive belt
        TENS        1    0            Belt tensioner
        FUSE        3    3         2  Fuse

        Parts to load: 2
        Part  Units  Value  Name
        BELT      1  28.00  Drive belt
        TENS      1  65.00  Belt tensioner

        Parts to unload: 1
        Part  Units  Value  Name
        OIL       1  30.00  Hydraulic oil, 5 l

        Spend: 93.00 of 93.00

                 Completed on first visit  Weight (kg)   Value
        Old kit                   2 of 11       11.960  159.50
        New kit                   4 of 11        9.460  222.50
        Limit                                   12.000  400.00

        Jobs won: 3
        Job  Date        Needs
        102  2026-11-03  1 x BELT, 1 x TENS
        106  2026-11-10  1 x BELT, 1 x TENS
        110  2026-11-19  1 x BELT, 1 x TENS

        Jobs lost: 1
        Job  Date        Needs
        105  2026-11-09  2 x OIL, 1 x FILTER

        """,
    }

    expect spares("{roomy} --van next --max-spend 0") == CommandResult {
      stdout: """
        Parts to stock: 7
        Part    Stock  Was  Required  Name
        LOCK        1    1         1  Lockout kit
        AID         1    1         1  First aid kit
        OIL         1    1            Hydraulic oil, 5 l
        FILTER      1    1            Hydraulic filter
        BELT        1    1            Drive belt
        TENS        1    1            Belt tensioner
        FUSE        3    3         2  Fuse

        Parts to load: none

        Parts to unload: none

        Spend: 0.00 of 0.00

                 Completed on first visit  Weight (kg)   Value
        Old kit                   4 of 11        9.460  222.50
        New kit                   4 of 11        9.460  222.50
        Limit                                   12.000  400.00

        Jobs won: none

        Jobs lost: none

        """,
    }
  })
}

test "a bad max_stock is refused, with its file and line" with scenarios {
  with_example(() => {
    write_max_stock([("BELT", "1.5")])
    expect spares(roomy) == refused(2, "parts: max_stock: must be a whole number, on line 8")
    write_max_stock([("HOSE", "-1")])
    expect spares(roomy) == refused(2, "parts: max_stock: can't be negative, on line 7")
  })
}

fn write_gas_depot(headings: Str, gas_limits: Str, seal_limits: Str) {
  write_file(
    "parts",
    """
      part,name,weight_kg,value,required,{headings}
      GAS,Part GAS,4.5,30,,{gas_limits}
      SEAL,Part SEAL,0.1,4,,{seal_limits}
      """,
  )
  write_file(
    "jobs",
    """
      job,date,part,quantity
      1,2026-01-05,GAS,1
      1,2026-01-05,SEAL,1
      2,2026-01-06,GAS,2
      3,2026-01-07,SEAL,2
      """,
  )
}

test "no list is printed or saved if the heading max_stock is misspelled" with scenarios {
  heading = each("Max Stock", "maxstock")
  with_example(() => {
    write_gas_depot(heading, "1", "")
    expect spares("--max-weight 20 --max-value 200 --save next")
      == refused(2, "parts: the heading \"{heading}\" has to be spelled max_stock, on line 1")
    expect read_file("next") is none
  })
}

test "beside a real max_stock, a heading that looks like it is ignored" with scenarios {
  with_example(() => {
    write_gas_depot("max_stock,Max Stock", "1,0", ",0")
    expect spares("--max-weight 20 --max-value 200") == CommandResult {
      stdout: """
        Parts to stock: 2
        Part  Stock  Was  Required  Name
        GAS       1    1            Part GAS
        SEAL      3    3            Part SEAL

        Parts no longer stocked: none

                 Completed on first visit  Weight (kg)   Value
        Old kit                    2 of 3        4.800   42.00
        New kit                    2 of 3        4.800   42.00
        Limit                                   20.000  200.00

        Jobs won: none

        Jobs lost: none

        """,
    }
  })
}
