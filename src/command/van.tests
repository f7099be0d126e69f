// Updating a real van, with --van.
import server/scenarios { CommandResult, read_file, write_file }
import ../main {
  example_van, example_van_report, refused, repeated_jobs, roomy, spares, with_example,
  with_four_parts,
}

test "a van is updated within a budget, and the saved kit is next time's van" with scenarios {
  with_example(() => {
    write_file("van", example_van)
    expect spares("{roomy} --van van --max-spend 93 --save next")
      == CommandResult { stdout: example_van_report.utf8_lossy() }

    saved = read_file("next")
    expect spares("{roomy} --van next --max-spend 0 --save next") == CommandResult {
      stdout: """
        Parts to stock: 7
        Part    Stock  Was  Required  Name
        LOCK        1    1         1  Lockout kit
        AID         1    1         1  First aid kit
        OIL         1    1            Hydraulic oil, 5 l
        FILTER      1    1            Hydraulic filter
        HOSE        1    1            Pressure hose
        RELAY       1    1            Contactor
        FUSE        3    3         2  Fuse

        Parts to load: none

        Parts to unload: none

        Spend: 0.00 of 0.00

                 Completed on first visit  Weight (kg)   Value
        Old kit                   5 of 11        9.360  215.50
        New kit                   5 of 11        9.360  215.50
        Limit                                   12.000  400.00

        Jobs won: none

        Jobs lost: none

        """,
    }

    expect read_file("next") == saved
  })
}

test "units that no job used stay aboard" with scenarios {
  with_example(() => {
    write_file(
      "van",
      "Bin,Quantity,Part\nA1,6, FUSE \nA2,1,LOCK\nA3,1,AID\nB1,0,HOSE\nB2,1,OIL\nB3,1,FILTER\n",
    )
    expect spares("{roomy} --van van") == CommandResult {
      stdout: """
        Parts to stock: 9
        Part    Stock  Was  Required  Name
        LOCK        1    1         1  Lockout kit
        AID         1    1         1  First aid kit
        OIL         1    1            Hydraulic oil, 5 l
        FILTER      1    1            Hydraulic filter
        HOSE        1    0            Pressure hose
        BELT        1    0            Drive belt
        TENS        1    0            Belt tensioner
        RELAY       1    0            Contactor
        FUSE        6    6         2  Fuse

        Parts to load: 4
        Part   Units  Value  Name
        HOSE       1  38.00  Pressure hose
        BELT       1  28.00  Drive belt
        TENS       1  65.00  Belt tensioner
        RELAY      1  48.00  Contactor

        Parts to unload: none

        Spend: 179.00

                 Completed on first visit  Weight (kg)   Value
        Old kit                   1 of 11        7.520  137.00
        New kit                   8 of 11       11.420  316.00
        Limit                                   12.000  400.00

        Jobs won: 7
        Job  Date        Needs
        102  2026-11-03  1 x BELT, 1 x TENS
        103  2026-11-05  1 x RELAY, 3 x FUSE
        106  2026-11-10  1 x BELT, 1 x TENS
        107  2026-11-12  1 x OIL, 1 x HOSE
        109  2026-11-17  1 x RELAY, 3 x FUSE
        110  2026-11-19  1 x BELT, 1 x TENS
        111  2026-11-20  1 x OIL, 1 x HOSE

        Jobs lost: none

        """,
    }
  })
}

test "with nothing to spend, a part is unloaded if that completes more jobs" with scenarios {
  with_example(() => {
    write_file(
      "parts",
      "part,name,weight_kg,value,required\nSEAL,Shaft seal,0.1,9,\nBRG,Bearing,1,40,\n",
    )
    write_file(
      "jobs",
      """
        job,date,part,quantity
        1,2026-11-02,SEAL,2
        1,2026-11-02,BRG,1
        2,2026-11-03,SEAL,1
        3,2026-11-04,SEAL,1

        """,
    )
    write_file("van", "part,quantity\nSEAL,2\nBRG,1\n")
    expect spares("--max-weight 5 --max-value 100 --van van --max-spend 0") == CommandResult {
      stdout: """
        Parts to stock: 1
        Part  Stock  Was  Required  Name
        SEAL      2    2            Shaft seal

        Parts to load: none

        Parts to unload: 1
        Part  Units  Value  Name
        BRG       1  40.00  Bearing

        Spend: 0.00 of 0.00

                 Completed on first visit  Weight (kg)   Value
        Old kit                    1 of 3        1.200   58.00
        New kit                    2 of 3        0.200   18.00
        Limit                                    5.000  100.00

        Jobs won: 2
        Job  Date        Needs
        2    2026-11-03  1 x SEAL
        3    2026-11-04  1 x SEAL

        Jobs lost: 1
        Job  Date        Needs
        1    2026-11-02  2 x SEAL, 1 x BRG

        """,
    }
  })
}

test "a van that's overloaded and short of a safety item is put right, with warnings"
    with scenarios {
  with_example(() => {
    write_file(
      "van",
      "part,quantity\nAID,1\nOIL,2\nFILTER,1\nHOSE,1\nBELT,1\nTENS,1\nRELAY,1\nFUSE,3\n",
    )
    expect spares("{roomy} --van van --max-spend 45") == CommandResult {
      stdout: """
        Parts to stock: 9
        Part    Stock  Was  Required  Name
        LOCK        1    0         1  Lockout kit
        AID         1    1         1  First aid kit
        OIL         1    2            Hydraulic oil, 5 l
        FILTER      1    1            Hydraulic filter
        HOSE        1    1            Pressure hose
        BELT        1    1            Drive belt
        TENS        1    1            Belt tensioner
        RELAY       1    1            Contactor
        FUSE        3    3         2  Fuse

        Parts to load: 1
        Part  Units  Value  Name
        LOCK      1  45.00  Lockout kit

        Parts to unload: 1
        Part  Units  Value  Name
        OIL       1  30.00  Hydraulic oil, 5 l

        Spend: 45.00 of 45.00

                 Completed on first visit  Weight (kg)   Value
        Old kit                   8 of 11       14.660  293.50
        New kit                   8 of 11       11.360  308.50
        Limit                                   12.000  400.00

        Jobs won: 1
        Job  Date        Needs
        107  2026-11-12  1 x OIL, 1 x HOSE

        Jobs lost: 1
        Job  Date        Needs
        105  2026-11-09  2 x OIL, 1 x FILTER

        """,
      stderr: "spares: van: the van is over the weight limit\n"
        + "spares: van: the van is short of safety items\n",
    }
  })
}

test "a van that's over the value limit is put right, though that loses a job" with scenarios {
  with_four_parts(() => {
    write_file("van", "part,quantity\nAID,1\nFUSE,2\nGAS,3\nBELT,2\n")
    expect spares("--max-weight 20 --max-value 90 --van van --max-spend 0") == CommandResult {
      stdout: """
        Parts to stock: 3
        Part  Stock  Was  Required  Name
        AID       1    1         1  Part AID
        GAS       3    3            Part GAS
        FUSE      2    2         2  Part FUSE

        Parts to load: none

        Parts to unload: 1
        Part  Units  Value  Name
        BELT      2  56.00  Part BELT

        Spend: 0.00 of 0.00

                 Completed on first visit  Weight (kg)   Value
        Old kit                    4 of 4        8.840  131.00
        New kit                    3 of 4        6.840   75.00
        Limit                                   20.000   90.00

        Jobs won: none

        Jobs lost: 1
        Job  Date        Needs
        4    2026-11-05  2 x BELT

        """,
      stderr: "spares: van: the van is over the value limit\n",
    }
  })
}

test "every warning comes, in order" with scenarios {
  with_example(() => {
    write_file("jobs", repeated_jobs)
    write_file("van", "part,quantity\nPUMP,2\n")
    result = spares("{roomy} --van van")
    expect result.exit_code == 0
      and result.stderr.lines() == [
        "spares: jobs: repeated rows were added up: 2, the first on line 6",
        "spares: van: the van is over the weight limit",
        "spares: van: the van is over the value limit",
        "spares: van: the van is short of safety items",
      ]
  })
}

test "no list is printed if the missing safety items cost too much" with scenarios {
  with_example(() => {
    write_file("van", "part,quantity\nAID,1\nOIL,2\nFUSE,1\n")
    expect spares("{roomy} --van van --max-spend 47.49")
      == refused(1, "the missing safety items would cost 47.50, which is over the spend limit")
    expect spares("{roomy} --van van --max-spend 47.50").stdout.contains("Spend: 47.50 of 47.50\n")
  })
}

test "a bad van file or spend limit is refused" with scenarios {
  with_example(() => {
    expect spares("{roomy} --max-spend 100") == refused(2, "--max-spend needs --van (see --help)")
    expect spares("{roomy} --van van") == refused(2, "van: no such file or folder")

    write_file("van", "part,quantity\nLOCK,1\nGASKET,2\n")
    expect spares("{roomy} --van van")
      == refused(2, "van: part GASKET isn't in the parts file, on line 3")

    write_file("van", "part,quantity\n")
    expect spares("{roomy} --van van --max-spend -1")
      == refused(2, "--max-spend: can't be negative (see --help)")
  })
}
