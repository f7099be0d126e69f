// These tests run the real main, with the real Python, on a simulated machine.
import glue
import sim
import server/scenarios { CommandResult, read_file, run_command, write_file }
import ./kits { Kit }
import ./old_module { OldModule }
import ./records { Records }

const example_parts: [u8] = embed "../example/parts.csv"
const example_jobs: [u8] = embed "../example/jobs.csv"
const example_report: [u8] = embed "../example/report.txt"
const example_van: [u8] = embed "../example/van.csv"
const example_van_report: [u8] = embed "../example/van_report.txt"

fn with_example(scene: fn()) {
  scenarios.run(main, autostart: false, () => {
    write_file("parts", example_parts)
    write_file("jobs", example_jobs)
    scene()
  })
}

fn spares(limits: Str) -> CommandResult { run_command("parts jobs --tries 5000 {limits}") }

fn refused(exit_code: u8, message: Str) -> CommandResult {
  CommandResult { exit_code, stderr: "spares: {message}\n" }
}

test "the example" with scenarios {
  with_example(() => {
    expect spares("--max-weight 12 --max-value 400")
      == CommandResult { stdout: example_report.utf8_lossy() }
  })
}

test "with no jobs, the van carries just the safety items" with scenarios {
  with_example(() => {
    write_file("jobs", "job,date,part,quantity\n")
    expect spares("--max-weight 2.04 --max-value 75").stdout == """
      Parts to stock: 3
      Part  Stock  Was  Required  Name
      LOCK      1    1         1  Lockout kit
      AID       1    1         1  First aid kit
      FUSE      2    2         2  Fuse

      Parts no longer stocked: none

               Completed on first visit  Weight (kg)  Value
      Old kit                    0 of 0        2.040  75.00
      New kit                    0 of 0        2.040  75.00
      Limit                                    2.040  75.00

      Jobs won: none

      Jobs lost: none

      """
  })
}

test "no list is printed if the safety items don't fit" with scenarios {
  with_example(() => {
    expect spares("--max-weight 2.039 --max-value 75")
      == refused(1, "a kit of just the safety items is over the weight limit")
    expect spares("--max-weight 2.04 --max-value 74.99")
      == refused(1, "a kit of just the safety items is over the value limit")
  })
}

test "bad input is refused, with its file and line" with scenarios {
  with_example(() => {
    limits = "--max-weight 12 --max-value 400"
    expect spares("--max-weight -1 --max-value 400").exit_code == 2
    expect spares("--max-weight 12").exit_code == 2
    expect run_command("nowhere jobs {limits}") == refused(2, "nowhere: no such file or folder")

    write_file("jobs", "job,date,part,quantity\n1,2026-11-02,COG,1\n")
    expect spares(limits) == refused(2, "jobs: part COG isn't in the parts file, on line 2")

    write_file("parts", "part,weight_kg,value\n")
    expect spares(limits) == refused(2, "parts: there's no column named required, on line 1")
  })
}

test "a no-break space after an id doesn't let half of a repair count as completed" with scenarios {
  with_example(() => {
    write_file("parts", "part,weight_kg,value,required\nBELT,1,1,\nTENS,1,1,\n")
    write_file("jobs", "job,date,part,quantity\n7,2026-11-02,BELT,1\n7\u{a0},2026-11-02,TENS,1\n")
    expect spares("--max-weight 1 --max-value 9").stdout.count("0 of 1") == 2
  })
}

test "two stray quotes can't hide a safety item" with scenarios {
  rows = each(
    """
      part,name,weight_kg,value,required
      HOSE,"Pressure hose,1.5,38,
      LOCK,Lockout kit,1.2,45,1
      PIPE,Pipe 3/4",0.6,28,
      BELT,Drive belt,0.6,28,
      """,
    """
      part,name,weight_kg,value,required,notes
      BELT,Drive belt,0.6,28,,"check the length
      LOCK,Lockout kit,1.2,45,1,
      PIPE,Pipe,0.6,28,,bore 3/4"
      """,
  )
  with_example(() => {
    write_file("parts", "{rows}\n")
    write_file("jobs", "job,date,part,quantity\n1,2026-11-02,BELT,1\n")
    expect spares("--max-weight 12 --max-value 400") == refused(
      2,
      "parts: a cell has a line break, or a quote isn't closed, so look for a stray quote, on line 2",
    )
  })
}

test "a part's name may have a doubled quote, and a job's notes a line break" with scenarios {
  with_example(() => {
    write_file(
      "parts",
      "part,name,weight_kg,value,required\r\nLOCK,Lockout kit,1.2,45,1\r\n"
        + "PIPE,\"Pipe 3/4\"\", steel\",0.6,28,\r\n",
    )
    write_file(
      "jobs",
      """
        job,date,part,quantity,notes
        1,2026-11-02,PIPE,1,"Leak at the joint.
        Tested after the repair."
        2,2026-11-03,PIPE,1,
        """,
    )
    expect spares("--max-weight 12 --max-value 400") == CommandResult {
      stdout: """
        Parts to stock: 2
        Part  Stock  Was  Required  Name
        LOCK      1    1         1  Lockout kit
        PIPE      2    2            Pipe 3/4", steel

        Parts no longer stocked: none

                 Completed on first visit  Weight (kg)   Value
        Old kit                    2 of 2        2.400  101.00
        New kit                    2 of 2        2.400  101.00
        Limit                                   12.000  400.00

        Jobs won: none

        Jobs lost: none

        """,
    }
  })
}

const repeated_jobs = """
  job,date,part,quantity
  7,2026-11-02,BELT,1
  7,2026-11-02,FUSE,3
  8,2026-11-03,,
  7,2026-11-02,FUSE,1
  7,2026-11-02,BELT,1
  7,2026-11-02,FUSE,3
  8,2026-11-03,,
  """

test "repeated rows are added up, with a warning" with scenarios {
  with_example(() => {
    write_file(
      "parts",
      "part,name,weight_kg,value,required\nBELT,Drive belt,0.6,28,\nFUSE,Fuse,0.02,2.50,\n",
    )
    write_file("jobs", repeated_jobs)
    expect spares("--max-weight 12 --max-value 400") == CommandResult {
      stdout: """
        Parts to stock: 2
        Part  Stock  Was  Required  Name
        BELT      2    2            Drive belt
        FUSE      7    7            Fuse

        Parts no longer stocked: none

                 Completed on first visit  Weight (kg)   Value
        Old kit                    2 of 2        1.340   73.50
        New kit                    2 of 2        1.340   73.50
        Limit                                   12.000  400.00

        Jobs won: none

        Jobs lost: none

        """,
      stderr: "spares: jobs: repeated rows were added up: 2, the first on line 6\n",
    }
  })
}

test "a run that prints no report doesn't warn of repeated rows" with scenarios {
  with_example(() => {
    write_file("jobs", repeated_jobs)
    expect spares("--max-weight 1 --max-value 400")
      == refused(1, "a kit of just the safety items is over the weight limit")
  })
}

test "the earliest and latest dates, and the largest numbers, get through Python and the search"
    with scenarios {
  with_example(() => {
    write_file("parts", "part,weight_kg,value,required\nPIN,0.001,0.01,\n")
    write_file(
      "jobs",
      "job,date,part,quantity\n1,0001-01-01,PIN,9223372036854775806\n2,9999-12-31,PIN,1\n",
    )
    result = spares("--max-weight 9223372036854775.807 --max-value 92233720368547758.07")
    expect result.exit_code == 0 and result.stdout.count("2 of 2") == 2
    expect spares("--max-weight 0 --max-value 0").stdout.count("0 of 2") == 2
  })
}

test "no list is printed if the old module's answer is wrong" with scenarios {
  OldModule.replay.answer_next([true])
  with_example(() => {
    expect spares("--max-weight 12 --max-value 400")
      == refused(4, "the old module's replay is wrong")
  })
}

test "no list is printed if the old module leaves out a safety item" with scenarios {
  OldModule.popular_kit.answer_next([1, 0, 0, 0, 0, 0, 0, 0, 0, 2])
  with_example(() => {
    expect spares("--max-weight 12 --max-value 400")
      == refused(4, "the old module's kit lacks a safety item")
  })
}

test "no list is printed if the old module raises an exception" with scenarios {
  OldModule.replay.answer_next(glue.LibraryError { message: "KeyError: 3" })
  with_example(() => {
    expect spares("--max-weight 12 --max-value 400")
      == refused(4, "the old module failed: KeyError: 3")
  })
}

// A call to Python panics if the process ends, or if the answer doesn't fit its type.
type CrashingModule {}

CrashingModule is OldModule {
  fn popular_kit(self, _records: Records, _limits: Limits) -> Kit { panic("Python has ended") }
  fn replay(self, _records: Records, _kit: Kit) -> List<Bool> { panic("Python has ended") }
}

test "the old module is blamed if it crashes" with scenarios, OldModule = CrashingModule {} {
  sim.allow_panics(1)
  with_example(() => {
    expect spares("--max-weight 12 --max-value 400")
      == refused(4, "the old module crashed, or gave an answer of the wrong type")
  })
}

const example_kit = """
  part,quantity,name
  LOCK,1,Lockout kit
  AID,1,First aid kit
  OIL,1,"Hydraulic oil, 5 l"
  HOSE,1,Pressure hose
  BELT,1,Drive belt
  TENS,1,Belt tensioner
  RELAY,1,Contactor
  FUSE,3,Fuse

  """

test "the new kit is saved, and the report is as it was" with scenarios {
  with_example(() => {
    expect spares("--max-weight 12 --max-value 400 --save next")
      == CommandResult { stdout: example_report.utf8_lossy() }
    expect read_file("next") == example_kit
  })
}

test "the parts file and the jobs file can't be saved over" with scenarios {
  name = each("parts", "jobs", "./jobs")
  with_example(() => {
    expect spares("--max-weight 12 --max-value 400 --save {name}")
      == refused(2, "{name}: --save can't replace the parts file or the jobs file")
    expect read_file("parts") == example_parts.utf8() and read_file("jobs") == example_jobs.utf8()
  })
}

test "a kit that can't be saved is still reported" with scenarios {
  with_example(() => {
    expect spares("--max-weight 12 --max-value 400 --save nowhere/next") == CommandResult {
      exit_code: 3,
      stdout: example_report.utf8_lossy(),
      stderr: "spares: the kit couldn't be saved: nowhere/next: no such file or folder\n",
    }
  })
}

test "a run that fails leaves the saved file as it was" with scenarios {
  with_example(() => {
    write_file("next", "earlier")
    expect spares("--max-weight 1 --max-value 400 --save next").exit_code == 1
    OldModule.replay.answer_next([true])
    expect spares("--max-weight 12 --max-value 400 --save next").exit_code == 4
    scenarios.main_host().edit_disk(disk => { disk.free_bytes = 0 })
    expect spares("--max-weight 12 --max-value 400 --save next").exit_code == 3
    expect read_file("next") == "earlier"
  })
}

test "whichever change to the disk fails, a run that fails leaves the file as it was"
    with scenarios {
  passing = each(0..8)
  with_example(() => {
    write_file("next", "earlier")
    scenarios.main_host().edit_disk(disk => { disk.failing_changes = [passing] })
    result = spares("--max-weight 12 --max-value 400 --save next")

    // A save goes on past some failures, such as that of copying the file's attributes.
    if result.exit_code == 0 {
      expect read_file("next") == example_kit
    } else {
      expect result.exit_code == 3 and read_file("next") == "earlier"
    }
  })
}

test "a kill or a power cut leaves the old file or the whole new one" with scenarios {
  with_example(() => {
    write_file("next", "earlier")
    scenarios.check_all_or_nothing(
      "parts jobs --max-weight 12 --max-value 400 --tries 0 --save next"
    )
  })
}

const roomy = "--max-weight 12 --max-value 400"

test "a van that's overloaded and short of a safety item is put right, with warnings"
    with scenarios {
  with_example(() => {
    write_file(
      "van",
      "part,quantity\nAID,1\nOIL,2\nFILTER,1\nHOSE,1\nBELT,1\nTENS,1\nRELAY,1\nFUSE,3\n",
    )
    expect spares("{roomy} --van van --max-spend 45") == CommandResult {
      stdout: """
        Parts to stock: 9
        Part    Stock  Was  Required  Name
        LOCK        1    0         1  Lockout kit
        AID         1    1         1  First aid kit
        OIL         1    2            Hydraulic oil, 5 l
        FILTER      1    1            Hydraulic filter
        HOSE        1    1            Pressure hose
        BELT        1    1            Drive belt
        TENS        1    1            Belt tensioner
        RELAY       1    1            Contactor
        FUSE        3    3         2  Fuse

        Parts to load: 1
        Part  Units  Value  Name
        LOCK      1  45.00  Lockout kit

        Parts to unload: 1
        Part  Units  Value  Name
        OIL       1  30.00  Hydraulic oil, 5 l

        Spend: 45.00 of 45.00

                 Completed on first visit  Weight (kg)   Value
        Old kit                   8 of 11       14.660  293.50
        New kit                   8 of 11       11.360  308.50
        Limit                                   12.000  400.00

        Jobs won: 1
        Job  Date        Needs
        107  2026-11-12  1 x OIL, 1 x HOSE

        Jobs lost: 1
        Job  Date        Needs
        105  2026-11-09  2 x OIL, 1 x FILTER

        """,
      stderr: "spares: van: the van is over the weight limit\n"
        + "spares: van: the van is short of safety items\n",
    }
  })
}

test "units that no job used stay aboard" with scenarios {
  with_example(() => {
    write_file(
      "van",
      "Bin,Quantity,Part\nA1,6, FUSE \nA2,1,LOCK\nA3,1,AID\nB1,0,HOSE\nB2,1,OIL\nB3,1,FILTER\n",
    )
    expect spares("{roomy} --van van") == CommandResult {
      stdout: """
        Parts to stock: 9
        Part    Stock  Was  Required  Name
        LOCK        1    1         1  Lockout kit
        AID         1    1         1  First aid kit
        OIL         1    1            Hydraulic oil, 5 l
        FILTER      1    1            Hydraulic filter
        HOSE        1    0            Pressure hose
        BELT        1    0            Drive belt
        TENS        1    0            Belt tensioner
        RELAY       1    0            Contactor
        FUSE        6    6         2  Fuse

        Parts to load: 4
        Part   Units  Value  Name
        HOSE       1  38.00  Pressure hose
        BELT       1  28.00  Drive belt
        TENS       1  65.00  Belt tensioner
        RELAY      1  48.00  Contactor

        Parts to unload: none

        Spend: 179.00

                 Completed on first visit  Weight (kg)   Value
        Old kit                   1 of 11        7.520  137.00
        New kit                   8 of 11       11.420  316.00
        Limit                                   12.000  400.00

        Jobs won: 7
        Job  Date        Needs
        102  2026-11-03  1 x BELT, 1 x TENS
        103  2026-11-05  1 x RELAY, 3 x FUSE
        106  2026-11-10  1 x BELT, 1 x TENS
        107  2026-11-12  1 x OIL, 1 x HOSE
        109  2026-11-17  1 x RELAY, 3 x FUSE
        110  2026-11-19  1 x BELT, 1 x TENS
        111  2026-11-20  1 x OIL, 1 x HOSE

        Jobs lost: none

        """,
    }
  })
}

test "every warning comes, in order" with scenarios {
  with_example(() => {
    write_file("jobs", repeated_jobs)
    write_file("van", "part,quantity\nPUMP,2\n")
    result = spares("{roomy} --van van")
    expect result.exit_code == 0
      and result.stderr.lines() == [
        "spares: jobs: repeated rows were added up: 2, the first on line 6",
        "spares: van: the van is over the weight limit",
        "spares: van: the van is over the value limit",
        "spares: van: the van is short of safety items",
      ]
  })
}

test "no list is printed if the missing safety items cost too much" with scenarios {
  with_example(() => {
    write_file("van", "part,quantity\nAID,1\nOIL,2\nFUSE,1\n")
    expect spares("{roomy} --van van --max-spend 47.49")
      == refused(1, "the missing safety items would cost 47.50, which is over the spend limit")
    expect spares("{roomy} --van van --max-spend 47.50").stdout.contains("Spend: 47.50 of 47.50\n")
  })
}

test "a bad van file or spend limit is refused" with scenarios {
  with_example(() => {
    expect spares("{roomy} --max-spend 100") == refused(2, "--max-spend needs --van (see --help)")
    expect spares("{roomy} --van van") == refused(2, "van: no such file or folder")

    write_file("van", "part,quantity\nLOCK,1\nGASKET,2\n")
    expect spares("{roomy} --van van")
      == refused(2, "van: part GASKET isn't in the parts file, on line 3")

    write_file("van", "part,quantity\n")
    expect spares("{roomy} --van van --max-spend -1")
      == refused(2, "--max-spend: can't be negative (see --help)")
  })
}

test "a van is updated within a budget, and the saved kit is next time's van" with scenarios {
  with_example(() => {
    write_file("van", example_van)
    expect spares("{roomy} --van van --max-spend 93 --save next")
      == CommandResult { stdout: example_van_report.utf8_lossy() }

    saved = read_file("next")
    expect spares("{roomy} --van next --max-spend 0 --save next") == CommandResult {
      stdout: """
        Parts to stock: 7
        Part    Stock  Was  Required  Name
        LOCK        1    1         1  Lockout kit
        AID         1    1         1  First aid kit
        OIL         1    1            Hydraulic oil, 5 l
        FILTER      1    1            Hydraulic filter
        HOSE        1    1            Pressure hose
        RELAY       1    1            Contactor
        FUSE        3    3         2  Fuse

        Parts to load: none

        Parts to unload: none

        Spend: 0.00 of 0.00

                 Completed on first visit  Weight (kg)   Value
        Old kit                   5 of 11        9.360  215.50
        New kit                   5 of 11        9.360  215.50
        Limit                                   12.000  400.00

        Jobs won: none

        Jobs lost: none

        """,
    }

    expect read_file("next") == saved
  })
}

test "with nothing to spend, a part is unloaded if that completes more jobs" with scenarios {
  with_example(() => {
    write_file(
      "parts",
      "part,name,weight_kg,value,required\nSEAL,Shaft seal,0.1,9,\nBRG,Bearing,1,40,\n",
    )
    write_file(
      "jobs",
      """
        job,date,part,quantity
        1,2026-11-02,SEAL,2
        1,2026-11-02,BRG,1
        2,2026-11-03,SEAL,1
        3,2026-11-04,SEAL,1

        """,
    )
    write_file("van", "part,quantity\nSEAL,2\nBRG,1\n")
    expect spares("--max-weight 5 --max-value 100 --van van --max-spend 0") == CommandResult {
      stdout: """
        Parts to stock: 1
        Part  Stock  Was  Required  Name
        SEAL      2    2            Shaft seal

        Parts to load: none

        Parts to unload: 1
        Part  Units  Value  Name
        BRG       1  40.00  Bearing

        Spend: 0.00 of 0.00

                 Completed on first visit  Weight (kg)   Value
        Old kit                    1 of 3        1.200   58.00
        New kit                    2 of 3        0.200   18.00
        Limit                                    5.000  100.00

        Jobs won: 2
        Job  Date        Needs
        2    2026-11-03  1 x SEAL
        3    2026-11-04  1 x SEAL

        Jobs lost: 1
        Job  Date        Needs
        1    2026-11-02  2 x SEAL, 1 x BRG

        """,
    }
  })
}

// Writes the parts file with these cells in a column max_stock, and the rest blank.
fn write_max_stock(cells: [(Str, Str)], parts: [u8] = example_parts) {
  var text = ""
  for line in parts.utf8_lossy().lines() {
    code = line.cut(',').0
    cell = if code == "part" {
      "max_stock"
    } else {
      cells.first_where(pair => pair.0 == code)?.1 else ""
    }

    text.add("{line},{cell}\n")
  }

  write_file("parts", text)
}

test "a max_stock that's blank, or that both kits keep to, changes nothing" with scenarios {
  cells: List<(Str, Str)> =
    each([], [("OIL", "2"), ("BELT", "1"), ("RELAY", "50")], [("LOCK", "1")])
  with_example(() => {
    write_max_stock(cells)
    expect spares(roomy) == CommandResult { stdout: example_report.utf8_lossy() }
  })
}

test "a bad max_stock is refused, with its file and line" with scenarios {
  with_example(() => {
    write_max_stock([("BELT", "1.5")])
    expect spares(roomy) == refused(2, "parts: max_stock: must be a whole number, on line 8")
    write_max_stock([("HOSE", "-1")])
    expect spares(roomy) == refused(2, "parts: max_stock: can't be negative, on line 7")
  })
}

fn write_gas_depot(headings: Str, gas_limits: Str, seal_limits: Str) {
  write_file(
    "parts",
    """
      part,name,weight_kg,value,required,{headings}
      GAS,Part GAS,4.5,30,,{gas_limits}
      SEAL,Part SEAL,0.1,4,,{seal_limits}
      """,
  )
  write_file(
    "jobs",
    """
      job,date,part,quantity
      1,2026-01-05,GAS,1
      1,2026-01-05,SEAL,1
      2,2026-01-06,GAS,2
      3,2026-01-07,SEAL,2
      """,
  )
}

test "no list is printed or saved if the heading max_stock is misspelled" with scenarios {
  heading = each("Max Stock", "maxstock")
  with_example(() => {
    write_gas_depot(heading, "1", "")
    expect spares("--max-weight 20 --max-value 200 --save next")
      == refused(2, "parts: the heading \"{heading}\" has to be spelled max_stock, on line 1")
    expect read_file("next") is none
  })
}

test "beside a real max_stock, a heading that looks like it is ignored" with scenarios {
  with_example(() => {
    write_gas_depot("max_stock,Max Stock", "1,0", ",0")
    expect spares("--max-weight 20 --max-value 200") == CommandResult {
      stdout: """
        Parts to stock: 2
        Part  Stock  Was  Required  Name
        GAS       1    1            Part GAS
        SEAL      3    3            Part SEAL

        Parts no longer stocked: none

                 Completed on first visit  Weight (kg)   Value
        Old kit                    2 of 3        4.800   42.00
        New kit                    2 of 3        4.800   42.00
        Limit                                   20.000  200.00

        Jobs won: none

        Jobs lost: none

        """,
    }
  })
}

test "no list is printed or saved if a safety item is over its own max_stock" with scenarios {
  options = each("", " --van van", " --van van --max-spend 0")
  with_example(() => {
    write_max_stock([("FUSE", each("0", "1"))])
    write_file("van", "part,quantity\n")
    expect spares("{roomy} --save next{options}")
      == refused(1, "a kit of just the safety items is over the max_stock of FUSE")
    expect read_file("next") is none
  })
}

test "a part with a max_stock of 0 is never carried, and its jobs still count" with scenarios {
  with_example(() => {
    write_max_stock([("HOSE", "0")])
    expect spares(roomy) == CommandResult {
      stdout: """
        Parts to stock: 6
        Part   Stock  Was  Required  Name
        LOCK       1    1         1  Lockout kit
        AID        1    1         1  First aid kit
        BELT       1    0            Drive belt
        TENS       1    0            Belt tensioner
        RELAY      1    0            Contactor
        FUSE       3    3         2  Fuse

        Parts no longer stocked: 2
        Part    Was  Name
        OIL       2  Hydraulic oil, 5 l
        FILTER    1  Hydraulic filter

                 Completed on first visit  Weight (kg)   Value
        Old kit                   2 of 11       11.960  159.50
        New kit                   6 of 11        4.460  218.50
        Limit                                   12.000  400.00

        Jobs won: 5
        Job  Date        Needs
        102  2026-11-03  1 x BELT, 1 x TENS
        103  2026-11-05  1 x RELAY, 3 x FUSE
        106  2026-11-10  1 x BELT, 1 x TENS
        109  2026-11-17  1 x RELAY, 3 x FUSE
        110  2026-11-19  1 x BELT, 1 x TENS

        Jobs lost: 1
        Job  Date        Needs
        105  2026-11-09  2 x OIL, 1 x FILTER

        """,
    }
  })
}

test "the kit has exactly a max_stock, and the room that's freed goes to another repair"
    with scenarios {
  with_example(() => {
    write_file(
      "parts",
      """
        part,name,weight_kg,value,required,max_stock
        AID,First aid kit,1,25,1,
        OIL,"Hydraulic oil, 5 l",4.5,30,,
        PUMP,Gear pump,12,420,,
        GAS,Gas cartridge,2,15,,2
        BELT,Drive belt,2,28,,

        """,
    )
    write_file(
      "jobs",
      """
        job,date,part,quantity
        201,2026-11-02,OIL,4
        201,2026-11-02,PUMP,1
        202,2026-11-03,GAS,1
        203,2026-11-04,GAS,1
        204,2026-11-05,GAS,1
        205,2026-11-06,BELT,2

        """,
    )
    expect spares("--max-weight 10 --max-value 400") == CommandResult {
      stdout: """
        Parts to stock: 3
        Part  Stock  Was  Required  Name
        AID       1    1         1  First aid kit
        GAS       2    0            Gas cartridge
        BELT      2    0            Drive belt

        Parts no longer stocked: 1
        Part  Was  Name
        OIL     2  Hydraulic oil, 5 l

                 Completed on first visit  Weight (kg)   Value
        Old kit                    0 of 5       10.000   85.00
        New kit                    3 of 5        9.000  111.00
        Limit                                   10.000  400.00

        Jobs won: 3
        Job  Date        Needs
        202  2026-11-03  1 x GAS
        203  2026-11-04  1 x GAS
        205  2026-11-06  2 x BELT

        Jobs lost: none

        """,
    }
  })
}

test "a van that's over a max_stock is put right, with a warning" with scenarios {
  with_example(() => {
    write_max_stock([("HOSE", "1"), ("FUSE", "4")])
    write_file("van", "part,quantity\nLOCK,1\nAID,1\nOIL,1\nFILTER,1\nFUSE,10\n")
    expect spares("{roomy} --van van --max-spend 0") == CommandResult {
      stdout: """
        Parts to stock: 5
        Part    Stock  Was  Required  Name
        LOCK        1    1         1  Lockout kit
        AID         1    1         1  First aid kit
        OIL         1    1            Hydraulic oil, 5 l
        FILTER      1    1            Hydraulic filter
        FUSE        4   10         2  Fuse

        Parts to load: none

        Parts to unload: 1
        Part  Units  Value  Name
        FUSE      6  15.00  Fuse

        Spend: 0.00 of 0.00

                 Completed on first visit  Weight (kg)   Value
        Old kit                   1 of 11        7.600  147.00
        New kit                   1 of 11        7.480  132.00
        Limit                                   12.000  400.00

        Jobs won: none

        Jobs lost: none

        """,
      stderr: "spares: van: the van is over the max_stock of FUSE\n",
    }
  })
}

test "the warnings of a max_stock come last, in the parts file's order" with scenarios {
  with_example(() => {
    write_max_stock([("AID", "1"), ("PUMP", "0"), ("BELT", "2"), ("FUSE", "4")])
    write_file("jobs", repeated_jobs)
    write_file("van", "part,quantity\nFUSE,5\nBELT,2\nPUMP,2\nAID,2\n")
    result = spares("{roomy} --van van")
    expect result.exit_code == 0
      and result.stderr.lines() == [
        "spares: jobs: repeated rows were added up: 2, the first on line 6",
        "spares: van: the van is over the weight limit",
        "spares: van: the van is over the value limit",
        "spares: van: the van is short of safety items",
        "spares: van: the van is over the max_stock of AID",
        "spares: van: the van is over the max_stock of PUMP",
        "spares: van: the van is over the max_stock of FUSE",
      ]
  })
}

test "the money that a max_stock frees goes to another repair, and that kit is saved"
    with scenarios {
  with_example(() => {
    write_max_stock([("RELAY", "0")])
    write_file("van", example_van)
    expect spares("{roomy} --van van --max-spend 93 --save next") == CommandResult {
      stdout: """
        Parts to stock: 7
        Part    Stock  Was  Required  Name
        LOCK        1    1         1  Lockout kit
        AID         1    1         1  First aid kit
        OIL         1    2            Hydraulic oil, 5 l
        FILTER      1    1            Hydraulic filter
        BELT        1    0            Drive belt
        TENS        1    0            Belt tensioner
        FUSE        3    3         2  Fuse

        Parts to load: 2
        Part  Units  Value  Name
        BELT      1  28.00  Drive belt
        TENS      1  65.00  Belt tensioner

        Parts to unload: 1
        Part  Units  Value  Name
        OIL       1  30.00  Hydraulic oil, 5 l

        Spend: 93.00 of 93.00

                 Completed on first visit  Weight (kg)   Value
        Old kit                   2 of 11       11.960  159.50
        New kit                   4 of 11        9.460  222.50
        Limit                                   12.000  400.00

        Jobs won: 3
        Job  Date        Needs
        102  2026-11-03  1 x BELT, 1 x TENS
        106  2026-11-10  1 x BELT, 1 x TENS
        110  2026-11-19  1 x BELT, 1 x TENS

        Jobs lost: 1
        Job  Date        Needs
        105  2026-11-09  2 x OIL, 1 x FILTER

        """,
    }

    expect spares("{roomy} --van next --max-spend 0") == CommandResult {
      stdout: """
        Parts to stock: 7
        Part    Stock  Was  Required  Name
        LOCK        1    1         1  Lockout kit
        AID         1    1         1  First aid kit
        OIL         1    1            Hydraulic oil, 5 l
        FILTER      1    1            Hydraulic filter
        BELT        1    1            Drive belt
        TENS        1    1            Belt tensioner
        FUSE        3    3         2  Fuse

        Parts to load: none

        Parts to unload: none

        Spend: 0.00 of 0.00

                 Completed on first visit  Weight (kg)   Value
        Old kit                   4 of 11        9.460  222.50
        New kit                   4 of 11        9.460  222.50
        Limit                                   12.000  400.00

        Jobs won: none

        Jobs lost: none

        """,
    }
  })
}

const four_parts = """
  part,name,weight_kg,value,required
  AID,Part AID,0.8,25,1
  GAS,Part GAS,2,15,
  BELT,Part BELT,1,28,
  FUSE,Part FUSE,0.02,2.5,2

  """

const four_jobs = """
  job,date,part,quantity
  1,2026-11-02,GAS,1
  2,2026-11-03,GAS,1
  3,2026-11-04,GAS,1
  4,2026-11-05,BELT,2

  """

fn with_four_parts(scene: fn()) {
  with_example(() => {
    write_file("parts", four_parts)
    write_file("jobs", four_jobs)
    scene()
  })
}

test "nothing takes the place of the units that are crossed off the old kit" with scenarios {
  with_four_parts(() => {
    write_max_stock([("GAS", "1")], four_parts)
    expect spares("--max-weight 7 --max-value 200") == CommandResult {
      stdout: """
        Parts to stock: 4
        Part  Stock  Was  Required  Name
        AID       1    1         1  Part AID
        GAS       1    1            Part GAS
        BELT      2    0            Part BELT
        FUSE      2    2         2  Part FUSE

        Parts no longer stocked: none

                 Completed on first visit  Weight (kg)   Value
        Old kit                    1 of 4        2.840   45.00
        New kit                    2 of 4        4.840  101.00
        Limit                                    7.000  200.00

        Jobs won: 1
        Job  Date        Needs
        4    2026-11-05  2 x BELT

        Jobs lost: none

        """,
    }
  })
}

test "a safety item's max_stock is blamed though the other limits leave room" with scenarios {
  with_four_parts(() => {
    write_max_stock([("FUSE", "1")], four_parts)
    expect spares("--max-weight 7 --max-value 200")
      == refused(1, "a kit of just the safety items is over the max_stock of FUSE")
  })
}

test "every unit of a safety item counts toward the weight, to the gram" with scenarios {
  with_four_parts(() => {
    expect spares("--max-weight 0.839 --max-value 200")
      == refused(1, "a kit of just the safety items is over the weight limit")
  })
}

test "the van is restocked on Mondays, and not at New Year" with scenarios {
  with_four_parts(() => {
    write_file(
      "jobs",
      """
        job,date,part,quantity
        MON2,2027-01-04,FUSE,2
        SUN1,2027-01-03,FUSE,1
        MON1,2026-12-28,FUSE,2
        SUN0,2026-12-27,FUSE,2
        THU,2026-12-31,BELT,1

        """,
    )
    expect spares("--max-weight 1.84 --max-value 200") == CommandResult {
      stdout: """
        Parts to stock: 2
        Part  Stock  Was  Required  Name
        AID       1    1         1  Part AID
        FUSE      3    3         2  Part FUSE

        Parts no longer stocked: none

                 Completed on first visit  Weight (kg)   Value
        Old kit                    4 of 5        0.860   32.50
        New kit                    4 of 5        0.860   32.50
        Limit                                    1.840  200.00

        Jobs won: none

        Jobs lost: none

        """,
    }
  })
}

test "a van that's over the value limit is put right, though that loses a job" with scenarios {
  with_four_parts(() => {
    write_file("van", "part,quantity\nAID,1\nFUSE,2\nGAS,3\nBELT,2\n")
    expect spares("--max-weight 20 --max-value 90 --van van --max-spend 0") == CommandResult {
      stdout: """
        Parts to stock: 3
        Part  Stock  Was  Required  Name
        AID       1    1         1  Part AID
        GAS       3    3            Part GAS
        FUSE      2    2         2  Part FUSE

        Parts to load: none

        Parts to unload: 1
        Part  Units  Value  Name
        BELT      2  56.00  Part BELT

        Spend: 0.00 of 0.00

                 Completed on first visit  Weight (kg)   Value
        Old kit                    4 of 4        8.840  131.00
        New kit                    3 of 4        6.840   75.00
        Limit                                   20.000   90.00

        Jobs won: none

        Jobs lost: 1
        Job  Date        Needs
        4    2026-11-05  2 x BELT

        """,
      stderr: "spares: van: the van is over the value limit\n",
    }
  })
}

test "the jobs file is left as it was if --save spells its name another way" with scenarios {
  with_four_parts(() => {
    expect spares("--max-weight 7 --max-value 200 --save ./jobs")
      == refused(2, "./jobs: --save can't replace the parts file or the jobs file")
    expect read_file("jobs") == four_jobs
  })
}

test "no file is written if the folder to save in is missing" with scenarios {
  with_four_parts(() => {
    expect spares("--max-weight 7 --max-value 200 --save nowhere/next") == CommandResult {
      exit_code: 3,
      stdout: """
        Parts to stock: 3
        Part  Stock  Was  Required  Name
        AID       1    1         1  Part AID
        GAS       3    3            Part GAS
        FUSE      2    2         2  Part FUSE

        Parts no longer stocked: none

                 Completed on first visit  Weight (kg)   Value
        Old kit                    3 of 4        6.840   75.00
        New kit                    3 of 4        6.840   75.00
        Limit                                    7.000  200.00

        Jobs won: none

        Jobs lost: none

        """,
      stderr: "spares: the kit couldn't be saved: nowhere/next: no such file or folder\n",
    }

    expect read_file("nowhere/next") is none and read_file("next") is none
  })
}

test "a job with two dates is refused" with scenarios {
  with_four_parts(() => {
    write_file("jobs", "{four_jobs}2,2026-11-10,BELT,1\n")
    expect spares("--max-weight 7 --max-value 200")
      == refused(2, "jobs: job 2 is dated both 2026-11-03 and 2026-11-10, on line 6")
  })
}
