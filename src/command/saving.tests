// Saving the new kit, with --save.
import server/scenarios { CommandResult, read_file, write_file }
import ../main {
  example_jobs, example_parts, example_report, four_jobs, refused, roomy, spares, with_example,
  with_four_parts,
}
import ../old_module { OldModule }

const example_kit = """
  part,quantity,name
  LOCK,1,Lockout kit
  AID,1,First aid kit
  OIL,1,"Hydraulic oil, 5 l"
  HOSE,1,Pressure hose
  BELT,1,Drive belt
  TENS,1,Belt tensioner
  RELAY,1,Contactor
  FUSE,3,Fuse

  """

test "the new kit is saved, and the report is as it was" with scenarios {
  with_example(() => {
    expect spares("{roomy} --save next") == CommandResult { stdout: example_report.utf8_lossy() }
    expect read_file("next") == example_kit
  })
}

test "the parts file and the jobs file can't be saved over" with scenarios {
  name = each("parts", "jobs", "./jobs")
  with_example(() => {
    expect spares("{roomy} --save {name}")
      == refused(2, "{name}: --save can't replace the parts file or the jobs file")
    expect read_file("parts") == example_parts.utf8() and read_file("jobs") == example_jobs.utf8()
  })
}

test "the jobs file is left as it was if --save spells its name another way" with scenarios {
  with_four_parts(() => {
    expect spares("--max-weight 7 --max-value 200 --save ./jobs")
      == refused(2, "./jobs: --save can't replace the parts file or the jobs file")
    expect read_file("jobs") == four_jobs
  })
}

test "a kit that can't be saved is still reported" with scenarios {
  with_example(() => {
    expect spares("{roomy} --save nowhere/next") == CommandResult {
      exit_code: 3,
      stdout: example_report.utf8_lossy(),
      stderr: "spares: the kit couldn't be saved: nowhere/next: no such file or folder\n",
    }
  })
}

test "no file is written if the folder to save in is missing" with scenarios {
  with_four_parts(() => {
    expect spares("--max-weight 7 --max-value 200 --save nowhere/next") == CommandResult {
      exit_code: 3,
      stdout: """
        Parts to stock: 3
        Part  Stock  Was  Required  Name
        AID       1    1         1  Part AID
        GAS       3    3            Part GAS
        FUSE      2    2         2  Part FUSE

        Parts no longer stocked: none

                 Completed on first visit  Weight (kg)   Value
        Old kit                    3 of 4        6.840   75.00
        New kit                    3 of 4        6.840   75.00
        Limit                                    7.000  200.00

        Jobs won: none

        Jobs lost: none

        """,
      stderr: "spares: the kit couldn't be saved: nowhere/next: no such file or folder\n",
    }

    expect read_file("nowhere/next") is none and read_file("next") is none
  })
}

test "a run that fails leaves the saved file as it was" with scenarios {
  with_example(() => {
    write_file("next", "earlier")
    expect spares("--max-weight 1 --max-value 400 --save next").exit_code == 1
    OldModule.replay.answer_next([true])
    expect spares("{roomy} --save next").exit_code == 4
    scenarios.main_host().edit_disk(disk => { disk.free_bytes = 0 })
    expect spares("{roomy} --save next").exit_code == 3
    expect read_file("next") == "earlier"
  })
}

test "whichever change to the disk fails, a run that fails leaves the file as it was"
    with scenarios {
  passing = each(0..8)
  with_example(() => {
    write_file("next", "earlier")
    scenarios.main_host().edit_disk(disk => { disk.failing_changes = [passing] })
    result = spares("{roomy} --save next")

    // A save goes on past some failures, such as that of copying the file's attributes.
    if result.exit_code == 0 {
      expect read_file("next") == example_kit
    } else {
      expect result.exit_code == 3 and read_file("next") == "earlier"
    }
  })
}

test "a kill or a power cut leaves the old file or the whole new one" with scenarios {
  with_example(() => {
    write_file("next", "earlier")
    scenarios.check_all_or_nothing("parts jobs {roomy} --tries 0 --save next")
  })
}
