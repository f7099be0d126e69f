// What the tests in command/ share. They run the real main, with the real Python, on a simulated
// machine.
import server/scenarios { CommandResult, run_command, write_file }

pub const example_parts: [u8] = embed "../example/parts.csv"
pub const example_jobs: [u8] = embed "../example/jobs.csv"
pub const example_report: [u8] = embed "../example/report.txt"
pub const example_van: [u8] = embed "../example/van.csv"
pub const example_van_report: [u8] = embed "../example/van_report.txt"

// The limits of the example's reports.
pub const roomy = "--max-weight 12 --max-value 400"

pub const repeated_jobs = """
  job,date,part,quantity
  7,2026-11-02,BELT,1
  7,2026-11-02,FUSE,3
  8,2026-11-03,,
  7,2026-11-02,FUSE,1
  7,2026-11-02,BELT,1
  7,2026-11-02,FUSE,3
  8,2026-11-03,,
  """

pub const four_parts = """
  part,name,weight_kg,value,required
  AID,Part AID,0.8,25,1
  GAS,Part GAS,2,15,
  BELT,Part BELT,1,28,
  FUSE,Part FUSE,0.02,2.5,2

  """

pub const four_jobs = """
  job,date,part,quantity
  1,2026-11-02,GAS,1
  2,2026-11-03,GAS,1
  3,2026-11-04,GAS,1
  4,2026-11-05,BELT,2

  """

pub fn with_example(scene: fn()) {
  scenarios.run(main, autostart: false, () => {
    write_file("parts", example_parts)
    write_file("jobs", example_jobs)
    scene()
  })
}

pub fn with_four_parts(scene: fn()) {
  with_example(() => {
    write_file("parts", four_parts)
    write_file("jobs", four_jobs)
    scene()
  })
}

// Writes the parts file with these cells in a column max_stock, and the rest blank.
pub fn write_max_stock(cells: [(Str, Str)], parts: [u8] = example_parts) {
  var text = ""
  for line in parts.utf8_lossy().lines() {
    code = line.cut(',').0
    cell = if code == "part" {
      "max_stock"
    } else {
      cells.first_where(pair => pair.0 == code)?.1 else ""
    }

    text.add("{line},{cell}\n")
  }

  write_file("parts", text)
}

pub fn spares(options: Str) -> CommandResult { run_command("parts jobs --tries 5000 {options}") }

pub fn refused(exit_code: u8, message: Str) -> CommandResult {
  CommandResult { exit_code, stderr: "spares: {message}\n" }
}
