// Small depots for the tests.
import time
import ./records { Job, Week }

// Each letter is one unit of a part, where a is the first part. A space comes between jobs, and a
// bar between weeks. So "aab c|c" is a week of two jobs and then a week of one.
pub fn weeks(text: Str) -> List<Week> {
  var all = List<Week>(), number = 0
  for week in text.split('|') {
    date = time.Date.from_day_number(20_514 + 7 * all.size)  // From Monday 2026-03-02.
    var jobs = List<Job>()
    for letters in week.words() {
      number += 1
      var job = Job { id: "J{number}", date, needs: Map() }
      for letter in letters.bytes {
        part = Int(letter) - Int('a')
        job.needs[part] = (job.needs.get(part) else 0) + 1
      }

      jobs.push(job)
    }

    all.push(Week { jobs })
  }

  all
}
