# Reviews

Since these were written, bugs 1 to 4 have been fixed, and bug 5 is still open. Of the questions for the owner, the first is answered by refusing such a heading, and the rest stay as they are.

## 2027-01-09, after `max_stock` was added
Two bugs, both in the kit that's chosen when a `max_stock` is what runs out and the other limits are loose. README.md allows that the search may miss the best kit, but the misses that it reports with the column are 2 jobs or 1.1% of value. No run broke a limit, panicked or damaged an input file.

### Bug 1: with a `max_stock`, the kit can complete a third of the jobs that it could
parts.csv is:

    part,weight_kg,value,required,max_stock
    OIL,1,10,,4
    SEAL,1,10,,

This Python prints jobs.csv, which is a year of the same eight jobs a week:

    from datetime import date, timedelta
    print("job,date,part,quantity")
    for week in range(52):
        for at, kind in enumerate("BBBSBBSS"):
            job = f"{week}-{at},{date(2026, 1, 5) + timedelta(7 * week)}"
            print(f"{job},OIL,4\n{job},SEAL,1" if kind == "B" else f"{job},OIL,1\n{job},SEAL,4")

Run `tmp/main parts.csv jobs.csv --max-weight 100 --max-value 1000`.

- **Right:** 3 OIL and 12 SEAL, which complete **156** of 416 jobs, at 15 kg and 150.00. The ticket asks for the usual order of preference among the kits that keep to the column, and the most jobs come first. The program finds this kit itself if the `max_stock` is lowered to 3.
- **It gave:** 4 OIL and 1 SEAL, which complete **52**, with exit code 0 and no warning.

It happens with mixed jobs too. Run `test/make_depot.py 8 52 25 164` in an empty folder, and give P0 to P7 a `max_stock` of 8, 8, 4, 6, 2, blank, blank and 2. With `--max-weight 500 --max-value 50000`, the kit completes **243** jobs and is worth 1980.89, even with `--tries 3000000`. With the tighter `--max-value 1500`, it completes **279** and is worth 1387.53.

Of 240 drawn depots with 8 to 60 parts, some of them limited, 18 had a kit that completes more jobs, and in 5 the program was 4% to 13% short. Those 5 had 15 parts or fewer. On 24 with 500 parts, the worst misses seen were 39 against 40, and 912 against 916.

### Bug 2: with a `max_stock`, the kit can cost many times what its number of jobs needs
This Python writes both files. Each week has two jobs that need the one GAS, and each of them needs a part of its own too.

    from datetime import date, timedelta
    with open("parts.csv", "w") as parts, open("jobs.csv", "w") as jobs:
        print("part,weight_kg,value,required,max_stock\nGAS,4.5,30,,1", file=parts)
        print("job,date,part,quantity", file=jobs)
        for week in range(52):
            day = date(2026, 1, 5) + timedelta(7 * week)
            for code, value in (f"DEAR{week}", 200), (f"CHEAP{week}", 10):
                print(f"{code},0.5,{value},,", file=parts)
                print(f"{code},{day},GAS,1\n{code},{day},{code},1", file=jobs)

Run `tmp/main parts.csv jobs.csv --max-weight 200 --max-value 20000`.

- **Right:** GAS and the 52 CHEAP parts, which complete 52 jobs and are worth **550.00**. No kit completes more, and the least value comes next in the order of preference. The program finds this kit itself with `--max-value 550`. It also finds it if GAS has no `max_stock` and weighs 110 kg, so that the weight limit allows just one.
- **It gave:** 52 jobs for **9290.00**, or 8150.00 with `--tries 3000000`. With `--van` and an empty van, where the least spend comes next, it spends **1880.00** in place of 550.00.

The first 8 weeks alone show it, with 490.00 against 110.00. This input is built to have many ties. On the drawn depots, the worst excess seen for as many jobs was 37% with 8 parts, and 4% with 500.

### For the owner to decide
README.md or NOTES.md names each of the first four, and each was tried.
1. **A misspelled heading turns every limit off.** Under `max stock`, `max-stock` or `maxstock`, the column is ignored with no warning. Under the first, a part marked 0 was stocked 23 times. Since that may be gas or oil, should a near miss be warned of or refused?
2. **Two stray quotes in the jobs file's notes hide the jobs between them.** With `"leak` on the first of three rows and `pipe 3/4"` on the last, the report says "1 of 1", with no warning. Should a note of several lines be warned of?
3. **Without `--van`, "Old kit" isn't quite the old module's kit.** Its units over a `max_stock` are crossed off, and the report doesn't say so. This is the first open question in NOTES.md.
4. **A `required` above the part's `max_stock` exits with 1,** and prints no list. This is the second.
5. **A file that's cut short can still be accepted.** If the parts file ends just before its last row's `max_stock`, that part has no limit. It can't be told from a whole file with no final line break, so only a warning about that would catch it.

### What else was tried, and was right
- The 23 given cases.
- 2,000 depots of 2 to 6 parts against every possible kit, half of them with a van. All were as good as the best on every count.
- 600 depots whose repairs share no parts, against the exact most jobs. One was short, with 940 against 941.
- 600 drawn vans, with budgets, free and weightless parts, and from 0 tries up. Each kept to every limit, loaded nothing unused, unloaded nothing needlessly, warned in the right order, and read its own saved kit back with no warning.
- Odd numbers, dates, codes and headings, byte-order marks, line endings, other encodings, empty files, the same rows twice, and numbers at 2^63 - 1.
- Saving through links, over each input, to a folder and to standard output, and with the report's output full or closed.
- 100,000 parts with a year of jobs took under 3 seconds. Ten busy years took up to 26 seconds, or 58 with a van.

## 2027-01-09, a second look at the same code
Three more bugs, and none needs a `max_stock`. The first two look like the two above, but happen under the weight limit alone, so a fix that's only for the column would leave them. README.md allows that the search may miss the best kit, but warns of large misses only with a `max_stock`. No run broke a limit or panicked.

### Bug 3: under the weight limit alone, the kit can complete two thirds of the jobs that it could
parts.csv is:

    part,weight_kg,value,required
    OIL,5,10,
    FILTER,0.5,100,
    HOSE,2,20,

This Python prints jobs.csv, which is a year of the same eight jobs a week, as on a service round:

    from datetime import date, timedelta
    needs = {"B": ["OIL,4", "FILTER,1"], "S": ["OIL,1", "HOSE,2", "FILTER,1"]}
    print("job,date,part,quantity")
    for week in range(52):
        for at, kind in enumerate("BSBBBSSB"):
            for need in needs[kind]:
                print(f"{week}-{at},{date(2026, 1, 5) + timedelta(7 * week)},{need}")

Run `tmp/main parts.csv jobs.csv --max-weight 32 --max-value 1000`.

- **Right:** 3 OIL, 3 FILTER and 6 HOSE, which complete **156** of 416 jobs, at 28.5 kg and 450.00. The most jobs come first in the order of preference. The program finds this kit itself with the tighter `--max-weight 29`, or with an empty van.
- **It gave:** 5 OIL, 2 FILTER and 2 HOSE, which complete **104**, with exit code 0 and no warning. It's the same at each whole limit from 30 to 35 kg, and with `--tries 3000000`.

It's rare. Of about 1,400 drawn depots with 2 to 5 parts and a year of jobs, two gave 104 against 156, and one 780 against 832. Those three had the same jobs each week. Where the weeks differed, as in about 200 of them, the worst was 509 against 515.

### Bug 4: under the weight limit alone, the kit can cost many times what its number of jobs needs
This Python writes both files. Each job needs a part of its own, and there's room for half of them.

    from datetime import date, timedelta
    with open("parts.csv", "w") as parts, open("jobs.csv", "w") as jobs:
        print("part,weight_kg,value,required", file=parts)
        print("job,date,part,quantity", file=jobs)
        for week in range(52):
            for code, value in (f"DEAR{week}", 200), (f"CHEAP{week}", 10):
                print(f"{code},1,{value},", file=parts)
                print(f"{code},{date(2026, 1, 5) + timedelta(7 * week)},{code},1", file=jobs)

Run `tmp/main parts.csv jobs.csv --max-weight 52 --max-value 20000`.

- **Right:** the 52 CHEAP parts, which complete 52 jobs and are worth **520.00**. No kit completes more, and the least value comes next. The program finds this kit itself with `--max-value 520`, or with an empty van.
- **It gave:** 52 jobs for **3560.00**, or 3180.00 with `--tries 3000000`.

This input is built to have many ties, but mixed jobs show it too. Run `test/make_depot.py 500 4 25 5` in an empty folder, and round each weight to 0.1 kg, but not to 0. With `--max-weight 100 --max-value 1000000`, 59 jobs take **5337.91**. With `--max-value 4000`, they take **3831.31**. That was the worst of 30 such runs. With a year of jobs, the worst excess seen was 14%, with weights in whole kilograms, and 5% with weights to the gram.

### Bug 5: with a maker's whole catalogue and nothing to spend, a van's run takes minutes
From the project's top:

    { cat example/parts.csv; seq 300000 | sed 's/.*/X&,Other,1,10,/'; } > tmp/parts.csv
    tmp/main tmp/parts.csv example/jobs.csv --max-weight 12 --max-value 400 \
      --van example/van.csv --max-spend 0

- **Right:** a few seconds. There are 11 jobs, and neither they nor the van have any of the added parts. Without the van it takes **6 seconds**, and README.md says that a van's run takes "up to about three times" as long. With `--tries 0` it prints the same report in 5.
- **It took:** **130 seconds**, and 176 on another run, to say that there's nothing to load or unload.

With 100,000 added parts it's 21 seconds against 1.8, and with 20,000 it's 3.6 against 0.5. With 100,000 added to a year of drawn jobs, and a van of just the safety items, it's 33 against 4.5. At that size, a budget that could buy more than the safety items took at most 3.4 times as long as the plain run.

### For the owner to decide
These follow the five above.

6. **An edit to the van file during a run is lost.** With `--van van.csv --save van.csv`, a row `PUMP,1` that was added a second into the run was saved over, with no warning. The pump is then in neither the file nor the parts to unload. Should the save be refused if the file has changed?
7. **`--save out.txt > out.txt` loses the report,** and exits with 0. The file has just the kit, so the lists to load and unload are gone. Should that be refused?
8. **A budget is spent less well on ten years of jobs, when the other limits are loose.** After `test/make_depot.py 500 520 40 6`, an empty van with `--max-weight 100000 --max-value 10000000 --max-spend 3000` completes 5369 jobs. With `--max-value 3000`, which rules out no kit that it can afford, it completes 5591, but takes 235 seconds in place of 21. Is 4% of the jobs a fair price for that? In 38 other runs, set against one with no van and the budget as its value limit, it was at most 2.3% short, and with a year of 1,300 jobs at most 2 jobs.
9. **Without the folder main.foreign, it exits with 2,** which README.md gives for bad input, and not with 4. The message is clear, but a script would blame the input.

### What else was tried, and was right
- 298 vans with a budget, 2 to 5 parts and a year of jobs, against every useful kit. All had the most jobs and the least spend.
- Input from pipes, the report piped back in as a van, the files in the wrong order, a file joined to itself, rows with a cell too many or too few, and lines that end in CR alone. Each was read rightly or refused with a clear message.
- A `--save` name that became a link to the jobs file during the run, eight runs saving to one file at once, and TERM, HUP and KILL during the search. No file was damaged, and no Python was left running.
- A van_stock.py or collections.py in the current folder, a wrong PYTHONPATH or PYTHONHOME, an empty environment, closed standard streams, and the program moved or reached through a link.
- Names with escapes, tabs, direction marks and U+2028, in the report and through a save, and a week that spans New Year.
