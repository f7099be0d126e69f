# Reviews

## 2027-01-09, after `max_stock` was added
Two bugs, both in the kit that's chosen when a `max_stock` is what runs out and the other limits are loose. README.md allows that the search may miss the best kit, but the misses that it reports with the column are 2 jobs or 1.1% of value. No run broke a limit, panicked or damaged an input file.

### Bug 1: with a `max_stock`, the kit can complete a third of the jobs that it could
parts.csv is:

    part,weight_kg,value,required,max_stock
    OIL,1,10,,4
    SEAL,1,10,,

This Python prints jobs.csv, which is a year of the same eight jobs a week:

    from datetime import date, timedelta
    print("job,date,part,quantity")
    for week in range(52):
        for at, kind in enumerate("BBBSBBSS"):
            job = f"{week}-{at},{date(2026, 1, 5) + timedelta(7 * week)}"
            print(f"{job},OIL,4\n{job},SEAL,1" if kind == "B" else f"{job},OIL,1\n{job},SEAL,4")

Run `tmp/main parts.csv jobs.csv --max-weight 100 --max-value 1000`.

- **Right:** 3 OIL and 12 SEAL, which complete **156** of 416 jobs, at 15 kg and 150.00. The ticket asks for the usual order of preference among the kits that keep to the column, and the most jobs come first. The program finds this kit itself if the `max_stock` is lowered to 3.
- **It gave:** 4 OIL and 1 SEAL, which complete **52**, with exit code 0 and no warning.

It happens with mixed jobs too. Run `test/make_depot.py 8 52 25 164` in an empty folder, and give P0 to P7 a `max_stock` of 8, 8, 4, 6, 2, blank, blank and 2. With `--max-weight 500 --max-value 50000`, the kit completes **243** jobs and is worth 1980.89, even with `--tries 3000000`. With the tighter `--max-value 1500`, it completes **279** and is worth 1387.53.

Of 240 drawn depots with 8 to 60 parts, some of them limited, 18 had a kit that completes more jobs, and in 5 the program was 4% to 13% short. Those 5 had 15 parts or fewer. On 24 with 500 parts, the worst misses seen were 39 against 40, and 912 against 916.

### Bug 2: with a `max_stock`, the kit can cost many times what its number of jobs needs
This Python writes both files. Each week has two jobs that need the one GAS, and each of them needs a part of its own too.

    from datetime import date, timedelta
    with open("parts.csv", "w") as parts, open("jobs.csv", "w") as jobs:
        print("part,weight_kg,value,required,max_stock\nGAS,4.5,30,,1", file=parts)
        print("job,date,part,quantity", file=jobs)
        for week in range(52):
            day = date(2026, 1, 5) + timedelta(7 * week)
            for code, value in (f"DEAR{week}", 200), (f"CHEAP{week}", 10):
                print(f"{code},0.5,{value},,", file=parts)
                print(f"{code},{day},GAS,1\n{code},{day},{code},1", file=jobs)

Run `tmp/main parts.csv jobs.csv --max-weight 200 --max-value 20000`.

- **Right:** GAS and the 52 CHEAP parts, which complete 52 jobs and are worth **550.00**. No kit completes more, and the least value comes next in the order of preference. The program finds this kit itself with `--max-value 550`. It also finds it if GAS has no `max_stock` and weighs 110 kg, so that the weight limit allows just one.
- **It gave:** 52 jobs for **9290.00**, or 8150.00 with `--tries 3000000`. With `--van` and an empty van, where the least spend comes next, it spends **1880.00** in place of 550.00.

The first 8 weeks alone show it, with 490.00 against 110.00. This input is built to have many ties. On the drawn depots, the worst excess seen for as many jobs was 37% with 8 parts, and 4% with 500.

### For the owner to decide
README.md or NOTES.md names each of the first four, and each was tried.
1. **A misspelled heading turns every limit off.** Under `max stock`, `max-stock` or `maxstock`, the column is ignored with no warning. Under the first, a part marked 0 was stocked 23 times. Since that may be gas or oil, should a near miss be warned of or refused?
2. **Two stray quotes in the jobs file's notes hide the jobs between them.** With `"leak` on the first of three rows and `pipe 3/4"` on the last, the report says "1 of 1", with no warning. Should a note of several lines be warned of?
3. **Without `--van`, "Old kit" isn't quite the old module's kit.** Its units over a `max_stock` are crossed off, and the report doesn't say so. This is the first open question in NOTES.md.
4. **A `required` above the part's `max_stock` exits with 1,** and prints no list. This is the second.
5. **A file that's cut short can still be accepted.** If the parts file ends just before its last row's `max_stock`, that part has no limit. It can't be told from a whole file with no final line break, so only a warning about that would catch it.

### What else was tried, and was right
- The 23 given cases.
- 2,000 depots of 2 to 6 parts against every possible kit, half of them with a van. All were as good as the best on every count.
- 600 depots whose repairs share no parts, against the exact most jobs. One was short, with 940 against 941.
- 600 drawn vans, with budgets, free and weightless parts, and from 0 tries up. Each kept to every limit, loaded nothing unused, unloaded nothing needlessly, warned in the right order, and read its own saved kit back with no warning.
- Odd numbers, dates, codes and headings, byte-order marks, line endings, other encodings, empty files, the same rows twice, and numbers at 2^63 - 1.
- Saving through links, over each input, to a folder and to standard output, and with the report's output full or closed.
- 100,000 parts with a year of jobs took under 3 seconds. Ten busy years took up to 26 seconds, or 58 with a van.
