# Notes

## Open questions
None.

## Rules that must always hold
1. The new kit, printed or saved, is never past the weight limit, the value limit or any part's `max_stock`, whatever the van held.
2. Every required safety item is on the stock list, in at least the required number. If a parts file is accepted, that goes for every safety item on any of its lines.
3. A job counts as completed only when every part that it needs is aboard, and a used part stays gone until restocking.
4. The new kit completes no fewer of the recorded jobs than the old one, unless the old one is a van's stock that breaks rule 1 or 2.
5. No lost job is hidden: the jobs listed as won and lost are exactly those on which the two kits differ.
6. Loading and unloading just what's listed turns the van's stock into the new kit, and the spend never passes its limit.
7. With `--van`, the new kit completes no fewer jobs than the same run's without `--van` and `--max-spend`, whenever that kit can be afforded.
8. A saved kit reads back as exactly that kit. It's never saved over the parts file or the jobs file, and a run that fails leaves an existing file as it was.
9. A parts file whose only heading for the limit differs from `max_stock` in capitals, spaces or punctuation never gives a kit that ignores that column.
10. The same input always gives the same kit.

## Other rules
- legacy/van_stock.py is the old module. There's no other.
- A job that's short of a part takes nothing. So a bigger kit can lose jobs, by letting an early job take what two later ones needed.
- The van is restocked before each Monday's work, and at no other time.
- Jobs may use safety items. The required number is aboard after each restocking, and isn't held back from repairs.
- Jobs are replayed in order of date, and one day's jobs in the order of their first rows.
- A job's id names one job, so the same id with two dates is refused. Its rows for the same part are added up.
- The warning of repeated rows comes after the report, and only if all of that was written. Rows are compared as read, so spaces or a leading zero don't hide a repeat. A row that's there three times is two repeats.
- A job that needed no parts counts as completed for both kits.
- Part codes and job ids are matched exactly, apart from spaces of any kind around them, such as a no-break space. A part that's listed twice, or that a job needs and the parts file lacks, is refused.
- In the parts file and the van file, a line break is an LF or a CR. Other separators, such as U+2028, don't end a row, so a cell may have them.
- The parts file has to have the column `required`, even if it's all blank, so that a misspelled header can't drop the safety items.
- In a heading that may be a misspelled `max_stock`, a letter is one of any alphabet. So `max_stock2` is refused, and `max stock (kg)` is ignored. If there are several, the first is named.
- `max_stock` is read as `required` is, so a second column of that name is refused, and so is a number above 2^63 - 1.
- A kit may be exactly at a limit. Safety items count toward both limits.
- Without `--van`, the old kit has the safety items, then each part for an average week, and then each for its busiest week, as far as they fit. Parts go in order of total units used, with ties in the order of the parts file, and one that doesn't fit is passed over. The average is rounded up, and weeks with no jobs don't count toward it. Any units over a `max_stock` are then crossed off, and the report is about what's left.
- Without `--van`, of the kits that the search finds with the most completed jobs, it takes the one of least value, and then the lightest. So it may trade jobs one for one to save money.
- With `--van`, it takes the most jobs, then the least spend, then the fewest units loaded and unloaded, then the least value, and then the lightest.
- A kit that's built around a big repair replaces the first search's kit only if it's strictly better, by the rule above. A repair is tried in that way if it takes a quarter or more of the room that the safety items leave, is among the four commonest that do, and comes up in at least two weeks, and in over a third as many as the commonest. With fewer than 100 tries, none is. With `--max-spend`, what the safety items leave of the budget is room too.
- Polishing replaces the search's kit only if it finds a strictly better one. Its work is a fixed share of the search's, so `--tries` sets both, and with fewer than 16 tries there's none.
- Beyond the safety items and what the van already holds, the new kit has no unit that the completed jobs don't use, even if there's room. A unit that's aboard stays, unless keeping it would break a limit or complete fewer jobs.
- A blank quantity in the van file is refused, and so is a part that's unknown or listed twice, even with a quantity of 0.
- If the safety items break several limits, the message is about the weight or value, or else the first part that's over its `max_stock`, or else the spend.
- The warnings about the van come after that of repeated rows, and before the kit is saved. So a run that can't save has still printed the report and its warnings.
- The parts file and the jobs file can't be saved over by any name, such as a link. A saved file's lines end in LF, and its codes and names are as they were read.
- Input is refused if all the jobs' parts together, with the safety items, come to more than 2^63 - 1 grams, cents, or units of any one part. A part of which the van holds more than that counts at the van's quantity. A `max_stock` doesn't lower these totals.
- A line break or other control character in a name, a code or an id is printed as U+FFFD in the report, and as an escape such as `\x1b` in a message, so that it can't forge or hide a row.
