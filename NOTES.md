# Notes

## Rules that must always hold
1. The new kit, printed or saved, is never past the weight limit, the value limit or any part's `max_stock`, whatever the van held.
2. Every required safety item is on the stock list, in at least the required number. If a parts file is accepted, that goes for every safety item on any of its lines.
3. A job counts as completed only when every part that it needs is aboard, and a used part stays gone until restocking.
4. The new kit completes no fewer of the recorded jobs than the old one, unless the old one is a van's stock that breaks rule 1 or 2. With `--van`, it also completes no fewer than the same run's without `--van` and `--max-spend`, whenever that kit can be afforded.
5. No lost job is hidden: the jobs listed as won and lost are exactly those on which the two kits differ.
6. Loading and unloading just what's listed turns the van's stock into the new kit, and the spend never passes its limit.
7. A saved kit reads back as exactly that kit. It's never saved over the parts file or the jobs file by any name, such as a link, and a run that fails leaves an existing file as it was.
8. A parts file whose only heading for the limit differs from `max_stock` in capitals, spaces or punctuation never gives a kit that ignores that column.
9. The same input always gives the same kit.

## Other rules
### Reading
- Part codes and job ids are matched exactly, apart from spaces of any kind around them, such as a no-break space. A part that's listed twice in the parts file or the van file is refused, and so is one that the parts file lacks, even with a quantity of 0.
- A job's id names one job, so the same id with two dates is refused.
- A column that's read may not be repeated. `required` has to be there even if it's all blank. `required`, `max_stock` and `quantity` are whole numbers up to 2^63 - 1, and a blank quantity in the van file is refused.
- A heading is refused as a misspelled `max_stock` if its letters alone, of any alphabet, spell that and the real column isn't there. So `max_stock2` is refused, and `max stock (kg)` is ignored. If there are several, the first is named.
- In the parts file and the van file, a line break is an LF or a CR. A cell may have other separators, such as U+2028.
- Input is refused if all the jobs' parts together, with the safety items, come to more than 2^63 - 1 grams, cents, or units of any one part, whatever its `max_stock`. A part of which the van holds more than that counts at the van's quantity.

### Replaying
- Jobs are replayed in order of date, and one day's jobs in the order of their first rows.
- Jobs may use safety items. The required number is aboard after each restocking, and isn't held back from repairs.
- A job that needed no parts counts as completed. One that needs more than a `max_stock` counts as a job that isn't.

### Choosing
- A kit may be exactly at any limit. Safety items count toward every limit.
- The old module's kit has the safety items, then each part for an average week, and then each for its busiest week, as far as they fit. Parts go in order of total units used, with ties in the order of the parts file, and one that doesn't fit is passed over. The average is rounded up, and weeks with no jobs don't count toward it.
- Beyond the safety items and what the van already holds, the new kit has no unit that the completed jobs don't use, even if there's room. A unit that's aboard stays, unless keeping it would break a limit or complete fewer jobs.
- After its tries, the search makes 60% as many again with a big repair aboard, and then spends about a third as long on polishing. Each replaces the kit only with a strictly better one. The first needs at least 100 tries, and the second 16.
- A repair is big if it takes a quarter or more of the room that the safety items leave, which includes the budget. It's tried if it's among the four commonest that do, and comes up in at least two weeks, and in over a third as many as the commonest.
- If the search's kit fails its check, the old kit is kept. With `--van`, it gives way to the best of the van's stock, the kit chosen without the van and the safety items alone, among those that meet the rules.

### Messages and output
- If the safety items break several limits, the message is about the weight or value, or else the first part that's over its `max_stock`, or else the spend.
- Warnings go to standard error, and leave the exit code at 0. They come only after the whole report is written, and before the kit is saved. That of repeated rows is first, and then the van's: its weight, its value, its safety items, and each `max_stock` in the parts file's order.
- A row is a repeat if it names a part, and has the same job, part and quantity as an earlier one. Rows are compared as read, so spaces or a leading zero don't hide one. The warning gives their number, where a row that's there three times is two repeats, and the first one's line.
- A saved file's lines end in LF, and its codes and names are as they were read.
- A line break or other control character in a name, a code or an id is printed as U+FFFD in the report, and as an escape such as `\x1b` in a message, so that it can't forge or hide a row.
