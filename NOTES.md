# Notes

## Open questions
- **Where is the old Python module?** The spec describes it, but no code came with it. legacy/van_stock.py was written from that description. If the real one turns up, put it in that file's place and adapt src/old_module.py to its calls.
- **Does a job that's short of a part use up the parts that were aboard?** We assume not: the engineer fetches the whole repair from the depot, and the van's stock is untouched. So a bigger kit can lose jobs, by letting an early job take what two later ones needed.
- **When is the van restocked?** We assume it's filled to the stock list before each Monday's work, and at no other time.
- **May a job use a safety item?** We assume so. The required number is aboard after each restocking, and isn't held back from repairs.

## Rules that must always hold
1. The van is never loaded past its weight limit or its value limit.
2. Every required safety item is on the stock list, in at least the required number.
3. A job counts as completed only when every part that it needs is aboard, and a used part stays gone until restocking.
4. The new kit completes no fewer of the recorded jobs than the old one.
5. No lost job is hidden: the jobs listed as won and lost are exactly those on which the two kits differ.
