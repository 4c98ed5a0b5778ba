# Reviews

## 2027-01-09, at 2f3a8b8

**No bug found.** The built site was tried in Chromium:

- 200 generated logs, half of them brushed, in tries and in GPU time. The verdicts, tags, expected
  scores, maps' counts and short numbers matched a separate model in exact fractions.
- Files that were cut short, doubled, badly quoted, in other encodings, too large to keep or of 30 MB,
  and a download of awkward names, opened again.
- Replacing and forgetting a log and getting it back, Back and Forward, a reload, two tabs, and 900
  random steps.
- Numbers' labels in 14 logs, from 320 to 1,920 pixels. None was cut or overlapped.
- The largest logs. 5,000 runs open in 2 s. The slowest step took 9 s: GPU time for six methods
  whose curves all but coincide, at 10 million seconds a run.

### For the owner to decide

Each of these follows README.md or the ticket, and could still mislead someone. Worst first.

1. **Rounding seconds up can reverse the winner when runs are quick,** as small classifiers' often
   are. Slow has 20 tries of 0.9 s that score 61% to 80%, and Fast has 20 of 0.3 s that score 60% to
   79%. The page charges each 20 s, and says that Slow "still wins at equal GPU time". With the same
   times multiplied by ten, Fast wins, 79.00% to 78.25%. The page never says that it rounded them.
2. **Settings near 1 read as 1.** A `beta2` of 0.9995, 0.9999 and 0.99999 reads 1, 1 and 1, on the
   axis and in the table. So the best try's value can't be read anywhere on the page.
3. **The mean cost can still name the wrong winner.** A has 10 tries of 100 s at 90% and 90 of 1 s at
   60%, and B has 5 of 20 s at 75%. At 100 s, A is the fair winner with 79.08%. At real costs it gets
   a good try only if that comes first, and so can expect 63%.
4. **One `NA` or `None` turns a column of numbers into names, with no warning.** An axis then reads
   0.001, 0.30000000000000004, 16, 1e-3, 2, NA, and `0.001` and `1e-3` are two tries. A long number
   among names is rewritten on its axis and map, where `12.3456789%` reads "1.2…e-1".
5. **A range that nobody tried isn't hatched in an opened log,** since quarters go by the values that
   it has. With 19 rates from 0.001 to 0.00118 and one of 100, a map says "barely explored 0 of 4".
6. **A method that mostly crashes can win with "0 failed" on its card.** In each of A's 5 tries, four
   seeds diverge and one scores 91%. All of B's seeds score 90%. A wins, and both cards say "0 failed".
7. **Rows that are pasted twice are charged twice, with no warning.** Of two methods with the same six
   runs, the one whose rows are repeated, seeds and all, is beaten at equal GPU time.
8. **Keeping scores to a millionth can split a true tie.** A's seeds get 140, 140 and 143 of 150 right,
   and B's get 141 each, written as full fractions. Both cards read 94.00%, but B alone "tops the table".

One blemish: at 720 pixels, and at 1,100 with three methods and long row labels, the % of a region's
score drops to a line of its own.
