# Reviews

## 2027-01-09, at 2f3a8b8

**No bug found.** The built site was tried in Chromium:

- 200 generated logs, half of them brushed, in tries and in GPU time. The verdicts, tags, expected
  scores, maps' counts and short numbers matched a separate model in exact fractions.
- Files that were cut short, doubled, badly quoted, in other encodings, too large to keep or of 30 MB,
  and a download of awkward names, opened again.
- Replacing and forgetting a log and getting it back, Back and Forward, a reload, two tabs, and 900
  random steps.
- Numbers' labels in 14 logs, from 320 to 1,920 pixels. None was cut or overlapped.
- The largest logs. 5,000 runs open in 2 s. The slowest step took 9 s: GPU time for six methods
  whose curves all but coincide, at 10 million seconds a run.

### For the owner to decide

Each of these follows README.md or the ticket, and could still mislead someone. Worst first.

1. **Rounding seconds up can reverse the winner when runs are quick,** as small classifiers' often
   are. Slow has 20 tries of 0.9 s that score 61% to 80%, and Fast has 20 of 0.3 s that score 60% to
   79%. The page charges each 20 s, and says that Slow "still wins at equal GPU time". With the same
   times multiplied by ten, Fast wins, 79.00% to 78.25%. The page never says that it rounded them.
2. **Settings near 1 read as 1.** A `beta2` of 0.9995, 0.9999 and 0.99999 reads 1, 1 and 1, on the
   axis and in the table. So the best try's value can't be read anywhere on the page.
3. **The mean cost can still name the wrong winner.** A has 10 tries of 100 s at 90% and 90 of 1 s at
   60%, and B has 5 of 20 s at 75%. At 100 s, A is the fair winner with 79.08%. At real costs it gets
   a good try only if that comes first, and so can expect 63%.
4. **One `NA` or `None` turns a column of numbers into names, with no warning.** An axis then reads
   0.001, 0.30000000000000004, 16, 1e-3, 2, NA, and `0.001` and `1e-3` are two tries. A long number
   among names is rewritten on its axis and map, where `12.3456789%` reads "1.2…e-1".
5. **A range that nobody tried isn't hatched in an opened log,** since quarters go by the values that
   it has. With 19 rates from 0.001 to 0.00118 and one of 100, a map says "barely explored 0 of 4".
6. **A method that mostly crashes can win with "0 failed" on its card.** In each of A's 5 tries, four
   seeds diverge and one scores 91%. All of B's seeds score 90%. A wins, and both cards say "0 failed".
7. **Rows that are pasted twice are charged twice, with no warning.** Of two methods with the same six
   runs, the one whose rows are repeated, seeds and all, is beaten at equal GPU time.
8. **Keeping scores to a millionth can split a true tie.** A's seeds get 140, 140 and 143 of 150 right,
   and B's get 141 each, written as full fractions. Both cards read 94.00%, but B alone "tops the table".

One blemish: at 720 pixels, and at 1,100 with three methods and long row labels, the % of a region's
score drops to a line of its own.

## 2027-01-09, at 16e4e8c

**One bug found, in the drawing.** No verdict was seen to break README.md's rules. This review looked
where the one above didn't, on the built site in Chromium:

- The lead's changes and the chances of winning in 160 logs with many ties, in both measures, against
  exact fractions. The chances matched. The lead differed only where the page saw a tie (and see 4).
- Where dots, steps and curves' ends are drawn in 80 logs, read against their own ticks, and where
  the hatching is drawn, from 320 to 1,920 pixels.
- Thumbs by key, mouse and touch, a drag out of the window, Escape, and touches that become scrolls.
- The table's sorting and pages and the maps' menus across logs, addresses edited by hand, and
  faults' line numbers after blank lines and cells of several lines.
- Leaving the site and coming back, also after another tab had changed the log, and blocked storage.

### Bug: an axis's hatching covers a value that the method did explore

**Input.** Open this log in a window 1,280 pixels wide. Both methods try each batch size four times,
but LightGBM never tries 64.

    echo method,batch,depth,seed,seconds,outcome,validation > hatch.csv
    for m in MLP LightGBM; do for b in 16 32 64 128 256 512; do for d in 1 2 3 4; do
      [ $m$b = LightGBM64 ] || echo $m,$b,$d,1,60,finished,0.9
    done; done; done >> hatch.csv

**Right answer.** On the batch axis, LightGBM's hatching lies under 64 alone, which is a quarter by
itself. README.md says that a quarter is marked just when it had fewer than 3 tries, and the next one,
128 and 256, had 8.

**What it did.** The hatched box "LightGBM: 0 tries" is 84 pixels wide, where 64's step is 47. It runs
under all of the label 128, and so tells the reader that LightGBM never tried 128 either. Brushing 128
gives LightGBM's 4 tries. A screen reader hears the right thing, "from 64".

The box takes in 128's tick at 320, 390 and 1,000 pixels too, and so do those of CatBoost and XGBoost.
At 1,920 it covers over a third of 128's step. If the untried size is 512, the box runs off the axis
and over the panel's edge, and at 320 pixels the page scrolls sideways. With the name LightGBM2, the
box is right.

### For the owner to decide

Each of these follows README.md, and could still mislead someone. Worst first.

1. **A hopeless third method can reverse the verdict, and isn't named.** A has 5 tries at 95% and 45
   at 80%, and B has 50 at 90%. A is the fair winner. Add C, with 5 tries at 60%, and B is. The page
   says "A had 50 tries, and B had 50 tries. Give each 5 tries", and not that C set that budget.
2. **A column such as `best_epoch` lets a lucky seed win.** Each of A's 5 tries has seeds at 80%, 85%
   and 93%, and all of B's score 90%. B wins. Add a column that differs by seed, and A wins with "15
   tries". The page's only warning is a standing note at its foot.
3. **A run with another word for success loses its score.** Two of A's 6 tries are `early_stopped` at
   95%, and the rest finish at 85%. B's 6 finish at 90%. B "tops the table", and A's card says "2
   failed". Nothing says that rows with scores were set aside.
4. **Rounding can invent a change of lead in GPU time,** when two methods both reach 100%. In one log
   the page told of four changes, each with a ring, where exact sums give two. It's rare: a model of
   the page's rounding found it in 3 of 1,500 such logs, and the page bore out the two that were tried.

Blemishes: a replay stays drawn when another lab is opened, though that "starts clean". If all scores
are within one half-point step, the score axis under the threads has just one number. With several
methods, the names at the curves' ends can overlap each other or hide a ring.
