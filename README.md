# Tuning runs compared fairly

A method can top a lab's table because it's better, or just because it was tried more often. This
page reads finished training runs, and shows which it was.

A **try** is one method with one choice of settings. Runs that differ only by seed are the same try.
A **budget** is a number of tries, or an amount of GPU time, and the **equal budget** is the largest
that every method had. For each method, a curve shows the best score that it could expect from each
budget. The **fair winner** is the method that's clearly ahead of all the others at the equal
budget.

The page comes with four invented labs, in which Nimbus had 300 tries and Heron only 30. Nimbus's
lead was luck in one, earned in another, and bought with GPU time in a third. In the fourth, its
rivals never got the good settings.

## Compare your own methods

The page is written in Stet, and runs in the browser with no server. Stet's pages are experimental,
and this one has been tried only in Chromium.

1. Run `stet run --watch` in this folder, and go to http://127.0.0.1:8080.
2. Save your runs as a CSV file like the one below, with a row for each run. Here `rate` is a
   setting, and the other five columns are required.
3. Press **Open a log**, and choose the file. It appears as a fifth lab, and is sent nowhere.

```csv
method,rate,seed,seconds,outcome,validation
Wide net,0.0002,1,60,finished,82%
Wide net,0.0005,1,60,finished,83%
Wide net,0.001,1,60,finished,84%
Wide net,0.002,1,60,finished,85%
Wide net,0.005,1,60,finished,86%
Wide net,0.01,1,60,finished,91%
Wide net,0.01,2,60,finished,93%
Wide net,0.02,1,60,finished,85%
Wide net,0.05,1,60,finished,83%
Wide net,0.1,1,60,finished,80%
Wide net,0.2,1,20,diverged,
Small net,0.001,1,60,finished,87%
Small net,0.005,1,60,finished,89%
Small net,0.01,1,60,finished,91%
Small net,0.05,1,60,finished,88%
Small net,0.1,1,60,finished,86%
```

Wide net's best try scores 92%, the mean of its two seeds, but it had twice as many tries. So its
card is tagged "Top score", Small net's is tagged "Fair winner", and the page gives this verdict:

> Wide net tops the table, but Small net beats it at equal tries.
>
> Wide net had 10 tries, and Small net had 5 tries. Give each 5 tries, and expect 88.75% from Wide
> net and 91.00% from Small net. Wide net needs 9 tries to match that.

From there you can explore:

- Press **GPU time** to compare by time, and drag across the curves to read them at another budget.
- Press **Replay** to see one way that the search could have gone, with its tries in a random order.
- Drag along a setting's axis to **brush** it, which keeps only the tries in that range. Drag a
  brush to slide it, move its ends with the arrow keys, or click beside it to clear it.
- Untick a method to leave it out.
- Point at a dot to see a try's seeds and its thread through the axes, and click to pin it.
- Look for hatching, which marks settings that a method barely explored. Press a map's region to
  brush it.

## What's proved, and what's only tested

`stet prove` proves these things of the calculations, for every input:

- **Rows become the right tries.** Each row that was read is one run, and runs share a try just when
  their method and settings are equal. A try's number, scores and cost follow from its runs.
- **Failures are counted.** Cards and curves count all of a method's brushed tries and all their
  time. What each try is worth on a curve is right, and so is the count of those that did worse than
  guessing.
- **Test scores decide nothing.** The best tries are those with the highest validation score, and
  changing test scores never changes the best try, a curve, the verdict or the fair winner.
- **Curves promise no more than was found.** A curve never falls, and ends at its method's last try,
  with what its best try is worth. Its points are within 0.00006 percentage points of the exact mean
  for up to 300 tries, and 0.003 for 5,000. A replay has a score only where its curve does, and
  that's always what some try was worth.
- **A brush chooses by settings and method alone,** and keeps each try whole.
- **The verdict and the tag follow their rules, and agree.** Where nobody wins, the reason is true.
  The dearest try, the methods that are too close, those that set the budget, the scores without
  them and the least budget that matches a score are all found correctly.
- **Every change of lead is found,** at its first budget, and no other is reported.
- **Barely explored settings are found.** Values fall in the right quarters, each region's count is
  right, and just the quarters and regions with too few tries are marked.
- **A long number's digits are rounded correctly.** The result is within 0.5%, and just under 1 or
  100 so is its gap from that, unless it would take a ninth digit.

The proofs start from the rows as they were read and rounded, take a try to cost its method's mean
on a curve, and don't rule out a panic. That no try is off the end of an axis is checked whenever a
log is made.

`stet test` covers the rest, which is only tested:

- Reading, rounding, refusing, keeping and downloading a file are tested, as are the order of a
  setting's values, and a short number's sign, exponent and spelling.
- The bands, the chances of winning, the best score in a region and the steps in the cost-and-score
  plot are tested. So is whether replays bear out those chances, and average out to their curve.
- The page itself is tested: that it gives the proved rules the right tries, shows each try with its
  own values, words and rounds the answers, draws them, and follows links, Back and Forward. Its
  verdicts, tags, cards, leaders, curves' ends and maps' counts are compared with a separate model,
  on generated labs and files. Other drawings are mostly checked on one lab. Labels are measured in
  Chromium from 320 to 1,800 pixels wide, and hatching up to 1,920.
- The invented runs are tested, and a checksum holds each lab's first and last draws as they are,
  with times taken to the second.

## The rules in detail

To see a rule's example, add the address in brackets to the page's own.

### Tries and curves

- A try's score is the mean validation score of its runs that finished, and its cost is the time of
  all its runs. It shows a test score only if every finished run has one. Tries are numbered in the
  order of their first runs.
- A try fails if none of its runs finished, and still counts toward tries and cost. On a curve it's
  worth the **score by guessing**, and no try is worth less. That's always 50% in the invented labs,
  whose tasks have two equal classes. In your own log it starts at 50%, and you can set it from 0%
  to 100%. The page says how many brushed tries finished under it.
- A curve's point for n tries is the mean best score over every way to pick n different tries from
  those that were made. It's straight between whole tries, and stops at the last.
- GPU time buys tries at the method's mean cost. What's left over buys a chance of one more, and a
  replay takes that chance too.
- The strip under the curves names whoever is ahead, by however little, and says that only the
  verdict names a winner (`?lab=pulsars&by=time`). A method leads only where it has a rival and
  every curve reaches the budget. A ring marks each change, to the try or the thousandth of a
  second.

### The verdict

The verdict, the charts and the table use only the brushed tries of ticked methods. A ticked method
with no such try drops out, and if others are compared, the page says so
(`?lab=birdsong&brush=learning_rate.0.4`).

The **leader** is the method with the best try. If methods tie, each is tagged "Top score", the
headline says so, and the leader is the one whose try came first. An invented lab lists Nimbus's
tries, then Heron's, then Baseline's. The leader is compared with the best of the others at the
equal budget. The one that's ahead wins, unless one of these applies, and the first is given:

1. **There are too few tries** if any method made fewer than 5. How few the budget buys doesn't
   matter.
2. **It's too close to call** if the gap is under 0.2 points. If the rounded figures are 0.20 apart,
   the page says that the gap is just under that before rounding.
3. **The budget is too small** if it's in GPU time, and the method that's ahead has a try, failed or
   not, that cost more. Nobody wins in its place, and the page gives that method's dearest try and
   the budget in exact seconds (`?lab=blight&by=time&brush=learning_rate.6.12`). Costing exactly the
   budget is fine, and a loser's dear try withholds nothing.

Nobody is compared if no try finished, if only one method is left, or if one method's mean try costs
more than all of another's together.

A winner is tagged "Fair winner" if it's at least 0.2 points ahead of every other method. The
explanation under the headline adds these things where they apply:

- If the leader is beaten and nobody is tagged, it names each method that's too close to the winner
  (`?lab=birdsong&draw=2&brush=learning_rate.10.14`).
- In GPU time, it says how many tries the budget buys each of the two, to a tenth
  (`?lab=welds&by=time`).
- The winner is chosen on the mean. If another method wins a larger share of replays, as the page
  rounds them, it names that method and its share (`?lab=welds&brush=batch.0.4`).
- If both of the two had more than the equal budget, it names each method that had just that,
  whatever the verdict. It also gives the two's scores at the most that both had, which names no
  winner (`?lab=birdsong&brush=learning_rate.0.12`).

### A file's columns

A file is UTF-8 with commas. Its columns can be in any order or case, and each needs a name of its
own. Blank lines, and spaces around a cell, are ignored. A file that breaks a rule is refused whole,
with its first fault and any line and column, and the page stays as it was.

| Column | What it holds |
|-|-|
| `method` | It's any name but an empty one, matched exactly. Methods go in order of first appearance. |
| `seed` | It's a whole number, of any size or sign. A repeated seed is one more run of its try. |
| `seconds` | It's kept to the nearest thousandth, with a half going up, and to at least 0.001. |
| `outcome` | Anything but `finished`, in any case, is a failure, even an empty cell. A failure is shown by its word, and its scores are ignored. |
| `validation` | It's a fraction from 0 to 1 or a percentage, kept to the nearest millionth, with a half going up. If it's empty or `NaN`, the run has failed. |
| `test` | It's optional, and read in the same way, but empty or `NaN` just means no score. |
| any other | It's a setting. |

A setting's empty cells are the value "not set", which comes first. Numbers come next, by size.
Equal ones (`0.001`, `1e-3`, `0.1%`) are one value, spelled as it first was. Any other cell is a
name. Names come last and are matched exactly, but go in alphabetical order whatever their case or
accents.

### Axes and maps

- An axis has an even step for each value, and the arrow keys reach every one. Of n values, number i
  (from 0) is in quarter 4i/n, rounded down, and a quarter with no value is left out. A map crosses
  two settings' quarters, or is one row if the log has one setting.
- A quarter or a region is hatched if the method had fewer than 3 tries there, failed or not,
  whatever is brushed. A hatched box on an axis spans just its quarters' steps. Words that don't fit
  it are cut short, and a screen reader hears them all.
- A name that doesn't fit is cut short with "…", and the table has it in full. A file's number is
  never cut short, so where there's no room there are fewer labels. Names keep their room, and then
  the first and last numbers get room first. A map's row has no label if its number is wider than
  `-1.23e-100%+`.
- Every axis of time or tries has at least one labeled tick.
- A press on an axis is a click until it has gone 8 pixels. A touch that turns into a scroll changes
  nothing.
- The score axis can't be brushed, and the test column can't be sorted, since either would be a way
  to cheat.

### How numbers are written

A time under a minute has three significant digits, with a half going up and no zeros at the end of
its decimals, as in 0.25 s. Longer times read as 1.5 min, 25 min or 1.5 h.

A setting's number is shortened wherever it's shown, even among names. Names and seeds never are.

- It's rounded to three significant digits, or to a whole number if it's from 1,000 up to a million
  in size. A half goes away from zero, so `-0.1235` is -0.124.
- From 0.99 up to 1 in size, and from 99 up to 100, it keeps its leading nines and three more
  digits, but eight at most. So `0.99971234` is 0.999712, though 0.999999995 reads 1 and `9.9997`
  reads 10.
- It has no zeros at the end of its decimals. If it comes to 0, or to at least 0.001 and under a
  million in size, it's written plainly. Otherwise it has an exponent, as in 9.63e-5.
- It stays as it was written if it has up to seven characters and rounding doesn't change it, such
  as `1e-3` or `0.10`.
- A percentage stays one, and these rules are for the number before its sign.
- Values that round alike are still different tries, with a step each. A brush or a region whose
  ends read the same gives that number once.

### Labs, links and the kept log

- **Another lab clears** the brushes, the unticked methods, the cursor and the pinned try. It counts
  in tries, shows its first draw, and has a score by guessing of 50%.
- **Three things stay.** A replay is still drawn, now of the new lab's tries. The maps keep the
  settings across and up, if the lab has columns of those names. The table keeps its sorting and its
  rows per page, but starts on page 1, as it does after **Invent new runs**.
- Only opening a lab adds a step for Back. Back returns to the lab, draw, measure, brushes and ticks
  that you left, and Forward undoes that. The address holds those too.
- The browser keeps the last log opened until **Forget this log** is pressed, and all its tabs
  follow that. Opening a log always drops the one before it.
- The address never holds the runs. For your own log it has the file's name, a fingerprint of its
  text and the score by guessing. Unless that log is the kept one, as after forgetting it, the page
  asks for the file and shows no verdict. A renamed copy will do, but an edited one opens clean.
- **Download all runs** gives the runs as the page read them, with their settings in full, and opens
  to the same log. It puts a `'` before a name that a spreadsheet would run, such as `-O2`. That's
  taken off again only in a file that's written just as a download is.

## Limits

A file can have 1 to 5,000 runs, 1 to 6 methods and 1 to 8 settings, and a run can take from 0 to 10
million seconds. If the browser can't keep a file, as when it's over about 5 MB, the page says so
and shows it until a reload.

These limits can mislead you:

- **A card counts only the tries in which every run failed.** A method can lose four seeds in five,
  and win on the fifth with "0 failed". The table's Seeds column shows those failures.
- **An outcome such as `early_stopped` loses its score.** Change it to `finished` if it should
  count.
- **A column such as `best_epoch` makes each seed a try,** so a lucky seed can win. Take out run
  ids, dates, notes and other metrics.
- **Rows that are pasted twice are charged twice,** with no warning, which can lose a method the
  verdict in GPU time.
- **The mean cost can name the wrong winner.** It flatters a method whose good tries are dear, even
  if each of them fits the budget.
- **A range that nobody tried isn't hatched,** since your log's axes have only its own values. Rates
  from 0.001 to 0.00118 and one of 100 show no gap.
- **Keeping millionths can split a true tie, or add a change of lead.** Two cards can both read
  94.00% while only one tops the table. Keeping thousandths of a second can likewise change who wins
  in GPU time, if runs take only a few of them.
- **The page does no test of significance.** A curve says how this search could have gone if it had
  stopped early. A fresh search could differ by more, most of all near the curve's end.
- **An invented lab's first verdict is by design.** Its runs are drawn again, up to 100 times, until
  they tell its story.

These are smaller:

- In GPU time, curves are drawn through budgets 2% apart, from the least that pays for a try, and
  the cursor stops only at those. So a ring can mark a lead too short to put the cursor on.
- Curves that all but coincide can tie and part thousands of times, which can take a few seconds to
  draw. The strip leaves out what's too thin to see, but never a new leader.
- An exponent of 17 digits or more is too large to read. Such a number is shown as it was written,
  and two that differ only there count as equal.
- The widths of numbers' labels are estimated, so in a font with unusually wide signs two could
  touch.
- The address follows each change at once, but a long burst is spaced out to suit browsers. Pressing
  Back within a split second of one loses its last change.

## The code

`stet release` writes the site to site/dist. Some of the tests need Chromium. In site/src:

| Where | What it has |
|-|-|
| rules/ | It has the calculations and their claims. verdict, tag and caveats decide what's said, terms has their claims' own definitions, and harms and blindness are only proofs. |
| labs/ | It invents the runs. |
| opened/ | It reads a file's runs, within the limits in limits.stet. own_log.stet keeps that file. |
| study.stet | It holds what the reader has chosen, which address.stet keeps in the address. |
| views/ | It draws the page. A .css file styles only the .stet file of the same name. |
| x.tests | It tests the x.stet beside it. |
| features/ | It has the tests that cross many files, with a file for each feature. |
| helpers/ | It has no tests, only what they share. by_hand and searches are a separate model, which whole_page and explanation compare the page with. |

The page uses Stet's look, icons, data table, range slider, file button and toasts. It leaves out
extra/gestures, which pans and zooms, since a brush needs only a place on one axis. It leaves out
tooltips, since a try's details stay under the plot where a finger can't cover them, and tabs, since
the labs are a choice of data for one panel. A refusal is an alert and not a toast, so that it stays
while the file is mended. The coverage maps are grids of buttons, not tables of records.
