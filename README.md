# Tuning runs compared fairly

Nimbus tops a lab's table, but it was tried 300 times and Heron only 30. Is it really better? This
page invents four labs' finished runs of small classifiers, and compares the methods on an equal
budget. In one lab the lead was luck, in one it was earned, in one it was bought with GPU time, and
in one the rivals never got the good settings. You can also open a log of your own.

It's written in Stet, and runs in the browser with no server. Stet's pages are experimental, and
this one has been tried only in Chromium.

    stet run --watch    # serves it at http://127.0.0.1:8080
    stet test           # runs the tests, some of which need Chromium
    stet prove          # proves the claims
    stet release        # writes the site to site/dist

## How a winner is named

Add an address to the page's own to see its case.

- **GPU time buys tries at a method's mean cost,** so that the curves stay exact. But a method isn't
  named the winner, by the headline or the tag, if any of its brushed tries, failed or not, cost more
  than the equal budget. Nobody wins in its place: the budget is too small to judge, and the
  explanation gives that method's dearest try (`?lab=blight&by=time&brush=learning_rate.6.12`).
  Costing exactly the budget is fine, and a loser's dear try withholds nothing. "Too few tries" and
  "too close to call" come first.
- **Real costs can still disagree.** The mean flatters a method whose good tries are dear, even if
  each of them fits the budget. Charging every try what it really cost could name another winner.
- **A winner needs every method to have made 5 tries,** however few the budget buys. In GPU time the
  explanation says how many it buys each of the two that it compares, to a tenth
  (`?lab=welds&by=time`).
- **The winner is chosen on the mean.** If another method wins a larger share of replays at the equal
  budget, as the readout rounds them, the explanation names it and its share
  (`?lab=welds&brush=batch.0.4`).
- **The leader can be beaten with nobody tagged.** The explanation then names each method that's
  within 0.2 points of the one that beats it (`?lab=birdsong&draw=2&brush=learning_rate.10.14`).
- **A third method can set the budget,** and so change the verdict. If both of the two had more, the
  explanation names each method that had just the equal budget, whatever the verdict finds. It also
  says what to expect from the two at the most that both had, though that names no winner
  (`?lab=birdsong&brush=learning_rate.0.12`).
- **A ticked method with no brushed try drops out.** Where the others are compared, the explanation
  says that it wasn't tried here (`?lab=birdsong&brush=learning_rate.0.4`).
- **The strip under the curves names whoever is ahead, by however little.** Only the verdict names a
  winner, and the page says so beside the strip (`?lab=pulsars&by=time`).

A time under a minute is shown to three significant digits, with a half going up and no zeros at the
end of its decimals, as in 0.25 s or 12.3 s. Where a try cost more than the budget, the explanation
also gives both in exact seconds, since they could read the same.

## Using it

- **Drag along an axis** to keep only those settings, and the verdict, the charts and the table
  follow. Drag a brush to slide it, or click beside it to clear it. Its thumbs take the arrow keys.
- **Drag across the curves** to choose a budget, in tries or in GPU time. The strip under them says
  who leads, and a ring marks where that changes. **Replay** draws one of the searches that a curve
  is the mean of.
- **Point at a dot** to see a try's seeds and its thread through the axes, and click to pin it.
- **Hatching** on the axes and the maps marks settings that a method barely explored. Press a region
  to brush it, and untick a method to leave it out. A box on an axis spans just the steps of the
  quarters that it marks. Words that don't fit it are cut short, and a screen reader hears them all.
- **Another lab starts clean.** Back returns to the lab, draw, measure, brushes and ticks that you
  left, and Forward undoes that. Nothing but opening a lab adds a step for Back.
- Another lab or draw starts the table on page 1, with its sorting kept.
- The address keeps the lab and the brushes, and the raw log downloads as CSV.

## A log of your own

**Open a log** reads a CSV file in the browser, and shows it as a fifth lab under the file's name.
It's judged by the same rules as the others, and is sent nowhere.

    optimizer,method,rate,seed,seconds,outcome,validation,test
    adam,Wide net,0.001,1,100,finished,0.90,0.89
    adam,Wide net,1e-3,2,99.2,finished,92%,91.5%
    ,Forest,0.01,1,30,crashed,,

The file is UTF-8 with commas, and has 1 to 5,000 runs, 1 to 6 methods and 1 to 8 settings. Each row
is a run. The header's names can be in any order or case, and each column needs a name of its own.
Blank lines, and spaces around a cell, are ignored.

| Column | Holds |
|-|-|
| `method` | Any name but an empty one, matched exactly. Methods go in order of first appearance. |
| `seed` | A whole number, of any size or sign. A repeated seed is one more run of its try. |
| `seconds` | From 0 to 10 million, kept to the nearest thousandth, with a half going up, and to at least 0.001. |
| `outcome` | `finished`, in any case. Anything else, even nothing, is a failure, which is shown by that word and whose scores are ignored. |
| `validation` | A percentage (`87.5%`) or a fraction (`0.875`) from 0 to 1, kept to the nearest millionth, with a half going up. If it's empty or `NaN`, the run has failed. |
| `test`, if there is one | The same, but empty or `NaN` just means no score. A try shows a test score only if all its finished runs have one. |
| any other | A setting. |

- **Every other column is a setting,** so take out run ids, dates, notes and other metrics. A column
  of run ids would make each seed a try of its own.
- In any setting, a cell that's a number goes by size. Equal numbers (`0.001`, `1e-3`, `0.1%`) are
  one value, which is shown as it was first written, but rounded (below). Any other filled cell is a
  name. Names are matched exactly, and go in alphabetical order whatever their case or accents. An
  empty cell is the value "not set". That comes first, then the numbers, and then the names.
- An axis has an even step for each value, and its thumbs' arrow keys reach every one. Of n values,
  number i (from 0) is in quarter 4i/n, rounded down. Hatching and maps leave out a quarter that has
  no value. With one setting, a map is one row.
- **Score by guessing** is what a failed try is worth, and no try is worth less. It's from 0% to
  100%. It starts at 50%, also when the log's lab is pressed from another, since that starts clean.
  The page says how many brushed tries finished under it. The invented labs always use 50%.
- **A file that breaks these rules is refused whole,** and the page stays as it was. The message
  gives the first fault, with its line and column where it has them.
- **The browser keeps the last log opened** until "Forget this log" is pressed. All its tabs follow
  that. If it can't keep one, as when the file is over about 5 MB, the page says so and shows the log
  until it's reloaded. The log before it is dropped either way.
- **The address never holds the runs.** It has the file's name, a fingerprint of its text, the
  brushes and the score by guessing. One that was made for any log but the kept one asks for that
  file, and shows no verdict without it. A renamed copy will do, but an edited one won't, and opens
  clean. Forgetting the log that's shown leaves its address, which then asks for the file.
- **The download** has the runs as the page read them, and opens to the same log. It puts a `'`
  before a name that a spreadsheet would run, such as `-O2`. That's taken off again only in a file
  that's written just as a download is.
- A name that doesn't fit its axis or its map is cut short with "…". The table has it in full.

### Long numbers

Wherever the page gives a setting's value that's a number, it gives a short one, even among names.
Names, such as `v0.123456`, and seeds are never rounded.

- **It's rounded to three significant digits,** or to a whole number if it's from 1,000 up to a
  million in size. A half goes away from zero, so `-0.1235` is -0.124 and `1234.5` is 1235.
- **From 0.99 up to 1 in size, and from 99 up to 100, it keeps its leading nines and three more
  digits,** but eight significant digits at most. So `0.99971234` is 0.999712 and `99.971234%` is
  99.9712%. From 0.999999995 up it still reads 1, and `9.9997` and `999.7` still read 10 and 1000.
- It has no zeros at the end of its decimals. If it comes to 0, or to at least 0.001 and under a
  million in size, it's written plainly. Otherwise it has an exponent, as in 9.63e-5 or 1.23e7.
- A number of up to seven characters that rounding doesn't change stays as it was written, such as
  `1e-3`, `0.10` or `1024`. So does one whose exponent is too large to read, which takes 17 digits.
  Two that differ only in such an exponent count as equal.
- A percentage stays one, and these rules are for the number before its sign. So `12.3456%` is
  12.3%, and `12.3000%` stays as it is.
- **Only what's shown is rounded.** Values that round alike are still different tries, with a step
  each on their axis, and the download has them in full. A brush or a region whose ends read the
  same gives that number once.
- **A number on an axis or a map is never cut short.** Where there's no room, there are fewer
  labels. Along an axis or under a map, any names keep their room, and then the first and the last
  number get room first. A map's row has no label if its number is wider than `-1.23e-100%+`.

## The rules, and what's proved

A *try* is one configuration: a method and its settings, with all their runs. A verdict compares
only the tries that the brushes keep, and only the methods that have one.

| Rule | Proved |
|-|-|
| Each row of an opened log is one run. | Each row that was read becomes one run, in order, with its method, seed, seconds and outcome. Two rows are one try just when their method and all their settings are equal: two numbers as numbers, whatever else is in their column, and any other cells as text. |
| A short number is the file's own, correctly rounded. | Only the rounding of its digits. They go to the nearest three digits, or to a whole number from 1,000 up to a million, or just under 1 or 100 to three digits after the nines and eight at most. A half goes away from zero, and the result is within 0.5%. So is its gap from 1 or 100 there, unless that takes a ninth digit. Its sign, its exponent and how it's written are only tested. |
| Runs that differ only by seed are one try. | A try holds all the runs of its method and settings, and no others. Its score is the mean of those that finished. It has a test score just when some finished and each of those has one. Tries are numbered in the order of their first runs. |
| Failed runs count toward tries and cost. | A method's curve and its card count all its brushed tries, and all the time that their runs took. On a curve, a try that failed is worth the score by guessing, and no try is worth less. The count of tries that finished under that score is right. |
| Winners are chosen on validation scores alone. | The best try, overall and on each card, has the highest validation score, with a tie going to the earlier try. The top score goes to just the tries that none beats. Changing test scores never changes the best try, the curves, the verdict or the fair winner. |
| No curve extends past the tries that were made. | A curve runs from its first try to its last, and no further. It's straight between whole tries, never falls, and ends at what the best try is worth. A replay has a score only where its curve does, and that's always what some try was worth. |
| A curve gets no benefit from tries that it hasn't made yet. | Its point for n tries is the mean of the best score, over every way to pick n different tries. That's to within 0.00006 points for up to 300 tries, and 0.003 for 5,000. |
| A brush chooses by settings and method alone. | It keeps just the tries that are inside every brushed range and whose method is ticked, each with all its runs. An untouched brush keeps them all. |
| A verdict needs an equal budget. | The method with the best try is compared with the best of the others, at the largest budget that every method had. One of them wins just when it's at least 0.2 points ahead, every method made 5 tries, and the next rule allows it. Otherwise the verdict gives a true reason why not. |
| Whoever holds the budget down is named. | The methods that set it are found just when both of the two had more, and are just those whose own tries come to it. The two's scores are then read from their curves at the largest budget that both had. |
| Nobody wins on a budget that can't pay for its tries. | In GPU time, neither the verdict nor the "Fair winner" tag goes to a method with a try, failed or not, that cost more than the equal budget. The try that's named as a method's dearest really is. |
| The verdict and the "Fair winner" tag agree. | The tag goes only to the verdict's winner, and does so just when that's at least 0.2 points ahead of every other method. If a winner has no tag, the methods that are too close to it are all found, and no others. |
| The page shows where the lead changes hands. | A method leads just where it has a rival, every curve reaches the budget, and its own is the highest. That holds at every try and every thousandth of a second. Each change of leader is reported at its first budget, and nothing else is. The budget that a method needs to match a score is the least that does. |
| The page shows what was barely explored. | An axis's values are shared evenly among its quarters. Each region of a map counts its method's tries there, failed or not. A region or a quarter is marked just when it had fewer than 3. An opened log's axis has only the values in its file, so a range that nobody tried isn't marked. |

**Where the proofs stop.** They cover the calculations in site/src/rules and site/src/opened, and
don't rule out a panic. In GPU time they take each try to cost its method's mean. For an opened log
they start from the rows as they were read, with seconds to the nearest thousandth and scores to the
nearest millionth. That rounding can change who wins in GPU time if runs take only a few thousandths
of a second.

**These are only tested:**

- **Files:** reading their rows and numbers, rounding their times, refusing, keeping and downloading
  them, the order of a setting's values, and that a try is shown with its own values.
- **Some figures:** the bands, the chances of winning, that replays bear out those chances and
  average out to their curve, the best score in a map's region, and the steps in the cost-and-score
  plot.
- **The page itself:** that it gives the proved rules the right tries and scores, how it words and
  rounds their answers, all that it draws, its links, and Back and Forward.
- **The invented runs.**

That no try is off the end of an axis is checked whenever a log is made.

The page tests read figures and drawings back, and compare them with answers that
helpers/by_hand.tests works out from the raw log. any_invented_lab.tests does that for generated
labs, draws, measures and brushes, and for each kind of verdict, and any_opened_log.tests for generated
files. Both use whole_page.tests, which covers the headline and its explanation, the tags, the
cards, the order of the leaders, the curves' ends and the maps' counts. The other page tests, such
as those of where a dot or a band is drawn, mostly use a lab's first draw. A checksum holds each
invented lab's first and last draws as they are, with times taken to the second. short_numbers.tests
checks in Chromium, from 320 to 1,800 pixels, that numbers' labels are whole and apart. The page
estimates their widths, so in a font with unusually wide signs two could touch. hatching.tests
measures the axes' hatched boxes there, from 320 to 1,920 pixels.

## Where the brief was silent

- A curve is the mean best score over every way to pick that many *different* tries from those that
  were made. It says how this search could have gone if it had stopped early. A fresh search could
  differ by more, most of all near a curve's end, and the page does no test of significance.
- Every invented task has two equal classes, so a try in which no run finished is worth a coin toss,
  or 50%. If only some seeds failed, they add to the cost and are left out of the mean.
- A budget of time buys tries at the method's mean cost, and what's left over buys a chance of one
  more. A replay takes that chance too.
- A gap under 0.2 points is too close to call. Where the rounded figures are 0.20 apart, the
  explanation says that the gap is just under that before rounding.
- The address follows each change at once, except that a long burst of them is spaced out to suit
  browsers' limits. Pressing Back within a split second of such a burst loses its last change.
- Two curves that all but coincide can tie and part again thousands of times in GPU time. The strip
  leaves out those that are too thin to draw, but never a new leader. Where methods have the
  same scores and all but the same time, finding and drawing them can take a few seconds.
- Every axis of time or tries has at least one labeled tick.
- In GPU time the lead is found to a thousandth of a second, in any lab. But the curves are drawn
  through budgets 2% apart, from the least that pays for a try, and the cursor stops only at those.
  So a ring can mark a lead too short to put the cursor on.
- If methods tie for the top score, each has the tag and the headline says so. The verdict judges the
  one whose try came first, and an invented log lists Nimbus's, then Heron's, then Baseline's.
- A press on an axis is a click until it has gone 8 pixels. A touch that turns into a scroll changes
  nothing.
- A quarter of an axis, or a region of a map, is barely explored if it had fewer than 3 tries.
  That's counted over all tries, whatever is brushed.
- The score axis can't be brushed, and the test column can't be sorted, since either would be a way
  to cheat.
- A lab's runs are drawn again, up to 100 times, until they tell its story. So its first verdict is
  by design.

## The code

In site/src, rules/ has the plain functions and their claims, labs/ invents the runs, opened/ reads
a file's, own_log.stet keeps that file, study.stet holds what the reader has chosen, and views/
draws it.

The page uses Stet's look, icons, data table, range slider, file button and toasts. It leaves out
extra/gestures, which pans and zooms, since a brush needs only a place on one axis. It leaves out
tooltips, since a try's details stay under the plot where a finger can't cover them, and tabs, since
the labs are a choice of data for one panel. A refusal is an alert and not a toast, so that it stays
while the file is mended. The coverage maps are grids of buttons, not tables of records.
