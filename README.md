# Tuning runs compared fairly

Nimbus tops a lab's table, but it was tried 300 times and Heron only 30. Is it really better? This
page invents four labs' finished runs of small classifiers, and compares the methods on an equal
budget. In one lab the lead was luck, in one it was earned, in one it was bought with GPU time, and
in one the rivals never got the good settings.

It's written in Stet, and runs in the browser with no server. Stet's pages are experimental, and
this one has been tried only in Chromium.

    stet run --watch    # serves it at http://127.0.0.1:8080
    stet test           # runs the tests, some of which need Chromium
    stet prove          # proves the claims
    stet release        # writes the site to site/dist

## Using it

- **Drag along an axis** to keep only those settings, and the verdict, the charts and the table
  follow. Drag a brush to slide it, or click beside it to clear it. Its thumbs take the arrow keys.
- **Drag across the curves** to choose a budget, in tries or in GPU time. The strip under them says
  who leads, and a ring marks where that changes. **Replay** draws one of the searches that a curve
  is the mean of.
- **Point at a dot** to see a try's seeds and its thread through the axes, and click to pin it.
- **Hatching** on the axes and the maps marks settings that a method barely explored. Press a region
  to brush it, and untick a method to leave it out.
- The address keeps the lab and the brushes, and the raw log downloads as CSV.

## The rules, and what's proved

| Rule | Proved | Only tested |
|-|-|-|
| Runs that differ only by seed are one configuration. | Each run is in one configuration, which holds all the runs of that method and settings, and no others. | That its score is the mean over the seeds that finished. |
| Failed runs count toward tries and cost. | Grouping loses no second of any run. A curve has a point for each of its method's configurations, and is charged for all of them. A try that failed is worth 50%, and no try is worth less. | The counts and costs on the cards and the maps. |
| Winners are chosen on validation scores alone. | The winner has the highest validation score, with a tie going to the earlier try, and test scores can't change it. | That test scores change no curve or verdict. |
| No curve extends past the configurations tried. | A curve has a value from its first try to its last, and nowhere else. From one whole number of tries to the next it never falls, and it ends at the best try's worth. | That each point is the right mean, which is compared with going through every subset, and the values between whole tries. |
| A lead needs an equal budget. | A method is said to lead at a budget only if every curve reaches it, and its own is the highest there. A verdict reads both scores at one such budget, and never upholds the table's leader if another does as well. The fair winner is 0.2 points clear of each other method. | That a verdict is given whenever it should be, and where the lead changes hands. |

The proofs are about the functions in site/src/rules, for calls that return. Brushing, the bands, the
chances of winning, the replays, the coverage maps, the invented runs and all that's drawn are only
tested. The page tests read figures and drawings back, and compare them with answers that
site/src/by_hand.tests works out from the raw log.

## Where the brief was silent

- A curve is the mean best score over every way to pick that many *different* tries from those that
  were made. It says how this search could have gone if it had stopped early. A fresh search could
  differ by more, most of all near a curve's end, and the page does no test of significance.
- Every task has two equal classes, so a try in which no run finished is worth a coin toss, or 50%.
  If only some seeds failed, they add to the cost and are left out of the mean.
- A budget of time buys tries at the method's mean cost, and what's left over buys a chance of one
  more.
- A gap under 0.2 points is too close to call, and no winner is named if a method has fewer than 5
  tries. A method with no tries inside the brush drops out of the comparison.
- A quarter of an axis, or a region of a map, is barely explored if it had fewer than 3 tries.
  That's counted over all tries, whatever is brushed.
- The score axis can't be brushed, and the test column can't be sorted, since either would be a way
  to cheat.
- A lab's runs are drawn again until they tell its story, so its first verdict is by design.

## The code

In site/src, rules/ has the plain functions and their claims, labs/ invents the runs, study.stet
holds what the reader has chosen, and views/ draws it.

The page uses Stet's look, icons, data table, range slider and toasts. It leaves out extra/gestures,
which pans and zooms, since a brush needs only a place on one axis. It leaves out tooltips, since a
try's details stay under the plot where a finger can't cover them, and tabs, since the labs are a
choice of data for one panel. The coverage maps are grids of buttons, not tables of records.
