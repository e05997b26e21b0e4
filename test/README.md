# Where a check belongs
Most checks are Stet tests, which `stet test` runs in seconds. A module's are beside it, in
src/NAME.tests. Those of the whole command, such as its options, its printed lines and a failing
disk, are in src/main.tests.

The scripts here run the built program, under `stet test --scripts`. They're for what has to be read
from the saved pages by independent code, and for batches that are too slow to simulate.

| To check | Add to |
|-|-|
| That a page shows the right puzzle and key, and that it has one answer | pages.py |
| That the steps follow, the map matches them, or the guide's examples are right | hints.py |
| The hints of one seed that once went wrong | rare_hints.py |
| How a page looks on paper | printing.py |
| How a browser prints it | browser.py |
| A batch that's refused | refusals.py |
| `--numbers` on the largest board | fullest.py |

The scripts run side by side, each in an empty folder, and none imports another. Keep each under a
minute when it runs alone. What they share is in support/, and runs nothing by itself.

| File in support/ | What it does |
|-|-|
| program.py | Starts the program. |
| shapes.py | Gives the corners and sides of a cell. |
| svg.py, steps.py | Read a saved page, and a saved list of steps. |
| loop_counter.py, hint_model.py | Model a puzzle's answers, and the kinds of step. |
| hint_checks.py | Holds a page's steps and map to that model. |

The models are slow on purpose. Like src/model.tests and src/pencil.tests, they must never be merged
with the code that they check.
