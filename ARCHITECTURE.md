# A map of the program

`main` has `parser` turn the file into statements, and asks `groups` for counts that meet them all. If there are some, `size_ranges` and `puzzles` work out each count's range. If there are none, `conflicts` finds the lines to blame, and `reasons` explains them. Then `report` words the answer.

Clever code only proposes, and small proved checks decide. In the tables, a module is one of these:
- **Proved:** it has claims about its answers. Longer proofs are in src/proofs/.
- **Proposes:** it has no claims. A slip in it can make the program slow, change which true answer it shows or stop it at a check, but can't make an answer wrong.
- **Tested:** it's trusted, and only tests would catch a slip.
- **Terms:** it defines what other modules' claims speak of.

README.md says what the proofs come to for a user. The "Calls" columns leave out the shared terms in the last table, and modules that only lend a type or a claim's term.

## Reading and reporting
| Module | Job | Kind | Calls |
|-|-|-|-|
| main | Runs the command, and chooses its exit code | Proved | parser, groups, conflicts, report |
| parser | Reads each claim and total | Proved | lines, rounding_line, names, mistakes |
| lines | Splits the file, and removes comments | Tested | |
| rounding_line | Types out the `rounding` line | Proved | names, mistakes |
| names | Says which spellings are one name, and what is a number | Tested | |
| mistakes | Words each error | Tested | names |
| layout | Says how each line is written, for the two proved readers' claims | Terms | names |
| report | Words the answer | Tested, apart from its first word | size_ranges, puzzles, reasons |

## Finding counts
Statements name their counts. From `puzzles` down, counts are numbered instead: a claim is a span, a total is an equation and a share of a base is two inequalities.

| Module | Job | Kind | Calls |
|-|-|-|-|
| groups | Splits statements into unlinked groups, and checks the counts that are found | Proved | puzzles |
| puzzles | Numbers a group's counts, and turns its statements into constraints | Proved | bases, end_search, narrowing |
| bases | `solve_constraints`: solves equations and inequalities, by racing three searches | Proved | size_search, slicing, rival, lessons, focus, search, tightening, simplex |
| size_search | Tries sizes for the bases | Proved | search, tightening, agenda, lessons, simplex, refutation |
| slicing | Cuts the region of solutions where it's thinnest, for huge bases | Proved | simplex, lattice, refutation |
| rival | Tries sizes for all of the constraints at once, with no fractions | Proved | size_search |
| lessons | Keeps the sums that ruled sizes out, to try them again | Proved | tightening |
| focus | Chooses the few totals to seek sizes for, and tries those sizes on all | Proposes, though its choice is proved to add no constraint | search, simplex, tightening, narrowing |
| search | `solve_equations`: solves totals alone, by splitting spans | Proved | simplex, refutation |
| tightening | Takes counts that can't work off the ends of spans | Proved | agenda, narrowing |
| refutation | Checks each argument that a case is impossible | Proved | tightening |
| agenda | Chooses the constraint to tighten by next | Proposes | |
| simplex | Solves in fractions, or offers a refutation | Proposes | rows, divisibility |
| divisibility | Notices totals that need half a person | Proposes | rows |
| lattice | Finds the directions in which a region is thin | Proposes | |
| rows | Does arithmetic on sparse equations | Proposes | |

The searches are proved never to rule out a solution. Counts that they find are checked on every run, and none of them is proved to finish.

## Finding ranges
| Module | Job | Kind | Calls |
|-|-|-|-|
| size_ranges | Shares out the effort for bases' ranges among a file's groups | Proved | groups, puzzles |
| end_search | Closes in on both ends of each base in one group | Proved | bases, size_search, tightening, agenda |
| narrowing | Narrows every count by its totals, which is exact unless they form a ring | Proved | |

- A `Span` is any run of counts, and says nothing of whether they work.
- A `SizeRange` is the answer for one base: a span with every size that works, and whether both of its ends do. `SizeRanges` has one for each base, by name.
- An `EndSearch` is the work towards those: an outer span that loses no solution, and an inner one whose ends work.

## Finding conflicts
The top of conflicts.stet gives the order in which things are tried.

| Module | Job | Kind | Calls |
|-|-|-|-|
| conflicts | Takes out conflicts until the rest is possible | Proved | groups, shrinking, blame, neighborhoods, shortcuts |
| shrinking | Cuts impossible lines down to those that are needed | Proved | groups, needed |
| needed | Shows many lines to be needed from one set of counts | Proved | |
| blame | Keeps the conflicts so far, which share no line | Proved | |
| neighborhoods | Chooses small sets of lines to look in first | Proposes | |
| shortcuts | Has the special cases for polls and elections, which are only for speed | Proved where it judges lines, and otherwise proposes | groups, shrinking, blame |
| reasons | Works out the numbers that explain a conflict | Proved | puzzles |

## Shared terms
| Module | Job | Kind |
|-|-|-|
| statements | Says what each line means | Terms, with proved checks |
| rounding | Finds the counts that are printed as a percentage | Proved |
| shares | Turns a percentage of a base into inequalities | Proved |
| spans, equations, inequalities, constraints | Say what it means for numbered counts to be a solution | Terms, with proved checks |
| integers | Divides numbers of any size | Proved as far as the checks use it |
| effort | Limits a search by its work, so that a report is the same on every run | Tested |

## Tests
- src/X.tests tests the module X. main.tests and the main_TOPIC.tests files test the whole command.
- model.tests and model_report.tests are a slow, plain judge that uses none of the program's code. samples.tests draws numbered problems for the solver's tests.
- The scripts in test/ run the built program on large files, most of them against the clock. Their generators and checks are in test/lib/. The scripts in slow/ run more seeds, and are run by hand.
