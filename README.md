# The Swarm Holds an Election

A homeless swarm hangs from an apple bough, with three minutes of honey. Its hundred scouts search five trees, pace out the hollows that they find, and come home to dance. Each dance sends its tree's color rippling across the cluster, and may send a neighbor to see for herself. Dances fade, and rivals butt in. When enough scouts meet in one hollow, and enough back it, the whole cloud takes off and builds its comb there by nightfall. Another swarm comes at dawn.

    stet run    # serves it at http://127.0.0.1:8080, for a browser that has WebGPU

- **Hold a trunk** to hollow it out. Drag sideways to open or narrow the door, and up or down for the size. The button under each tree has sliders, and can fill the hollow in.
- **Point at the cluster** for a lens, and **click a scout** to follow her and read what she has seen. A white ring marks her. F follows the next scout, Shift+F the one before, and L lets her go.
- **Change the rules:** set the quorum, or forbid head-butts. **Experiments** has six setups for a class, and **Results** lists how each election ended, and whether you stepped in. P pauses, and N calls a new swarm.
- **Undo,** or U, takes back your last change to the hollows or rules.
- **Trials** holds a hundred elections out of sight, and sets up to four such trials side by side. Pick any of their swarms to watch it on the stage, and meddle with it to ask "What if?"

## Undo

- One change is a whole press on a trunk, a whole drag of a slider, one key's step of a slider, "Carve", "Fill it in", or a flip of "Head-butts". An action that ends with the hollows and rules as they began isn't a change, so the one before it can still be undone.
- One Undo takes back one whole change, and leaves every earlier change in place. It never gives back honey or time, and it works while paused. A wood that was untouched before the change is untouched again, so the next dawn brings new hollows, unless the Undo leaves a change waiting for the next swarm.
- However a hollow is reshaped during one pause, if it has its old shape when play goes on, the debate goes on just as after the pause alone. That holds whether it's put back by Undo, by the same drag or by hand. Nothing is promised once time has passed.
- There's one step, and no redo. With nothing to take back, or while a trunk or a slider is held, the button is disabled and U does nothing. Otherwise its tip says what it would take back.
- Each new swarm starts with nothing to undo, however it came. A trial keeps the hollows and rules that it began with.

Undo can't make it as though a change had never been made where that would break one of the rules below, so there the rule wins:

- A hollow that was filled in comes back as a new site. Scouts who knew or backed it have to find it again (rule 1).
- An election that a change has closed stays closed, and an Undo after the close is for the next swarm (rule 6). A change to the hollow that has since been chosen can't be undone, so the button is disabled (rule 8).
- A change during the debate still counts as stepping in once it's undone, and so do an Undo during the debate and a drag that comes back (rule 11). A "What if?" stays one (rule 13).

## Trials

- A trial takes the hollows and rules that "New swarm" would get, and holds 100 fresh elections as they'd go on the stage if left alone. It carries on while its panel is closed or the stage is paused. Running or stopping one never changes the stage or Results, and nothing done on the stage changes a trial.
- One trial runs at a time, and "Stop" ends it for good. Its swarms are numbered and counted in the order that they started. Four trials are kept, so a fifth drops the oldest, and a reload forgets them all.
- A trial's figures and marks count each finished swarm exactly once. A tie for the best hollow counts as best. The median is of the swarms that found a home, rounded down.
- Watching a swarm replaces the wood and the rules, as an experiment does. Left alone, the replay ends as its trial recorded, at the same second, and adds nothing to Results. The next swarm is a fresh one.
- Any real change to a replay's hollows or rules before the close, even during the arrival or later put back, makes it a "What if?". That goes in Results, and from its close the stage says how the swarm ended when it was left alone.

## The rules

These are proved of the election, in site/src/rules, for any order of moves by the scouts and the viewer.

1. **No scout dances for, or backs, a site that she hasn't inspected herself.** She learns of a hollow only from inside it. Nobody knows, backs or visits a hollow that has been filled in, so one that's carved there later is a new site.
2. **Each scout backs at most one site.** Each tally is exactly the number of scouts who back that site, and the tallies and the undecided add up to all the scouts.
3. **The swarm leaves only for a hollow that had a quorum inside it together and a quorum of backers at the same moment.** First-time visitors count as inside, and backers count wherever they are. No election stays open once a hollow has both. If lowering the quorum gives several hollows both, the one of them with the most inside wins, or else the nearest. A swarm whose honey has run out can't choose.
4. **Support fades.** A backer never grows keener on her site, and she cools each time that she inspects it again or is butted. Every dance runs down, a butt ends it, and each return to the hollow makes the next one shorter. One who has given a site up can be won over afresh.
5. **The viewer changes only what they touch.** Carving and setting the quorum leave the honey and the other hollows alone, and change nothing that a scout knows, backs or is busy with. The same goes for filling in a hollow, except that the scouts forget it and give it up.
6. **A closed election never changes.**

These are proved of the world that plays the election out, in site/src/life.

7. **A swarm chooses or starves within three minutes of its arrival,** by the world's clock, unless the viewer replaces it with a new one.
8. **An open election has the viewer's hollows, quorum and rule on head-butts.** Nobody is butted while head-butts are off. A closed election stays until the next swarm, and its chosen hollow can't be changed.
9. **The chart's figures are the backers.** There's one count for each second and one at the close. Each is exact when it's taken, and is never rewritten. The results change only when an election closes.
10. **The cloud is sent only to the door of a hollow that had both quorums,** and the countdown to its takeoff never stalls.
11. **A result says that the viewer stepped in exactly when its hollows or rules changed during its debate,** which runs from the end of the swarm's arrival to the close. A change that's put back counts, and so does one that closes the election. An action that changes nothing doesn't, and a change after the close marks neither that election nor the next.
12. **A replay that's left alone ends as its trial recorded,** with the same outcome at the same second, and never changes the results. It has its swarm's hollows and rules, and stays a replay until the next swarm.
13. **A replay becomes a "What if?" exactly when its hollows or rules change before the close,** even during the arrival, and stays one if they're put back.
14. **One Undo takes back one whole change, and leaves every earlier change in place.** It puts one hollow or one rule back as it was before the last change. A whole drag is one change, or none if it ends where it began. If a new swarm comes in mid-drag, only the rest of the drag counts. There's nothing to undo just after an Undo, at the start of a new swarm, while a trunk or a slider is held, or if the change was to the chosen hollow. Otherwise the last change can always be undone.
15. **Undo never gives back honey or time.** Nor does it change what a scout knows, backs or is busy with, except that undoing a new hollow makes her forget it. So it doesn't bring back lost backers.
16. **Reshaping hollows and putting them back, with no time in between, never alters how or when the election ends.** It leaves the very same debate, down to where each scout is.
17. **Whatever a placard promises the next swarm, a dawn or "New swarm" gives it.** If any change is waiting, that swarm gets the whole wood as the buttons show it, and it counts as a wood that the viewer has changed.
18. **The hollows at dawn are new exactly when the wood is untouched and no change is waiting.** A whole change to a hollow touches the wood, unless it's undone, and so does an experiment or a replay. A drag that's still held when a swarm comes touches it only if the hollow isn't back where the drag began. A wood that a swarm has found touched stays so.

These are proved of the trials, in site/src/life and site/src/page/marks.stet.

19. **A trial records how each swarm would end if left alone,** with the hollows and rules that the trial began with. It counts them in the order that they started, up to 100, with none skipped or repeated. No two swarms of a visit's trials start from the same random seed.
20. **One trial runs at a time, and one that has ended or been stopped never changes.** They're numbered from 1, and the latest four are kept.
21. **Each finished swarm has exactly one mark,** in the row of its ending and with its own seconds, and a row has no other marks. "Chose a best hollow" counts just the swarms whose home had the highest worth, or tied for it. Of the swarms that found a home, at least half took no longer than the median, and at least half took no less.

The proofs leave these gaps:

- **Only rule 16 covers where a bee is,** though that sways the election. So rules 5, 14 and 15 don't promise that a debate goes on as it would have without a change that's undone. Rule 16 is about the carving itself, once the debate has begun. That a pause stops time, and that a drag or an Undo does nothing more to the debate, are only tested.
- **They cover the figures, and not the page:** neither what's drawn or printed, nor whether a control makes the right move.
- **They don't rule out a panic,** in which the program stops what it's doing with an error. Ranges and indexes that aren't proved are checked as it runs.

The rest is only tested:

- That scouts try their moves at all, that only rivals butt, and that nobody gets stuck in a hollow.
- That a new result leaves the earlier ones as they were.
- That the bees and hollows follow the election while a viewer meddles at random: a scout who counts as inside is within the hollow's walls or its doorway, none flies behind a placard, every backer has been there since it was carved, and there are as many scouts on the stage in each color as its tally says. Just the election's hollows are cut open, and each rim has its share of that election's quorum. After the close, only the winner has a whole ring of its color.
- That no bee leaves with the cloud before takeoff, and that all of them go in at the chosen door.
- That a click or the keyboard can follow a scout, that a second finger can't spoil a carving, and that a thumb can scroll to the toolbar.
- That a press on a trunk or a slider holds it until it's let go, by mouse or by touch, and that Undo's button, key and tip follow the world. That a slip that's undone during the arrival leaves that election and the next dawn as they'd have been.
- That a hollow's sliders open within the window, clear of the toolbar and of that hollow, at a sample of sizes from 320 by 360 to 1920 by 1100, and that one click on Undo works while they're open. That only the winner's close as it wins, and that the keys go on working.
- That a dawn with new hollows ends a press on a trunk, and that any other dawn lets it go on.
- That the followed scout alone has a ring, which stays with her, and that her color shows in a crowd.
- That the stage comes into view on a phone when the viewer calls a swarm, that the toolbar fits at widths of 360, 820 and 1366, and that an upright tablet's placards are in view, with print as large as a laptop's.
- That the controls reach the world, and that the placards, gauges, chart and results print its figures, before the close and after it. That covers the worths, the backers that a full hollow lacks, and "Yes" or "No" for stepping in.
- That the chart's marks line up with its lines, its initials never overlap, and both are large enough on a laptop and a phone.
- That running or stopping a trial changes neither the stage nor Results, that nothing done on the stage changes a trial, and that a trial takes what "New swarm" would get.
- That a replay matches its trial in a browser, at other speeds and after a pause. The trial runs as Wasm and the stage as JavaScript, and the proof takes the two to give the same answers.
- That a "What if?" gets its row in Results, that the swarm after a replay is fresh, and that the stage has the right labels.
- That the panel prints a trial's figures, that the median is rounded down, that each mark is drawn at its seconds and hides no other, and that a swarm can be picked by pointer, touch or keyboard.
- That Results and Trials need no sideways scrolling, at a sample of widths from 360 to 1366.
- That every starved swarm ends with the same sentence.
- That a patient swarm usually finds a clearly better hollow, a hasty one doesn't, and head-butts settle ties sooner. A swarm can choose badly, or starve.
- What's drawn. Tests look for the trees, hollows, bees, ripples, sparks, trails, lens, cloud and comb on a software GPU. It hasn't been run on a real one.

## Where the brief was silent

- A hollow is best at 40 liters with no exposure. Scouts differ a little in their ratings, and grow less choosy as the honey goes.
- A placard has the worth of the hollow on view. A verdict that names a better hollow gives both worths as they were at the close.
- The chart marks seconds and backers, and its scales grow to the next mark as they're needed. Each line ends in its tree's initial, and initials that would overlap are stacked, each with a dotted lead to its line. A tree that never had a backer has neither.
- Only scouts vote. The workers catch the ripples' light, but take no side.
- A reshaped hollow is still the same site, and its backers find out at their next visit. Walls that close in take the scouts inside along with them, and take them back if they open again within the same pause.
- A press on a trunk carves, even if a scout is there or it closes another tree's sliders. While one finger carves, the others are ignored.
- Scouts in a hollow that's filled in stop counting at once, and fly out through the wood. The chart catches up at its next second.
- A scout stops being inside as she makes up her mind.
- Rims and gauges show the scouts inside, and stop at full. A full hollow's placard has the true number inside, and how many more backers it needs. If it's full at the close and isn't chosen, its rim and gauge turn gray, and its placard says that it lost. The winner's says how many it won with inside.
- Two fingers on different controls make a change each, and Undo takes back the one that ended last. Two on the same hollow make one change. If a drag outlasts its swarm, only the rest of it can be undone.
- On a phone, "Watch", an experiment and "New swarm" scroll to the stage, but a dawn doesn't. Toasts go low on the screen there, to keep off the stage.
- A hollow's sliders stay within the window, and cover neither the toolbar nor that hollow. They open beside their button, or above it on a small screen, which scrolls to make room if it has to.
- On an upright tablet, the placards stay under their trees and grow down into the meadow.
- Results and Trials show everything without scrolling sideways, at any width from 360 up.
- When an election ends, its hollows and tallies stay on view as they were at that moment. Later changes wait for the next swarm: the tree's placard says so, its button has the coming shape, and the trunk has that shape's outline. The chosen hollow can't be touched until then, so its sliders close as it wins, even in mid-drag. Another tree's stay open. Every swarm finds the hollows empty.
- A trial's marks pile up where they'd overlap, and tall piles are squeezed so that a trial fits a laptop's screen. A click or a tap in a row picks the nearest mark, and the list above has every swarm by number.
- "Watch" leaves the pause and the speed as they were, as an experiment does. "New swarm" ends a replay, and calls a fresh swarm.
- If the code that runs a trial can't be downloaded, the trial stops and the page says so.
- The viewer's work isn't kept. A reload starts afresh, without their hollows, rules, results or trials. An experiment replaces the wood and the rules, with no undo. Results has the latest 100 elections.
- Every visit opens on the same debate. Until the viewer changes a hollow or picks an experiment, each dawn brings new hollows. A click or a drag that leaves a hollow as it was isn't a change, and one that's undone doesn't count unless that leaves a change waiting. Nor does a drag that's back where it began at dawn, on a trunk or a slider. A dawn that brings new hollows ends a press on a trunk, but a slider that's still held goes on with the new hollow.

## The code

It's in site/src. rules/ has the election, in whole numbers. life/ plays it out in space and time, starting from world.stet, and its undo.stet keeps what can be taken back. picture/ draws that, starting from scene.stet, with no images. page/ has the labels and the controls. page/lab.stet runs the trials in a worker, a swarm at a time, by life/unseen.stet. Measured by hand in Chromium, a trial took 4 to 8 seconds.

    stet prove --thorough
    stet test --thorough --scripts
    stet eval site/src/app.stet --for 2m 'tab = open_world(); wait(50s); viewer.photograph(tab, "debate")'

The last line saves a picture in tmp/screenshots.

The page's tests watch the opening debate, which any change to how scouts move will alter. life/opening.tests says what it has to show, and a bee may also come to cover a pixel that a test reads.

The page uses Stet's look, data table, dialog, menus, toasts, tooltips, shortcuts and icons. It leaves out extra/zoomable, which would enlarge the canvas's pixels and take over the drag that carves. The lens draws the scene again instead. A trial's hollows are the headings of its picture's rows, so they aren't a data table. Its swarms are in the browser's own select, since the combobox would need typing on a phone.
