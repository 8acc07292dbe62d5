# Reviews

## 2027-01-08, at faf5f0d

### What I tried

I played the served page in Chromium with a software GPU, by mouse, touch and keyboard, at widths from 360 to 1920. I didn't try a real GPU, a real phone or another browser.

- **Undo:** each kind of slip in a paused debate, played on to its close. Also diagonal and interrupted touches, letting go outside the window or after the sliders had closed, and double clicks on "Fill it in".
- **About 2,000 random actions,** over 52 elections. All 300 Undos restored the right hollows and rules and gave back no honey, and the tallies always added up to 100.
- **Trials:** five full ones, whose medians matched their lists, and 25 of their replays, which all ended as recorded. Also quick starts and stops, and a failed download followed by a new trial.
- **The three looks:** the stage comes into view at five small sizes, the placards fit at 820 by 1180, and the followed scout has her ring.

### One bug

**Shrinking a hollow while paused, and then undoing it, can change which tree wins.**

- **Input.** Open the page, and pause after 10 seconds, at 1,420 g of honey. Set the oak's Size from 75 to 63 L, by its slider or its trunk. Press U, and play on.
- **Right answer.** The pine wins at 91 seconds, as it does after the pause alone. The ticket says that Undo takes a change back "as though they had never made it". No time passed and no scout judged the smaller oak, and this isn't one of README.md's exceptions to that promise. Enlarging the oak, carving the birch or flipping head-butts at the same moment, and undoing it, does leave the pine winning at 91.
- **What it did.** The oak reads "75 L, 10% open" again, but **the oak wins, at 72 seconds**. Results says "Yes" for stepping in, just as it does for those harmless slips.

Dragging the trunk to 63 L and back before letting go does the same, though the ticket says that isn't a change. Of 15 such slips of 12 L, on three trees at five moments, 3 changed the winner and 7 more changed only the seconds, once from 91 to 177. Even one liter can change the seconds.

This prints the oak's row. Without the line that sets the size and presses U, it prints the pine's.

    stet eval site/src/app.stet --for 4m "$(tr -d '\n' <<'END'
    tab = open_world(); wait(9500ms); tab.press("p");
    tab.click("75 L, 10% open"); tab.type("Size", "63"); tab.press("u"); tab.press("escape");
    tab.click("8×"); tab.press("p"); wait(16s); tab.click("Results"); tab.texts(css(".results td"))
    END
    )"

### For the owner to decide

README.md names the first three as deliberate, but each still lets one slip spoil an experiment. I saw them all in the opening debate.

1. **Should undoing "Fill it in" bring the backers back, if no time has passed?** Paused at 1,420 g, the pine leads with 9 for. Filled in and undone, it has 0 for, and the oak goes on to win at 86 seconds. This is the slip that the ticket opens with.
2. **Should a slip of the quorum be able to end an election for good?** Paused at 1,120 g, one click near the slider's left end sets it to 3, and the oak wins at once. Undo gives quorum 20 again, but the oak has still won, and its row stays in Results.
3. **Should a slip on the hollow that then wins be undoable for the next swarm?** Paused at 920 g, drag the pine from 40 to 49 L, and play on. The pine wins a few seconds later, Undo is disabled, and the old figures are shown nowhere.
4. **Should a hollow's sliders keep clear of Undo?** At 1366 by 768 and 1280 by 720, the birch's and the pine's panels cover the button, just when a slip of a slider calls for it. U works, and so does closing the panel first.

## 2027-01-08, a second review, at 32cda01

### What I tried

I looked where the first review didn't, in Chromium with a software GPU, by mouse and keyboard. I didn't try touch, a real GPU or another browser. The code hasn't changed since, so that review's bug is still open.

- **Undo across the close and the dawn,** which found the bug below. Also 60 paused slips that enlarged a hollow or changed its door, and were undone. The pine won at 91 seconds after each.
- **A whole trial, swarm by swarm,** in a wood carved from the far tree first, with extreme shapes. A click on each of its 100 marks picked that swarm, and all 100 replays ended as recorded. A slow trial, with five perfect hollows and quorum 40, took 23 seconds with the stage at 8×.
- **105 elections in one visit.** Results kept the latest 100, sorted them, and scrolled through them all at five sizes.
- **Stuck scouts.** In 120 elections, from 10 to 100 L and 0 to 100% open, half of them reshaped every few seconds, no scout stayed inside for more than about 10 seconds.
- **Losing the GPU in mid-debate,** after which the picture came back and the pine still won at 91 seconds. With no GPU at all, the page says so.
- **Keys** in dialogs, with modifiers, and after the focused button had gone. Also a right click and N in mid-carve.
- **23 window sizes,** from 320 by 568 to 3840 by 2160, with changes waiting on the placards. No placard or label overlapped another or was cut off.

### One bug

**After an Undo that follows the close, the placard can promise the next swarm a hollow that it doesn't get.**

- **Input.** Open the page, and fill in the oak during the debate. Let the election close, press U, and wait for the dawn.
- **Right answer.** What the page promises and what the dawn brings should agree. README.md says that an Undo after the close is for the next swarm, and that the placard, the button and the outline show "the coming shape". It also says that a wood that's untouched again gets new hollows at dawn. So either the oak comes back at 75 L and 10% open, or the page doesn't say that it will.
- **What it did.** The placard says "To be carved for the next swarm.", its button says "75 L, 10% open", and the trunk has that outline. Then **the dawn brings a random wood**, with no warning. In five tries the oak was solid three times, and 59 L and 56 L in the other two.

Undoing a reshaping does the same with "To be reshaped for the next swarm." Undoing a new birch says "To be filled in for the next swarm.", and the birch was hollow at dawn in two tries of four. It takes a wood that was untouched before the slip. The promise was kept in an experiment's wood, and when I pressed "New swarm" before the dawn.

This prints the oak's placard after the Undo, and then after the dawn, when it has "42 L, 11% open".

    stet eval site/src/app.stet --for 5m "$(tr -d '\n' <<'END'
    tab = open_world(); tab.click("75 L, 10% open"); tab.click("Fill it in"); tab.click("8×");
    while tab.texts(css(".chosen")).is_empty() { wait(500ms) }; tab.press("u");
    promised = tab.texts(css(".site.oak")); wait(6s); (promised, tab.texts(css(".site.oak")))
    END
    )"

### For the owner to decide

1. **Should a click that closes a hollow's sliders also carve?** With the oak's sliders open, a click on the cherry's trunk closes them and hollows out the cherry. README.md says that a press on a trunk carves, but that click also takes the one step of Undo from the slider's change.
2. **Should the winner's sliders close when it wins?** If they're open at that moment they stay open and look usable, but they and "Fill it in" do nothing, and nothing says why.
3. **Should the placards' print be larger on a sideways tablet or in a short window?** It's 13 pixels at 1366 by 768, but 10.6 at 1024 by 768, 7.6 at 1024 by 500 and 6.6 at 800 by 450. A phone gets 14.

## Since those reviews

Both bugs are fixed. The sliders now keep clear of Undo, and the winner's close as it wins. The owner has settled the other questions, and those things stay as they were.
