// How to read the picture, and what to try.

pub view Guide() {
  // Otherwise the focus would start on "Close", and scroll a short screen to the end.
  <p tabindex="-1" autofocus style.outline="none">
    "A swarm has three minutes of honey, and a hundred scouts to find it a home. Nobody is in charge."
  </p>
  <dl class="guide">
    <dt>"Colors"</dt>
    <dd>
      "A scout with a white dab is undecided. Once she has inspected a hollow and liked it, she wears its tree's color."
    </dd>
    <dt>"Ripples"</dt>
    <dd>
      "Each waggle run may send a neighbor to see for herself. A better hollow gets a longer, livelier dance, but it's shorter each time that she repeats it."
    </dd>
    <dt>"Sparks"</dt>
    <dd>"A scout has butted a rival, which ends the rival's dance."</dd>
    <dt>"Quorum"</dt>
    <dd>
      "A hollow wins as soon as a quorum of scouts are inside it together, and a quorum back it. First-time visitors count as inside, and backers count wherever they are."
    </dd>
    <dt>"Rims"</dt>
    <dd>
      "A hollow's rim fills with color as scouts gather in it. When it's full there's a quorum inside, but the swarm takes off only if it has enough backers too. A full rim that loses turns gray."
    </dd>
    <dt>"Worth"</dt>
    <dd>"How good a home a hollow is, out of 100, by its size and its shelter."</dd>
    <dt>"Carve"</dt>
    <dd>
      "Hold a trunk to hollow it out. Drag left or right to open or narrow its door, and up or down to change its size. The button under each tree has sliders, which close if that hollow wins."
    </dd>
    <dt>"Undo"</dt>
    <dd>
      "Takes back your last change to the hollows or rules, such as a whole drag. There's one step and no redo, and each new swarm starts with nothing to undo. It doesn't wind time back: scouts have to find a hollow that was filled in all over again, a closed election and its chosen hollow stay as they are, and a change during the debate still counts as stepping in."
    </dd>
    <dt>"Pause"</dt>
    <dd>
      "Reshape a hollow as you like during one pause. If it has its old shape when you play on, the debate goes on just as it would have, though you have still stepped in."
    </dd>
    <dt>"Dawn"</dt>
    <dd>
      "Each dawn brings new hollows, until you change one or pick an experiment. A change that you undo, or drag back to where it began, doesn't count. But if a placard says that a change is waiting, the next swarm gets the wood that the buttons show, and later dawns keep it. New hollows end a press on a trunk."
    </dd>
    <dt>"Look closer"</dt>
    <dd>
      "Point at the cluster for a lens. Click a scout to follow her, and the grass to let her go. A white ring marks her."
    </dd>
    <dt>"Trials"</dt>
    <dd>
      "One election settles little, so a trial holds 100 out of sight, with the hollows and rules that a new swarm would get. It carries on while you watch or pause the stage, and adds nothing to Results. One runs at a time, and Stop ends it for good. The latest four are kept until you reload."
    </dd>
    <dt>"Marks"</dt>
    <dd>
      "Each of a trial's swarms is a mark in the row of its home, placed by its seconds. Those that end together pile up. A tie for the best hollow counts as best, and the median leaves out the starved."
    </dd>
    <dt>"Replay"</dt>
    <dd>
      "Pick a swarm by its mark or from the list, and press Watch. Its trial's hollows and rules replace the wood's. Left alone, it ends just as it did before, and adds nothing to Results."
    </dd>
    <dt>"What if?"</dt>
    <dd>
      "Change a replay's hollows or rules before the close, and it's a new election, even if you put them back. It goes in Results, and at the close the stage says how the swarm ended when it was left alone."
    </dd>
    <dt>"Keys"</dt>
    <dd>
      "F follows the next scout, Shift+F the one before, and L lets her go. P pauses, U undoes, and N calls a new swarm."
    </dd>
  </dl>
}
