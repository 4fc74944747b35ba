# Time to Repot

Time to Repot is a game about keeping houseplants. You choose their pots and water them, and their hidden roots take the shape of every pot that they've lived in. You have only the leaves to go by, until you tip a plant out and see what your watering has built. There's no score, and no plant dies.

The game is a web page, written in Stet. To start it, run this in the project's folder, and open http://127.0.0.1:8080.

    stet run --watch

Stet's pages are experimental, and this one has only been tried in Chromium.

## A first game

You begin with three plants, and Old Penny is chosen. Her leaves say "The roots have run out of room. Time to repot."

1. Press **Tip it out**. She has 28.4 m of living root, 60% of it is circling, and the verdict begins "Pot-bound." Drag the ball to turn it. Each color grew in a different pot.
2. Press **Next: tease and trim**, and then **Loosen all round**. "Circling" falls to 0%.
3. Press **Next: choose a pot**. You're offered a large glazed belly jar, and the page says "It fits, and the roots would use 57% of the room."
4. Press **Repot**. The page says "Old Penny has a new pot. Fresh mix is dry, so water it in."
5. Press **Pour 280 ml**. She's now "Watered today", though her leaves haven't yet noticed the room.
6. Press **Wait a day** twice. It's Day 3, and the page says "The leaves are firm and green."

Lily is drooping, so you might water her next. The question mark at the top has more things to try.

## What's proved, and what's only tested

`stet prove` checks the proofs, and `stet test` runs the tests, which need Chromium. These things are proved, for every input:

- **Water.** All that's poured is held, drained, drunk or evaporated, to the microliter, and is booked under the right name. A watering adds just its dose, and a routine pours on just its days.
- **Roots.** Every living root stays connected to the stem, and remembers when and in which pot it grew. A tip takes the most appealing open way of those that it feels. Only roots without air rot, along with what's beyond them, and only rotten ones fall away.
- **The bench.** A trim removes just what's cut and what's beyond it, which is the share that was worked out beforehand. Teasing only rearranges. Repotting moves no root, and succeeds just when the ball fits. The verdict keeps to the limits below.
- **Dividing.** It loses and doubles no root, leaf or water, gives each plant its share and the old one's past, and happens whole or not at all.
- **Leaves.** They never hide rot, except in an older save that hasn't caught up. No day or pinch takes a plant below two. A pinch takes just the spoiled leaves that were counted, and changes nothing else. A leaf is given a brown tip just when it gives that clue.
- **The controls.** None can pour water, change a root, repot, divide or pinch except by those rules, or put a cutting on a full sill. "Give it away" and "Throw away the old save" act only after a yes. A tab has looked for other tabs' saves before it saves anything at once.

The proofs don't rule out a crash or a hang. The rest is only tested, and it includes these things:

- The words, figures and picture show what the rules worked out, and a control acts on what you meant.
- Water seeps, dries and is drunk as it should. Tips feel the right ways and circle at a wall, airless days are counted, and rot then starts and falls away on time.
- The pots' walls and stones are in the right places, and teased roots go where they're pulled without stretching.
- Each treatment gives the right clue, the warning of rot fades and costs nothing, and nothing else shows what's in the pot. A plant with no roots, or with two leaves, recovers.
- Each half of a division gets both older and newer leaves, and grows on.
- Undo, calling off a division, saving and several tabs work as below, so that no work is lost without a word. So do double presses, swipes and small screens.

## The rules

The numbers are tuned for play, and aren't botany.

### The sill and time

The sill has room for five plants. You can pot up a cutting while there's room, and give a plant away once you've said yes to a question.

Time passes only when you wait a day, a week or a month, and never while a plant is out of its pot. A wait stops early if a plant that has no routine begins to droop.

No plant dies. It always keeps two leaves, since one with none would never drink or bud again. If it loses every root, it makes more, as a cutting does.

### Water

You can water from above, at either rim or from below. Press and hold on the plant, or on its saucer to pour from below, or else pour a measured dose. The water then seeps and lingers according to the mix and the pot's finish.

All that's poured is held, drained, drunk or evaporated, and only a watering adds any. The figures that you see add up too, and each is within a milliliter. The saucer is outside the pot, so you can see what's in it. Its water counts as held until it overflows or is emptied, and then as drained.

A routine repeats the dose, in the chosen place, whenever a whole interval has passed since the last watering. If it's set to empty the saucer, it does so from the day after a watering, and before that day's dose. Its dose changes only when you set it.

### Roots

A root is a chain of short pieces, called lengths, each of which hangs from the stem or from another length. A living one always reaches the stem through living root. Each keeps the day and the pot that it grew in, and a passing day never moves it.

Roots grow in three dimensions, so that they can really circle. A tip feels a few ways ahead, and takes the most appealing one that ends inside the pot and outside every stone or chip. More damp, more air or fewer roots never make a way less appealing, and damp and air outweigh a tip's habits. A tip circles when it meets a wall. It then goes over or under a stone or a chip, and stops if it can't. A potted plant's roots all end inside its pot, which has room for only so many lengths.

A length can rot once its place has gone without air for 4 days, and that kills what's beyond it. It falls away after 45 days, so a day never takes a root that was alive that morning.

### Leaves

The leaves are the only clues until a plant is tipped out. They droop, yellow, scorch or come in small. Apart from pinching and the warning of rot, they change only as days pass.

Lack of air costs leaves, and stops new ones, only while more than a tenth of the roots are without air or rotted in the last week.

A leaf is drawn with a brown tip just when it's brown enough to give that clue. The tip is then at least a quarter of the blade, and the leaf is in front of the green ones.

Small and pale leaves say that it's time to repot, or in a large pot, to divide or trim. A plant that has been given room goes on saying so until its next leaf opens. That takes a day or two, or longer while it droops or its roots lack air. After a division on Day 1, it takes Old Penny two days.

### The warning of rot

The leaves never hide rot. If a plant would get the verdict Rot at the end of a day, or when it's slid back in, repotted or divided, its oldest leaf turns fully yellow. That leaf gives the yellowing clue, and is drawn in front of the others. It's only a warning, and costs no leaf and no growth. A plant without Rot is given none, and the bench changes no other leaf.

The yellow begins to fade after the first day that ends with no Rot and with air at the roots. The clue goes after nine such days, or longer if the leaves were harmed.

Until it begins to fade, the leaf can't be pinched off, even on the day that the rot is cut out. That goes by the leaf and not by the roots, so that the button gives away nothing that's in the pot.

A plant from an older save may have Rot and no warning, and so no leaf to keep. It catches up with its next day, or when it comes off the bench.

### Pinching

A leaf is spoiled if it would give, by itself, the clue that old leaves are yellowing or that tips are brown. One press takes the chosen plant's spoiled leaves, oldest first, and the button says how many that will be. No time passes, and nothing else about the sill changes. Pinched leaves drink nothing, and aren't counted in a division.

The button doesn't count a leaf that has to stay, as one of the last two or as a warning of rot. When only those are left, the panel says why.

### The bench

Once a plant is tipped out, you can turn its ball, replay its growth, and see a slice through the damp mix and an account of the water. The roots from each pot have a color of their own.

You can tease and trim with the pointer or the buttons. A tease moves only what's held and what's beyond it, and woody roots from earlier pots give less. It never loses, adds, kills, rejoins or stretches a root. After "Loosen all round", no root counts as circling. A cut removes everything beyond it, and moves nothing else, so cutting out rot takes no living root. Escape calls off a cut, and Ctrl+Z undoes a step.

A pot has one of five shapes and three sizes, is clay or glazed, and has four layers of soil, bark or grit. Roots are never squeezed into one. A ball that doesn't fit has to be trimmed first, and you're told the cost beforehand, as a share of all its lengths, living or rotten, rounded up to a whole percent. Pressing "Slide it back in" ends any stroke that's under way, so the ball can't change while you're being asked.

Repotting moves no root, and adds the old pot to the plant's past. Fresh mix is packed round the old roots, so stones block only new growth. It's dry, but the water that the old mix held goes along with the roots. What it can't catch drains away, and so does the old saucer.

### The verdict on a root ball

The verdict is read from where the roots are now, so it follows each cut, tease and undo.

A ball is **Pot-bound** when its lengths, living or rotten, use 97% of the pot's room, and has **Rot** when more than 2% of them are rotten. After those, the first of these that applies is all that's said about its shape. They count only living lengths, though the figure for "Room used" counts rotten ones too.

1. It has **Hardly any roots** if there are fewer than 60.
2. It's **Not rooted in** if less than a tenth grew in the present pot.
3. It's **Sparse** if they use less than a quarter of the pot's room.
4. Otherwise it's whichever of these apply, if any do:
   - It's **Shallow** if more than 58% are in the top third of the pot's depth, or less than a tenth are in the bottom third.
   - It's **Deep** if more than 52% are in the bottom third.
   - It's **Lopsided** if more than 68% are on the left, or on the right.
   - It's **Well spread** if it's none of those three, has no Rot, and has at least a tenth in each third of the depth.

Roots that have been teased down past the pot's floor count with the bottom third for Shallow and Deep. But they're outside the pot, so they don't make up a third's tenth for Well spread.

### Dividing

Dividing makes two plants that share a past. A main root grows straight from the stem, and goes whole to one half. It goes to the new plant if more than half of its lengths, living or rotten, end right of the stem as the ball is turned. A plant's share is its part of the living lengths at that moment, so earlier teasing and trimming count, and a later "Trim to fit" doesn't.

It's refused if the sill is full, the plant has fewer than four leaves, or either half would have fewer than 60 living lengths. The page gives the first of those that applies. A half may later be trimmed below 60 to fit a pot, as any ball may.

Each half is offered a pot like the old one. While they wait, turning them moves no root from one to the other, a trim touches just one, and Undo takes back only their trims. "Call it off" gives back the whole ball, with its earlier turn and its earlier steps to undo. "Pot both" repots the two at once, if both fit, and stands them side by side. No other plant changes.

- The new plant gets its share of the leaves, rounded down, but each has at least two. They're dealt evenly from oldest to newest. Both plants droop as the old one did, and are as near to their next leaf.
- Each part of the water's account is split by the shares, before the two are repotted. The new plant's poured water is rounded to a whole milliliter, so that the totals add up as they're shown, and what has evaporated takes up the difference.
- Both have the old age, pots, routine and day of the last watering. The bench gives the day of each division in a plant's past, even one from before it was a plant of its own, and the other plant's name.

### Saving

The sill is saved in the browser. A cutting, a gift, a trim, a repotting, a division or a pinch is saved at once, and anything else after 600 ms of quiet. If a save fails, it's tried again at the next change and on leaving, and the browser asks before the page goes. Work on the bench isn't saved until the plant is back in a pot, and the browser asks before a reload drops it.

A save is checked each time that it's loaded, and is refused if its water doesn't add up, a root floats free, or a root is outside its pot. If a save can't be read, you're told and given new plants. It's kept under "time-to-repot.unread", and later ones under ".unread.2" and so on.

If such a save leaves no room for the sill, at once or when the sill has grown, nothing is saved. The top of the panel says why, and offers "Throw away the old save". A yes removes just that save, or the largest if there are several, and only if it's still there and still can't be read. There's no offer if the browser would have no room for the sill anyway.

### Several tabs

Between the browser's tabs, the latest save wins. A tab follows the others' saves, and stays with its own plant. It catches up with them before any change that's saved at once, so both changes are kept unless they're to the same plant.

Work on the bench is dropped, with a notice, only if another tab changes that plant. Halves that wait for pots count as work, and so does being at "New pot". If another tab fills the sill, a division is called off. If it has changed how many leaves a pinch would take, and this tab hadn't heard, the press takes none and you're told.

Each cutting, trim, repotting and division leaves a mark in the save. If another tab's save comes without it, the tab that did the work says that it was lost, so long as it's still open. A tab that's running an older version drops the marks, and so can set off that notice for work that it kept.

### Mouse, touch and keys

Without a mouse, move the focus to the picture with the Tab key. The arrow keys then move a ring, and Space presses where it is.

A finger sets one of the panel's sliders by lifting where it came down, or by setting off more sideways than up or down. A swipe that scrolls sets nothing, and nor does a touch that stops a scroll.

The second half of a double click or tap that closed a dialog, or was on "Pinch off", does nothing. For a mouse, that's whatever the browser counts as a double click. For a finger or a pen, it's the next touch, if that begins within half a second and 40 pixels of the first. The buttons at the foot of the panel ignore whatever the browser counts as a second click. Any other press works at once.

On any screen, the picture moves up, and shrinks if it has to, when the hint or the bar for waiting would cover the saucer. On upright touch screens from 320 × 568 up, nothing covers the chosen plant's pot or saucer.

## Limits

- The latest save wins over another tab's waiting, even days that it has just shown, and over a watering or a change of routine in its last 600 ms. Nothing is said.
- Sliding a plant back in keeps every trim, even one that was made for another pot.
- Undo has 30 steps, and each stroke of teasing is one.
- A ball is potted and judged unturned.
- A cutting's routine is only a starting point, and may leave it drooping or rot it.
- The panel is cramped on a sideways phone, and five long names squeeze it on a small one.
- On a phone, "How to play" opens scrolled to its end.
- A double click on a neighboring plant chooses it, and then gives it a sip.

## For the next programmer

The code is in site/src. The rules are in rules/, which has no vars or views. paint/ draws, state/ has the vars, and views/ has the markup. The claims about every control are at the top of app.stet.

A new action that changes the sill goes in state/home.stet, and state/saving.stet says how it's saved. Before you add a button, read the top of state/second_click.stet. The page's tests are filed by subject, and share helpers.tests.

Of Stet's parts, the page uses the look, icons, widgets/tabs, dialog, toasts, shortcuts and extra/undo. It leaves extra/sortable, since each layer is chosen in its place and none is dragged. It leaves extra/zoomable, since a drag on the canvas already turns, teases or cuts, and extra/data_table, since its two short lists are color keys with nothing to sort. The offer to throw away an old save isn't a toast, since a toast can be dismissed and the offer has to stay.
