# Time to Repot

Keep houseplants whose hidden roots take the shape of every pot they have lived in, and tip them out to see what your watering has built.

    stet run --watch    # serves the page at http://127.0.0.1:8080
    stet test           # needs Chromium, since the page draws on a canvas
    stet prove

It's written in Stet, whose pages are experimental. It has only been tried in Chromium.

## How to play

You start with three hand-me-down plants, and the sill has room for five.

- **Water** from above, at either rim or from below. Press and hold on the plant or its saucer, or pour a measured dose, which can be repeated every few days.
- **Wait** a day, a week or a month. Time passes only then, and stops early if a plant that has no routine begins to droop.
- **Read the leaves.** They droop, yellow, scorch or come in small.
- **Tip it out.** Turn the root ball, replay its growth, and see a slice through the damp mix and an account of the water. The roots from each pot have a color of their own.
- **Tease and trim** with the pointer or the buttons. Ctrl+Z undoes a step, and Escape calls off a cut.
- **Repot** in one of five shapes and three sizes, clay or glazed, with four layers of soil, bark or grit.

## The verdict on a root ball

The verdict is read from where the roots are now, so it follows each cut, tease and undo on the bench.

A ball is **Pot-bound** when its lengths, living or rotten, use 97% of the pot's room, and has **Rot** when more than 2% of them are rotten. After those, the first of these that applies is all that's said about its shape. They count only living lengths, though the figure for "Room used" counts rotten ones too.

1. **Hardly any roots:** there are fewer than 60.
2. **Not rooted in:** less than a tenth grew in the present pot.
3. **Sparse:** they use less than a quarter of the pot's room.
4. Otherwise, whichever of these apply:
   - **Shallow:** more than 58% are in the top third of the pot's depth, or less than a tenth are in the bottom third.
   - **Deep:** more than 52% are in the bottom third.
   - **Lopsided:** more than 68% are on the left, or on the right.
   - **Well spread:** it's none of those three, has no Rot, and has at least a tenth in each third of the depth.

If none applies, nothing is said about its shape. Roots that have been teased down past the pot's floor count with the bottom third for Shallow and Deep, but they're outside the pot, so they don't make up a third's tenth for Well spread.

## The rules, and how they're checked

| Rule | Proved | Only tested |
|-|-|-|
| All water poured is held, drained, drunk or evaporated. | The four add up to what was poured, to the microliter, whatever is done. A watering adds exactly its dose to that total, and neither a passing day nor a new pot adds anything. The rounded figures add up too, and each is within a milliliter. | That the page shows each figure under its own name. |
| Every living root stays connected to the stem. | Every length has its parent, and a living one reaches the stem through living root alone. | That the roots are drawn where they are. |
| Cutting a root removes everything beyond it. | A trim removes exactly the cut lengths and those beyond them, and moves no other. Teasing loses no root, and joins none to another parent. | Which roots the pointer has crossed, and that teasing stretches none. |
| A trim takes the share of the roots that you're told it will. | The cost that's worked out for a trim is the share of all the lengths, living or rotten, that it removes, rounded up to a whole percent. | That "New pot" and the question before sliding back show that figure, and that the ball can't change while you're being asked. |
| The verdict says only what's so. | A ball is never called well spread while a third of its pot's depth has less than a tenth of its living roots, or while they use less than a quarter of the room. It's never called sparse, shallow, deep, lopsided or well spread while less than a tenth grew in the present pot. | That each verdict is given when it applies, its other limits, and that the page judges the ball on the bench against the pot it came out of. |
| Each tip chooses its direction from the moisture, air and obstacles beside it. | Of the ways that it feels, a tip is given the most appealing one that's open, and none only if all are blocked. More damp, more air or fewer roots never make a way less appealing. | What it senses along each way, that it really turns to the damp, and that it circles at a wall. |
| The root ball remembers every pot. | A potted plant's roots all end inside its pot. Repotting succeeds just when the ball fits, moves no root, and records the pot that was left. | That old roots stay put as new ones grow. |
| Water seeps and lingers according to the mix. | | How each medium, finish and way of watering behaves. |
| Leaves are the only clues until the plant is tipped out. | | That the figures are hidden, and which treatment gives which clue. |

The rules are in site/src/rules, which has no vars or views. site/src/paint draws, site/src/state has the vars, and site/src/views has the markup.

## Choices where the brief is silent

- Roots grow in three dimensions, so that they can really circle. The numbers are tuned for play, and aren't botany.
- The saucer is outside the pot, so you can see what's in it. Its water counts as held until it overflows or is emptied, and then as drained.
- Fresh mix is dry, but the water that the old mix held goes along with the roots.
- Roots are never squeezed into a pot. A ball that doesn't fit has to be trimmed first, and you're told the cost beforehand. Pressing "Slide it back in" ends any stroke that's under way.
- A pot takes only so many roots. Rotten ones fall away after about six weeks.
- No plant dies. One that has lost every root makes more, as a cutting does.
- The sill is saved in the browser, and the latest save from any tab wins. Work on the bench counts only once the plant is back in a pot, so a reload drops it.

## Stet's parts

The page uses the look, icons, tabs, dialog, toasts, shortcuts and extra/undo. It leaves extra/sortable, since each layer is chosen in its place and none is dragged. It leaves extra/zoomable, since a drag on the canvas already turns, teases or cuts, and extra/data_table, since its two short lists are color keys with nothing to sort.
