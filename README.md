# Time to Repot

Keep houseplants whose hidden roots take the shape of every pot they have lived in, and tip them out to see what your watering has built.

    stet run --watch    # serves the page at http://127.0.0.1:8080
    stet test           # needs Chromium, since the page draws on a canvas
    stet prove

It's written in Stet, whose pages are experimental. It has only been tried in Chromium.

## How to play

You start with three hand-me-down plants, and the sill has room for five.

- **Water** from above, at either rim or from below. Press and hold on the plant or its saucer, or pour a measured dose, which can be repeated every few days.
- **Wait** a day, a week or a month. Time passes only then, and stops early if a plant that has no routine begins to droop.
- **Read the leaves.** They droop, yellow, scorch or come in small.
- **Pinch off** the spoiled ones.
- **Tip it out.** Turn the root ball, replay its growth, and see a slice through the damp mix and an account of the water. The roots from each pot have a color of their own.
- **Tease and trim** with the pointer or the buttons. Ctrl+Z undoes any of the last 30 steps, and Escape calls off a cut.
- **Repot** in one of five shapes and three sizes, clay or glazed, with four layers of soil, bark or grit.
- **Divide** a root ball into two plants that share a past.

Without a mouse, Tab to the picture. The arrow keys then move a ring, and Space presses where it is.

## The verdict on a root ball

The verdict is read from where the roots are now, so it follows each cut, tease and undo on the bench.

A ball is **Pot-bound** when its lengths, living or rotten, use 97% of the pot's room, and has **Rot** when more than 2% of them are rotten. After those, the first of these that applies is all that's said about its shape. They count only living lengths, though the figure for "Room used" counts rotten ones too.

1. **Hardly any roots:** there are fewer than 60.
2. **Not rooted in:** less than a tenth grew in the present pot.
3. **Sparse:** they use less than a quarter of the pot's room.
4. Otherwise, whichever of these apply:
   - **Shallow:** more than 58% are in the top third of the pot's depth, or less than a tenth are in the bottom third.
   - **Deep:** more than 52% are in the bottom third.
   - **Lopsided:** more than 68% are on the left, or on the right.
   - **Well spread:** it's none of those three, has no Rot, and has at least a tenth in each third of the depth.

If none applies, nothing is said about its shape. Roots that have been teased down past the pot's floor count with the bottom third for Shallow and Deep, but they're outside the pot, so they don't make up a third's tenth for Well spread.

## Pinching

A leaf is spoiled if it would give, by itself, the clue that old leaves are yellowing or that tips are brown. One press takes the chosen plant's spoiled leaves, oldest first, and the button says how many that will be. No time passes, and nothing else about the sill changes.

A leaf is drawn with a brown tip just when it's brown enough for that clue, and then in front of the green ones.

Two rules outrank the pinch, so some spoiled leaves stay, and the button doesn't count them. When only those are left, the panel says why.

- **No plant dies,** so a plant keeps two leaves, however spoiled they are. One with none would never drink or bud again.
- **The leaves never hide rot,** so the leaf that warns of it stays until its yellow has begun to fade. That's after the first day that ends with no Rot, and with air at the roots. It goes by the leaf and not by the roots, so that the button gives away nothing that's in the pot.

## Dividing

A main root grows straight from the stem, and goes whole to one half. It goes to the new plant if more than half of its lengths, living or rotten, end right of the stem as the ball is turned. A plant's share is its part of the living lengths at that moment, so earlier teasing and trimming count, and a later "Trim to fit" doesn't.

It's refused if the sill is full, the plant has fewer than four leaves, or either half would have fewer than 60 living lengths. The page gives the first of those that applies.

Each half is offered a pot like the old one, and "Pot both" pots and saves the two at once. Until then, "Call it off" gives back the whole ball as it was, and so does another tab's filling the sill.

- **Leaves:** the new plant gets its share, rounded down, but each has at least two. They're dealt evenly from oldest to newest. None changes, except that a half with Rot gets the warning on its oldest.
- **Water:** each part of the account is split by the shares. Then each plant is repotted as usual.
- **The past and the care:** both have the old age, pots, routine and day of the last watering. The bench gives each division's day, and the other plant's name.

In a large pot, small and pale leaves say that it's time to divide or trim, and not to repot.

## The rules, and how they're checked

A root is a chain of short pieces, called lengths. Each hangs from the stem or from another length, which is its parent.

The proofs are about the game's rules, and not about the page. So for every row below, it's only tested that the words, figures and picture show what the rules worked out, that a control acts on the plant or roots that you meant, and that the result is saved and reaches other tabs. Nor do the proofs rule out a crash or a hang.

| Rule | Proved | Only tested |
|-|-|-|
| All water poured is held, drained, drunk or evaporated. | The four add up to what was poured, to the microliter, whatever is done. A watering adds exactly its dose, and neither time nor a new pot adds any. The rounded figures add up too, and each is within a milliliter. | |
| Water is booked under the right name. | What the roots take counts as drunk, what dries off as evaporated, and what overflows or is emptied from the saucer as drained. Seeping loses none, and a watering drains only from a full saucer. Repotting drains just the old saucer and what the new mix can't catch. | How much the plant drinks and how much dries off, and from where. |
| A routine pours just its dose, on just its days. | Each day, a plant gets one dose, in the chosen place, if its routine is on and a whole interval has passed since its last watering. Otherwise it gets none. If the routine is to empty the saucer, it does so from the day after a watering, and before that day's dose. Otherwise it leaves the saucer alone. | Which part of the mix each way of pouring wets. |
| Every living root stays connected to the stem. | Every length has its parent, and a living one reaches the stem through living root alone. | |
| Cutting a root removes everything beyond it. | A trim removes exactly the cut lengths and those beyond them, and moves no other. Cutting only rotten lengths takes no living one. | Which roots "Slice off the bottom" picks. |
| Teasing only rearranges. | Neither a tease nor "Loosen all round" loses, adds or kills a root, or joins one to another parent. A tease moves only what's held and what's beyond it. After loosening, no root counts as circling. | Where the roots move to, that woody ones give less, and that no amount of teasing stretches or shrinks a length by as much as a hundredth of a millimeter. |
| A trim takes the share of the roots that you're told it will. | The cost that's worked out for a trim is the share of all the lengths, living or rotten, that it removes, rounded up to a whole percent. | That the ball can't change while you're being asked. |
| The verdict says only what's so. | Each verdict is given just when the limits above say so, from true counts of the ball's lengths. In particular, a ball is never called well spread while a third of its pot's depth has less than a tenth of its living roots, and its shape isn't judged while less than a tenth grew in the present pot. | The order of the verdicts, and the four figures above them. |
| Each tip chooses its direction from the moisture, air and obstacles beside it. | A growing tip feels a few ways ahead, and takes the most appealing one that's open. A way is open just if it ends inside the pot and outside every stone or chip. Its appeal goes by that day's damp, air and roots ahead. More damp, more air or fewer roots never make a way less appealing, and neither damp nor air is ignored. | Which ways are felt, which tips get a turn, where the stones are, and how damp and air are worked out from the water. That damp and air outweigh a tip's habits, and that it circles at a wall. |
| The root ball remembers every pot. | A passing day moves no root, and marks each new one with that day and the present pot. No growth, rot, trim or tease changes those marks, or a length's parent. A potted plant's roots all end inside its pot. Repotting succeeds just when the ball fits, and moves no root. It adds the old pot to the plant's list of pots, which nothing else changes. Dividing is a repotting of each half. | Where each shape's wall is, and that no time passes while a plant is out of its pot. |
| Only roots without air rot, and only rotten ones fall away. | A length rots only if its place has gone without air for days, or its parent is dead. It falls away just when it, or one that it hangs from, has been rotten for too long, so a day never takes a root that was alive that morning. Roots never grow past the pot's room. | Counting the days without air, and that roots then do rot. That rot takes 4 days to start, and 45 to fall away. |
| Dividing loses nothing and doubles nothing. | Each length goes, unchanged, to exactly one half, with its main root, and each main root goes to the side that's given above. Each leaf goes to exactly one plant, unchanged but for a warning of rot, and the new one gets the number given above. The two plants' poured, drunk and evaporated water add up to the old plant's, and each is within a milliliter of its share. What's held and drained is split in the same way before the two are repotted. | That each plant gets both older and newer leaves. |
| A division happens whole or not at all. | It's refused just when the sill is full, there are too few leaves or roots, or a half doesn't fit, and then the sill is unchanged. Otherwise each half is in its own pot, side by side, with the old plant's age, pots, routine, last watering and droop, and a record of the day and the other's name. No other plant changes. Trimming a half touches neither the other half nor the shares. | Calling it off, and that both plants then grow. |
| A pinch takes as many leaves as the button said, and only spoiled ones. | It takes just the number that's worked out for the button, oldest first, and each is spoiled. No spoiled leaf is left, unless it warns of rot or is one of the last two. The other leaves, the droop and the next bud are unchanged. | How yellow or brown a leaf has to be, and when one stops counting as a warning of rot. That pinched leaves drink nothing, and aren't counted in a division. |
| Pinching changes no root, no water, no routine and no other plant. | The pinch itself changes nothing on the sill but that plant's leaves, and no time passes. | That a double click or tap on the button does just what one does. |
| A leaf shows a brown tip just when it gives that clue. | The share of a blade that's worked out to be brown is at least a quarter if the leaf gives the clue, and otherwise none. | That it's painted so, and that green leaves don't cover it. |
| A routine's dose changes only when you set it. | Only that no passing day, pinch or division changes a routine. | The rule itself: that a swipe that scrolls, or a double press on "Pinch off", changes no dose, and that a tap, a sideways drag and the keys do. |
| The chosen plant's pot and saucer can be seen. | | On upright touch screens from 320 × 568 up, that no control or hint covers them, and that holding the saucer pours from below. |
| Water seeps and lingers according to the mix. | | How each medium, finish and way of watering behaves. |
| Leaves are the only clues until the plant is tipped out. | | That two sills which differ only in their roots and damp have the same words and colors, and which treatment gives which clue. |
| The leaves never hide rot. | If a plant has Rot at the end of a day, or when it has been slid back in, repotted or divided, its oldest leaf is fully yellow, it gives the yellowing clue, and it isn't called firm and green. A pinch never takes that leaf, or its clue, and nor does anything else that's done to the plant hide it. The bench changes no other leaf, and none of a plant without Rot. This doesn't cover an older save, until its next day or its next time on the bench. | That a day gives a sound plant no such warning, how the yellow fades, and that the warning costs no leaf and no growth. |
| No plant dies, or is lost by accident. | Neither a passing day nor a pinch takes a plant below two leaves. "Give it away" acts only after a question has been answered yes. | That one with no roots makes more, and that one pinched down to two leaves recovers. |
| No cutting, trim, repotting or division is lost without a word. | Only that a cutting is never put on a full sill, that every save of the sill goes through one function, and that a tab has looked for other tabs' saves before it starts to save one of these. | The rule itself: that it looks before it does the work, and keeps both changes if it can. That you're asked or told when work on the bench is dropped, and told when another tab saves over it. That a failed save is tried again. |
| No save is thrown away without a yes. | The page removes an old save only after a question has been answered yes, and only if it has just looked at that save and can't read it. | That it's the save that you were asked about, that an unreadable save is kept aside before it's replaced, and when the offer is made. |
| A double click on a dialog's button does just what one click does. | | Every button that closes a dialog, with a mouse and a finger, and that a separate press works at once. |

A few things are proved for every control on the page, at the top of site/src/app.stet. Water is poured only by a watering. A root is grown, bent, cut or rotted only by a passing day, a tease or a trim. A plant is repotted or divided only from the bench, and leaves are pinched off only by the button's function.

A save is checked each time that it's loaded, and is refused if its water doesn't add up, a root floats free, or a root is outside its pot.

The rules are in site/src/rules, which has no vars or views. site/src/paint draws, site/src/state has the vars, and site/src/views has the markup.

## Choices where the brief is silent

- Roots grow in three dimensions, so that they can really circle. The numbers are tuned for play, and aren't botany.
- A circling tip goes over or under a stone or a chip, and stops if it can't. Fresh mix is packed round the old roots, so stones block only new growth, and only where a length would end.
- The saucer is outside the pot, so you can see what's in it. Its water counts as held until it overflows or is emptied, and then as drained.
- Fresh mix is dry, but the water that the old mix held goes along with the roots. What the new mix can't catch drains away, and so does the old saucer.
- Roots are never squeezed into a pot. A ball that doesn't fit has to be trimmed first, and you're told the cost beforehand. Pressing "Slide it back in" ends any stroke that's under way.
- A pot takes only so many roots. Rotten ones fall away after about six weeks.
- The verdict on a root ball goes by the limits that are given above.
- On any day that ends with Rot, and whenever a plant comes off the bench with it, the oldest leaf is yellow, and is drawn in front of the others. That's only a warning. Lack of air costs leaves, and stops new ones, only while more than a tenth of the roots are without air or rotted in the last week. Once there's no Rot and the roots have air, the yellow fades, and the clue goes after nine days, or longer if the leaves were harmed.
- Apart from pinching and that warning, leaves change only as days pass. An older save gives warning of any rot with its next day, or when the plant comes off the bench.
- A plant that has been given room goes on saying "Time to repot" until its next leaf opens. That takes a day or two, or longer while it droops or its roots lack air. After a division on Day 1, it takes Old Penny two days.
- The leaf that warns of rot can't be pinched off on the day that the rot is cut out, since the leaves don't know yet. And a plant from an older save, whose leaves haven't yet caught up with its rot, has no such leaf to keep.
- If another tab has changed how many leaves a press would take, and this one hadn't heard, the press takes none and you're told.
- The limit of 60 living lengths is on dividing. A half may be trimmed below it to fit a pot, as any ball may.
- While the halves wait for pots, turning them moves no root from one to the other, and Undo takes back only their trims. Calling it off brings back the earlier turn and the earlier steps to undo.
- The new plant's poured water is rounded to a whole milliliter, so that the two totals add up as they're shown. What has evaporated takes up the difference.
- Both plants are as near to their next leaf as the old one was. A new plant also lists the divisions that the old one had been through, since they're part of its past.
- No plant dies. One that has lost every root makes more, as a cutting does.
- The sill is saved in the browser. A cutting, a gift, a trim, a repotting, a division or a pinch is saved at once, and anything else after 600 ms of quiet. If a save fails, it's tried again at the next change and on leaving, and the browser asks before the page goes.
- If a save can't be read, you're told and given new plants. It's kept under "time-to-repot.unread", and later ones under ".unread.2" and so on.
- If such a save leaves no room for the sill, at once or when the sill has grown, nothing is saved. The top of the panel says why, and offers "Throw away the old save". A yes removes just that save, or the largest if there are several. There's no offer if the browser would have no room for the sill anyway.
- Work on the bench isn't saved. It counts once the plant is back in a pot, and the browser asks before a reload drops it.
- Between tabs, the latest save wins. A tab catches up with the others before a cutting, a gift, a trim, a repotting, a division or a pinch, so both changes are kept unless they're to the same plant.
- Each cutting, trim, repotting and division leaves a mark in the save. If another tab's save comes without it, the tab that did the work says that it was lost, so long as it's still open. A tab that's running an older version drops the marks, and so can set off that notice for work that it kept.
- A tab follows the others' saves, and stays with its own plant. Work on the bench is dropped, with a notice, only if another tab changes that plant. Halves that wait for pots count as work, and so does being at "New pot".
- A finger on one of the panel's sliders sets it by lifting where it came down, or by setting off more sideways than up or down. A touch that stops a scroll sets nothing.
- On any screen, the picture moves up, and shrinks if it has to, when the hint or the bar for waiting would cover the saucer.
- The second half of a double click or tap that closed a dialog, or was on "Pinch off", does nothing. For a mouse, that's whatever the browser counts as a double click. For a finger or a pen, it's the next touch, if that begins within half a second and 40 pixels of the first. Any other press works at once.

## Limits

- The latest save wins over another window's waiting, even days that it has just shown, and over a watering or a change of routine in its last 600 ms. Nothing is said.
- Sliding a plant back in keeps every trim, even one that was made for another pot.
- Undo has 30 steps, and each stroke of teasing is one.
- A ball is potted and judged unturned.
- A cutting's routine is only a starting point, and may leave it drooping or rot it.
- The panel is cramped on a sideways phone, and five long names squeeze it on a small one.
- On a phone, "How to play" opens scrolled to its end.
- A double click on a neighboring plant chooses it, and then gives it a sip.

## Stet's parts

The page uses the look, icons, tabs, dialog, toasts, shortcuts and extra/undo. It leaves extra/sortable, since each layer is chosen in its place and none is dragged. It leaves extra/zoomable, since a drag on the canvas already turns, teases or cuts, and extra/data_table, since its two short lists are color keys with nothing to sort. The offer to throw away an old save isn't a toast, since a toast can be dismissed and the offer has to stay.
