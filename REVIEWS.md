# Reviews

## 2027-01-09, at 8925831

I played the built page in Chromium, with mouse, touch and keys, in windows from 320 to 1920 pixels wide. I tried pinching, double presses, undo, dividing a rotten ball, two windows, going back to a tab, full storage, odd names, a save from an old build, and five large pots at Day 211 (a month takes under 6 seconds, and a step on the bench under one). I also played the rules at random for 60 games and about 20,000 days. None of those panicked, took a plant below two leaves, ended a day with Rot and no yellowing, or made a save that didn't read back the same.

### Bugs

**1. A double click on "Pinch off" changes the routine's dose.** As a new player, at 1300 × 800, with Old Penny chosen:

1. Wait until Day 17. Set 800 ml every day, turn on "Repeat this", and turn off "Empty the saucer between waterings".
2. On Day 25, set 280 ml every 6 days, and turn the emptying back on. Tip her out, cut out the rot, and slide her back in.
3. Wait a day. She has three clues, of which a pinch will clear two. Double-click the middle of "Pinch off 2 leaves".

- **Right:** two leaves go, and the dose stays at 280 ml, as it does after one click. The ticket says that pinching changes no routine, and README.md said that a double click works no other control.
- **Seen:** the leaves go, and the routine is now 410 ml, or 730 ml after a double click near the button's right end. Nothing is said, and it's still so after a reload. A double tap does the same at 390 × 844, 412 × 915 and 820 × 1180. It didn't happen when the pinch cleared just one clue.

**2. A repotting can be lost after the page has said that it's done.** Open two windows on the same saved sill. In the first, tip Old Penny out, slice off the bottom, and go to "New pot". In the second, press "A week". Half a second after its last day shows, press "Repot" in the first.

- **Right:** the repotting is kept, or the player is told that it was dropped. README.md says "No cutting, trim or repotting is lost without a word", and a press a little earlier or later does get one of those answers.
- **Seen:** "Old Penny has a new pot. Fresh mix is dry, so water it in." But the save has the other window's week and no repotting, and neither window gives a warning. The timing is narrow. With the three starting plants, presses from 0.45 to 0.59 seconds were lost, and with five large pots, those from 0.2 to 0.65.

**3. On a phone, "How to play" opens scrolled down.** This one is small, and the last closing note mentioned it. Tap the question mark at 375 × 667.

- **Right:** it opens at its title and first instruction.
- **Seen:** it opens at its very end, 231 pixels down. At 320 × 568 that's 490 pixels, or about half of the text.

### For the owner to decide

- **After a division, a pinch can hide rot until the next day.** README.md names this gap. On Day 5, give Lily 400 ml from above every day, with the saucer left full. On Day 12 divide her, unturned, into the pots that are offered, choose Lily, and press "Pinch off 2 leaves". She goes from yellowing to "The leaves are firm and green. Whatever is going on down there, it suits them." Tipped out, she has Rot, and is 33% rotten. The yellow is back on Day 13.
- **Another window's waiting can be undone without a word.** In bug 2, when the repotting is kept, the week that the second window had just finished is dropped. README.md allows that for days that are still passing, and here the last one had already been shown.
- **A double click on a neighboring plant waters it.** With Lily chosen, double-click Old Penny's pot at the edge of the picture. She's chosen, gets 10 ml, and is "Watered today". A routine counts from the last watering, so that sip puts off her real dose.
- **A phone that's held sideways has almost no panel.** At 667 × 375 or 740 × 360, the whole choice of pot and layers scrolls in a strip 26 to 36 pixels high.
- **Leaves that look spoiled aren't pinched.** In bug 1's step 3, nearly all of Old Penny's leaves are drawn with brown tips, and the button takes two. That follows the ticket's rule, but a player can't see where the line is.

## 2027-01-09, at eb70718

The code is the same as in the review above, so its three bugs stand, and I looked elsewhere. In the built page in Chromium, I tried scrolling and pouring by touch, double presses on buttons that open a dialog, held keys, typing by an input method, Ctrl+Z at its limit and after the focus is lost, a reload in the middle of a month, saving a picture, blocked storage, and saves that are cut short or break a rule. I also made about 17,000 random presses, drags and keystrokes in 39 games, about half of them in two windows. None of those panicked or left a save that couldn't be read. In the rules alone, I grew each kind of cutting in 48 pots for 90 days.

Both bugs were seen with Chromium's emulated touch, and not on a real phone.

### Bugs

**1. Scrolling the panel with a finger can change the routine's dose.** As a new player, at 390 × 844, choose Monty, whose routine is on at 100 ml. Swipe the panel up until the slider shows. Then swipe straight up again, starting on the slider's line, four fifths of the way across the screen.

- **Right:** the panel scrolls, and the dose stays at 100 ml. The finger never moved sideways or touched the slider's knob, and a phone has to scroll past the slider to reach "Repeat this".
- **Seen:** the panel scrolls, and the routine is now 680 ml every 3 days. The only sign is the number on the Pour button. It's still so after a reload, and there's no undo. It also happens at 412 × 915, and Lily's dose went from 90 ml to 680 at 375 × 667. This takes no double tap, unlike bug 1 above.

**2. On a small phone, the bar for waiting hides the saucer.** Open the page as a new player, on a touch screen of 375 × 667, 360 × 640 or 320 × 568.

- **Right:** the saucer shows, and holding it pours from below. The hint on that screen says "Press and hold on the plant or its saucer to pour", and README.md says that you can see what's in the saucer.
- **Seen:** the bar takes two rows, and covers the saucer and the lower part of the pot, for all three plants. Holding the lowest part of the pot that shows pours from above. "Below" in the panel still works. At 390 wide, the bar takes one row and the saucer can be held.

### For the owner to decide

- **A trim for a pot that's never used is kept, with no question.** Tip Old Penny out, go to "New pot", choose Small, and press "Trim to fit". Think better of it, and press "Slide it back in". She's saved in her old pot with 10.3 m of her 28.4 m of root. Undo would have restored them, but nothing on the bench says "leave it as it was".
- **Teasing uses up the undo of a cut.** README.md gives the limit of 30 steps, and each stroke of the comb is one. Slice off the bottom and make 30 strokes, and the slice can't be undone. Only a reload gets those roots back.
- **A turned ball is potted unturned, and judged so.** Turn Monty half round. His roots are drawn on the right, beside "The roots found more to like on the left". Repot him like that, and they're on the left again. Someone who turns a ball to face the rim that they water isn't told.
- **A cutting's offered routine often doesn't suit it.** A peace lily in the offered pot, with "Repeat this" on, is drooping and brown on Days 31, 61 and 91. In the rules, every pilea, lily and monstera in a small pot drooped on 9 to 90 of its 90 days, and a snake plant rotted in most glazed pots. A comment on `Resident.new` says that the routine "would suit it".
- **Five long names can squeeze the panel shut.** At 320 × 568, names such as "Penny from above" and "Bowl in an hourglass" take a row each. That leaves a strip 26 pixels high for the clues and the watering.
