# Reviews

## 9 January 2027, of 8790e10

I drove the built page in Chromium, by keys, mouse and emulated touch, at sizes from 320 by 200 to 1280 by 800. No real phone was used. I tried:

- Eight hotel games of random presses, unbolts, losses, advice and changes of pace, with the helps and the pace counted on the side. Every record agreed.
- The hen from the alarm in all 999 rooms. Each time she gave five tracks, within a quarter of a second.
- Her search against the full one, on some 8,900 machines of 34 or 35 steps that could still win. She missed none.
- The first case of the pace ticket by the wall clock, a win with three paces chosen, and its link.
- Double clicks and taps, keys behind a question, odd and shortened links, damaged saves, and storage that's full or blocked.

I found no wrong offer, count or record, and no panic. All three bugs are on small screens.

### Bugs

1. **On a phone on its side, a tap on "Bolt it on" can unbolt a device or ask the hen.**
   - Input: a touch screen at 740 by 280, which is about what a browser's bars leave of a 360-pixel phone. On Lazy Sunday, build `cottage-bef`, which is step 4. Tap the word "Bolt" at (538, 225), and then the word "on" at (610, 225).
   - Right: each tap bolts on the lit offer, as README.md says of the big button. The tickets ask for touch from 320 pixels wide.
   - Seen: "Unbolt" and "Ask the hen" cover the lower 21 of the button's 44 pixels, and cut through its words. The first tap went back to step 3, and the second asked the hen. Either is a help, so the ★ is gone for that game. They cover 14 pixels at 667 by 300, and 7 at the ticket's own 568 by 320, where taps at (366, 265) and (438, 265) did the same.

2. **In a small window that's wider than it's tall, the room and the pause card all but vanish.**
   - Input: a touch screen at 360 by 340 or 412 by 400, as in a phone's split screen. Or 320 by 200, which is a 1280 by 800 window zoomed to 400%. Build `cottage-bef`, and pause.
   - Right: the room can be seen, and the paces and the card's buttons can be read. TICKET.md says "from 320 pixels wide".
   - Seen: at 360 by 340 the room is 37 pixels wide and the card 29, and none of its labels can be read. At 412 by 400 they're 89 and 81, and the card's right side is cut off. At 320 by 200 there's no room or card at all, and the page scrolls sideways.

3. **On a phone on its side, the hen's notice covers the offers while the clock runs.**
   - Input: a touch screen at 844 by 390 or 568 by 320. On Late for work, build `cottage-b`, let it stall and tap "Back up and carry on". At 844 by 390, then tap the lit card a quarter of the way down.
   - Right: the offers can be seen while their time runs, and a tap on the lit card bolts it on.
   - Seen: "The hen has set it going again from step 2." lies across the reel for 4.9 of the choice's 7.8 seconds. At 568 by 320 it hides the cards' pictures, whose arrows say where the action goes. The tap bolted on nothing.

### For the owner to decide

- **"Back up and carry on" can take most of a good machine apart without asking.** On a Weekday, build `bookshop-hldbbdcaaacabbc`, which is step 16, let it stall and press that button. It goes on from step 4, and nothing brings the twelve devices back. Yet the machine could have won, as `bookshop-hldbbdcaaacabbcbababedcacababaabbaaaaaa` does. README.md says that the hen's search isn't exhaustive. When she's asked with H, she does ask before she backs up.
- **The clock can be stopped for free, with nothing hidden.** On Late for work, build `cottage-b` and reload. I left the browser's question about leaving open for 20 seconds and then stayed, and the time bar had only gone from 96% to 92%. The game isn't paused meanwhile, so the machine and the offers stay on the page, and it isn't a help.
- **On a small phone, a pause on Lazy Sunday hides the machine after all.** At 320 by 568 the card covers nearly all of the room, though an earlier ticket says that such a pause "hides nothing".
- **A link that's cut short plays with no warning.** `?machine=cottage-befcaecbaacbcaabdfddcgbbdbdfad`, which has lost its last nine letters, replays a machine of 31 devices under "Someone has built you a machine." Only wins have a link to copy, so the page could tell.
- **A double press of Space on "Set off the alarm" also bolts on the Parrot,** before the offers have been seen, and starts the clock. A double click doesn't.

## 9 January 2027, a second look, of cb5de8b

The code is the same as above, so those findings stand. I drove the released page in Chromium, with emulated touch and display settings, and looked where the first review didn't. I tried:

- Eighteen hotel games beside a separate model of the rules, part by the hen and part at random. It agreed with the page's offers, stock and counts at 877 choices, with 726 flags and 14 losses, and with the order of all 18 replays. Its search for a way past a flag was limited to 30,000 machines.
- Today's room at nine moments in eight time zones, with Thai, Persian and other locales, near midnight, as the clocks change and as a leap day ends.
- Back and Forward, copying a link over plain HTTP, Caps Lock, keys after a click elsewhere on the page, and a processor six times slower.
- The title, game, pause, replay and results at 32 sizes up to 3440 by 1300. Dark mode, high contrast, reduced motion and a 24-pixel font.

I found no wrong offer, flag, count or replay, and no panic. There are three new bugs.

### Bugs

1. **A mouse that hasn't moved since the last device can't bolt on the card that it points at.**
   - Input: a mouse at 1280 by 800, in the cottage on Late for work. Click the Parrot that sends its puff up while it's just right of the middle, at (740, 684). Leave the mouse there, as when tapping a trackpad. When the next offers come, click about once a second.
   - Right: the card under the mouse is lit, and the first click bolts it on. README.md says that a press bolts on "the card that you point at", and has a tap that only lights a card just for touch screens.
   - Seen: nine clicks, each on a card, bolted on nothing, and the machine stalled at step 2. Each click only moved its card to the middle, which put another under the mouse. Space, tried on Lazy Sunday in place of the clicks, bolted on the middle card and not the one pointed at. Moving the mouse by one pixel first makes the click work.

2. **In high contrast, the chosen pace isn't marked, and most of the reel's marks vanish.**
   - Input: forced colors, as in Windows' contrast themes, at 1280 by 800. Look at the title screen. Then build `cottage-b` on a Weekday, look at the reel and pause.
   - Right: the pause card has the pace "that I last chose marked" (TICKET.md), each offer has a mark (README.md), and the lit card can be read.
   - Seen: the three paces look exactly alike, on the pause card and on the title screen, and so do the four rooms. Of the nine marks, only the lit one shows. In the light theme, the lit card's name and its "3 left" can't be seen either.

3. **In a nearly square window about 600 pixels wide, the reel is narrower than one card.** These windows are larger than those in the first review's bug 2, and here the room is in view.
   - Input: a desktop window at 600 by 560 or 560 by 550. Build `cottage-befc`. For the result, let `cottage-b` stall.
   - Right: the lit card can be read in full, and the page doesn't scroll sideways. The tickets ask for that from 320 pixels wide.
   - Seen: a card is 104 pixels wide, and the reel is 65 at the first size and 25 at the second. So the card's arrow and stock are cut off, and no other card shows. At 560 by 550 the result's buttons run off the right edge, and the page scrolls sideways. At 640 by 600 one whole card fits.

### For the owner to decide

- **On a phone, a late tap on the lit card can press "Back up and carry on".** At 390 by 664 on a Weekday, build `bookshop-hldbbdcaaacabbc`, and tap the card's lower left, at (170, 475), just after it stalls. The result went at once, and the machine dropped from step 16 to step 4. So the first review's point about that button can happen by accident.
- **A win isn't saved until about a second after the egg is seen to crack.** Build `cottage-befcaecbaacbcaabdfddcgbbdbdfadgcacdfcda`, and pause as the egg lands in the pan, at "Step 40 of 40". "Change room" asks its usual question, and then there's no record.
- **A friend's link replays in silence,** even after a click on the page, though Mute is off. Pressing Mute twice starts the sound.
- **P doesn't pause on a Russian keyboard layout,** where that key types "з". The Pause button is the only way.
