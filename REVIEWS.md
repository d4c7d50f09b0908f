# Reviews

## 9 January 2027, of 8790e10

I drove the built page in Chromium, by keys, mouse and emulated touch, at sizes from 320 by 200 to 1280 by 800. No real phone was used. I tried:

- Eight hotel games of random presses, unbolts, losses, advice and changes of pace, with the helps and the pace counted on the side. Every record agreed.
- The hen from the alarm in all 999 rooms. Each time she gave five tracks, within a quarter of a second.
- Her search against the full one, on some 8,900 machines of 34 or 35 steps that could still win. She missed none.
- The first case of the pace ticket by the wall clock, a win with three paces chosen, and its link.
- Double clicks and taps, keys behind a question, odd and shortened links, damaged saves, and storage that's full or blocked.

I found no wrong offer, count or record, and no panic. All three bugs are on small screens.

### Bugs

1. **On a phone on its side, a tap on "Bolt it on" can unbolt a device or ask the hen.**
   - Input: a touch screen at 740 by 280, which is about what a browser's bars leave of a 360-pixel phone. On Lazy Sunday, build `cottage-bef`, which is step 4. Tap the word "Bolt" at (538, 225), and then the word "on" at (610, 225).
   - Right: each tap bolts on the lit offer, as README.md says of the big button. The tickets ask for touch from 320 pixels wide.
   - Seen: "Unbolt" and "Ask the hen" cover the lower 21 of the button's 44 pixels, and cut through its words. The first tap went back to step 3, and the second asked the hen. Either is a help, so the ★ is gone for that game. They cover 14 pixels at 667 by 300, and 7 at the ticket's own 568 by 320, where taps at (366, 265) and (438, 265) did the same.

2. **In a small window that's wider than it's tall, the room and the pause card all but vanish.**
   - Input: a touch screen at 360 by 340 or 412 by 400, as in a phone's split screen. Or 320 by 200, which is a 1280 by 800 window zoomed to 400%. Build `cottage-bef`, and pause.
   - Right: the room can be seen, and the paces and the card's buttons can be read. TICKET.md says "from 320 pixels wide".
   - Seen: at 360 by 340 the room is 37 pixels wide and the card 29, and none of its labels can be read. At 412 by 400 they're 89 and 81, and the card's right side is cut off. At 320 by 200 there's no room or card at all, and the page scrolls sideways.

3. **On a phone on its side, the hen's notice covers the offers while the clock runs.**
   - Input: a touch screen at 844 by 390 or 568 by 320. On Late for work, build `cottage-b`, let it stall and tap "Back up and carry on". At 844 by 390, then tap the lit card a quarter of the way down.
   - Right: the offers can be seen while their time runs, and a tap on the lit card bolts it on.
   - Seen: "The hen has set it going again from step 2." lies across the reel for 4.9 of the choice's 7.8 seconds. At 568 by 320 it hides the cards' pictures, whose arrows say where the action goes. The tap bolted on nothing.

### For the owner to decide

- **"Back up and carry on" can take most of a good machine apart without asking.** On a Weekday, build `bookshop-hldbbdcaaacabbc`, which is step 16, let it stall and press that button. It goes on from step 4, and nothing brings the twelve devices back. Yet the machine could have won, as `bookshop-hldbbdcaaacabbcbababedcacababaabbaaaaaa` does. README.md says that the hen's search isn't exhaustive. When she's asked with H, she does ask before she backs up.
- **The clock can be stopped for free, with nothing hidden.** On Late for work, build `cottage-b` and reload. I left the browser's question about leaving open for 20 seconds and then stayed, and the time bar had only gone from 96% to 92%. The game isn't paused meanwhile, so the machine and the offers stay on the page, and it isn't a help.
- **On a small phone, a pause on Lazy Sunday hides the machine after all.** At 320 by 568 the card covers nearly all of the room, though an earlier ticket says that such a pause "hides nothing".
- **A link that's cut short plays with no warning.** `?machine=cottage-befcaecbaacbcaabdfddcgbbdbdfad`, which has lost its last nine letters, replays a machine of 31 devices under "Someone has built you a machine." Only wins have a link to copy, so the page could tell.
- **A double press of Space on "Set off the alarm" also bolts on the Parrot,** before the offers have been seen, and starts the clock. A double click doesn't.
