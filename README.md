# Forty Steps to Breakfast

This is a game in which you build a chain-reaction machine while it runs, so that the egg cracks on exactly the fortieth step.

An alarm clock rings, and that's step 1. Each device takes one action (a roll, pull, puff, drip, spark or ring) and makes another. While one runs, the devices that could follow it flick past on a reel, and a press bolts one on. There are 24 to choose from, each in a stock of two or three, and the room fills up as you go. Step 40 has to be the mallet over the egg. The whole machine then replays in one shot, and you can copy a link that replays it for a friend.

## Starting it

The game is a web page that's written in Stet, and it needs Node 22.15 or later. Run this in the project's folder, and then open <http://127.0.0.1:8080>.

    stet run --watch

Stet's pages are experimental, and this one has only been tried in Chromium.

## Playing it

You can choose from three rooms, a hotel with 999 more, and three paces. For a first game, try this:

1. Choose "Lazy Sunday", so that the machine waits for you, and press "Set off the alarm". The top bar says "Step 1 of 40", and the reel offers eight ways to take the alarm's ring.
2. Press → until a Cat is lit. A ghost in the room shows where it would stand.
3. Press Space to bolt it on. The cat kicks a marble, which is step 2, and the reel now offers devices that take a roll.
4. Press Backspace to unbolt it. You're back at step 1.
5. Press H. The hen lights her pick, and leaves tracks for steps 2 to 6. If you go on following her, you'll win.

To watch a win, open <http://127.0.0.1:8080/?machine=cottage-befcaecbaacbcaabdfddcgbbdbdfadgcacdfcda>.

| To | Press |
|-|-|
| Bolt on the offer that's lit | Space, the big button, or its card |
| Bolt on any offer | A mouse's click on its card |
| Steer the reel, and stop it flicking | ← and →, or a finger's tap on a card that isn't lit |
| Unbolt the last device | Backspace |
| Ask the hen for the next five steps | H |
| Pause, or change pace | P |

At the two faster paces, the machine stalls if you don't choose in time. A win with no help earns a ★.

## What's proved, and what's only tested

It's proved that devices connect, fit and are in stock, that nothing which fits is held back, that the step count and the replay are true to the machine, that the clock is fair, and that records and mornings are earned. That holds for every game and every machine, including one that's read from a link. [The rules](#the-rules) below say just what's proved, subject by subject.

Nearly all that the page itself does is only tested. It passes on your moves and the date, runs the clock, draws the answers, and saves records and mornings. The drawings were checked by eye, and nobody has listened to the sounds.

The proofs also stop here:

- The one proof about the page, that backing up asks first, relies on Stet's experimental model of how a page runs.
- They go by the game's clock, which isn't real time.
- They take the catalog and the rooms as they're written or drawn up. That a hotel room's egg is inside it, that its furniture keeps off the egg and the alarm, and that its alarm and mallets work is checked as the page is built.
- They share with the code which squares a part covers and where it sends its action (parts.stet), which is only tested.
- They say nothing about code that panics or never finishes. They assume that `Part.target`, `Part.with_inlet`, `Run.progress`, `Machine.with_part` and `planner.finish` do neither where a claim calls them.

## The code and the tests

    stet prove          # proves the claims
    stet test           # runs the tests, some of them in Chromium
    stet test --scripts # also runs the scripts in test/, with Python 3
    stet release        # writes the site to site/dist

| In site/src | What it has |
|-|-|
| app.stet | The page, and the claim that backing up asks first |
| rules/ | The catalog, the rooms, the machine, time, the game and the hen's search, with their claims and tests. samples.tests has the machines that tests share |
| state/ | What the page knows and does: the screens, the title screen's choices, the moves, the replay, the frame clock, the date and the saves |
| keys.stet, pointer.stet | What a key, a mouse or a finger does |
| sharing.stet | Opening and copying links |
| panels/ | The bar, the reel, the stockroom, the pause card and the other HTML |
| scene/ | The room, the leads between devices and the camera |
| art/ | Each device's drawing, as a function of time |
| page_tests/ | Tests of the whole page, in a file for each subject, which the headings below name. The title screen, sound and random play have files too |

Each panel has a sheet in site/styles, with its look at every size, and page.css has the frame. The scripts in test/ drive Chromium for what a page test can't set or see: the time bar's paint, forced colors and the mouse's middle button.

A link's code names each device by its place among the offers. So a change to the catalog, the rooms or the order of the offers breaks old links, and the machines in showpieces.stet.

The hotel's rooms are drawn up in rules/hotel.stet as the page is built, into a table that's about 19 KB of the download. Drafts that the hen couldn't win were passed over, so a change to her search has to go on winning all 999.

The page uses Stet's look, icons, dialog, toasts, tooltips and shortcuts. It leaves extra/zoomable, because the replay's camera moves by itself and the whole room has to stay in view while you plan. It leaves extra/data_table, because the stockroom is a fixed set of pictures with nothing to sort or filter. The pause card isn't a modal dialog, so that the stockroom's tooltips and the P key still work behind it.

## The rules

A rule in **bold** must always hold, whatever else changes. One that begins with *Proved* has claims behind it. The others are only tested, apart from a few details that were checked by eye. Each heading names the page's tests of its subject, and there are more beside the code in rules/.

### Building (building.tests)

- The room is seen from the side, and has 14 by 8 squares.
- The alarm and the mallet are devices, and both count toward the forty. There's a mallet for each action, so the egg can be reached by any of them, from any side.
- *Proved:* **Every device takes exactly the action that the one before it makes,** and covers the square where that arrives. Nothing follows the crack, and no machine has more than forty devices.
- *Proved:* **Every offer is in stock and fits.** It covers no square of another device or the furniture, and stays inside the room. Unless it's a mallet, it keeps off the egg, and sends its action to a square that's free or is the egg's.
- *Proved:* Until there are forty, any device that takes the action, works, is in stock, fits and doesn't double back is offered, and so is the mallet once the egg is reached. They stay on offer for as long as the last device runs.
- No offer is listed twice or doubles back. That's compared with a slow model, on generated machines.
- *Proved:* **The step count is the number of devices that have fired,** and the story and the step numbers come from a list of just those devices, in order.
- A device fires when the action reaches it. One that's unbolted stops counting, and goes back into stock.

### The reel and its flags (reel.tests)

- *Proved:* A press bolts on the offer that's lit, and nothing else. That's the card that the page says you point at, or else the one in the middle of the reel. The action then takes at least 0.4 seconds to reach it, and nothing is offered meanwhile, so a double press bolts on one device.
- An offer that would lose the game is still offered, with a flag. One with no flag can also turn out to lose.
- *Proved:* "On time!" always has a way to win, which is a finished machine whose devices connect, fit and are in stock. "Too soon" is on just those offers that crack the egg early or lead straight to that. From the choice of step 35 on, every offer has a flag.
- Each step of such a way, or of the hen's route, will be offered to you.
- "Dead end" is never on an offer that could win. That's compared with a search that rules nothing out, over the last seven steps of generated machines and of some that win with nothing to spare. At earlier steps it's tried along a few winning machines, and its measures of space and distance are checked against machines that reached the egg at random.
- Under the reel is one mark for each offer, which is only to look at. It has the picture from its card's flag, or from "Hen's pick", which takes a flag's place. The lit offer's mark is square and outlined.

### Mouse and finger (mouse_and_touch.tests)

- A mouse lights a card by moving on it, and one that's at rest lights nothing. Its click bolts on the card that the main button went down on and no other, even if the reel moves meanwhile. Dragging off the card cancels the click.
- A finger can't hover, so its tap on a card that isn't lit only brings that card to the middle and lights it.

### The keyboard (keyboard.tests)

- When Tab has put the focus on a button, Space or Enter presses that button and does nothing else. After a click or a tap, Space bolts again. The arrows put the focus back on "Bolt it on".
- A key that's held down counts once, apart from the arrows, which go on steering.
- Tab reaches every tooltip.

### The clock (clock.tests)

- *Proved:* A machine stalls just when the time for a choice runs out. The alarm waits for a choice at any pace, and so does any device on a Lazy Sunday. Steering and pointing change nothing but the reel. Once a device has been bolted on, no time is given back without a help or a new device.
- A choice has time for each offer to be lit, and some to spare. The time bar turns from green to red for the last 30%.
- The clock waits until the action has reached a new device. It stops during a pause, while the tab is hidden, and while the hen or the browser asks you something.

### Pausing (pausing.tests)

- Pausing is free, and the page takes no moves meanwhile.
- While the machine runs on a Weekday or Late for work, a pause hides the devices, the ghost, the hen's tracks and the offers, from screen readers too. The step count and the stockroom stay, but no rack is picked out, since that would point to the offers.

### Changing pace (changing_pace.tests)

- The pause card has the three paces, with the one that you last chose marked, and "Start over" and the title screen have that one too. Shift+Tab goes to them, and the arrows choose one.
- *Proved:* **Choosing a pace leaves the machine as it was,** and the lit offer and the helps too.
- **Choosing a pace never ends the pause.**
- *Proved:* Before the game's first device, a new pace takes over at once. Unbolting back to the alarm doesn't bring that back. After the first device, the old pace and its time go on until you bolt on another or back up. The pace never changes unless you choose another.
- Until the new pace takes over, the card says so, as in "Weekday from the next step.", and a pause hides what it hid before. Choosing the old pace again cancels the change.

### The hen (hen.tests)

- *Proved:* Her tracks are the next steps of her route, which is checked on every search to continue your machine and end in breakfast. She never sends you back past where you left her last route, or past a step that her search finds a route from.
- Her search can miss a route, so she may advise taking many devices off a machine that could still win.
- After you decline her advice, a card that the mouse had lit stays lit until you point or steer again. Her last route is still the last one that she showed you, and the page reminds her of it when you next ask.

### Endings (endings.tests)

- *Proved:* A finished run is a win just when the egg cracked on step 40. Each of the four ways to lose is told from the others too.

### Carrying on after a loss (carrying_on.tests)

- "Back up and carry on" sets a lost machine going again from the hen's step, with her tracks. She asks first if that's earlier than the last step that has offers, which is the step that stalled, or after any other loss the step before the last. Nothing comes off until you answer.
- "Carry on regardless" goes on from that last step with the full time and no new tracks. Whatever you answer, her notice names the step.

### Asking before a machine is lost (confirmations.tests)

- *Proved,* for every button and key: **Backing up takes off more than one device only after a yes** to the question that's asked for that step.
- Once a device has been bolted on, **the page asks before it takes the machine apart for a new game,** and the browser asks before it leaves the page.

### Helps and records (records.tests)

- *Proved:* Backing up and declining the hen's advice each count as exactly one help, and no device comes off without one. Declining changes nothing else in the game.
- You back up when you unbolt a device, take the hen's route or carry on after a loss, which is one help together with your answer to her. Dismissing her is the same as "Carry on regardless".
- The browser remembers the fewest helps that you've won with, for each room and pace, even from two tabs. Each of the hotel's rooms has its own.
- *Proved:* Only a win sets a record, under its own room and the slowest pace that it was played at, and with the helps that the game counted. A later game never makes a record worse.
- *Proved:* A pace doesn't count as played at if it never took over, was left before the first device, or came in only with the winning mallet. After the alarm, no choice had more time on the clock than the record's pace allows, though backing up starts the time again.

### The replay (replay.tests)

- *Proved:* **A replay keeps the devices' order.** It's of the machine that it was given, it never runs backward, and no device starts until every earlier one has finished. No step is skipped, even with a second between frames. It's over within 46 seconds of play, and not before every device has finished.
- The camera keeps the running device in view.

### Links (links.tests)

- A link gives back the machine that it was made from, as `?machine=hotel9-…` does in the hotel's room 9. It's shown in full if the browser won't copy it.
- "Invite a friend" copies a link such as `?room=9`, which only chooses that room. If a link has a machine too, only the machine counts.

### The hotel (hotel.tests)

- Each of its rooms, 1 to 999, has its own furniture on 8 to 16 squares besides the bed, its own place for the egg at least four columns right of the alarm, and three devices out of order, which take three different actions. No two have both their furniture and their egg on the same squares.
- At least a third have the egg on a shelf. That's furniture, and takes the two squares under the stand, so the egg can't be reached from below.
- **A number is the same room in every browser, on every day and in every later version.** A test compares all 999 with a fingerprint.
- **Every room can be won, and following the hen from the alarm wins it.** That's tried in all 999, and the three other rooms can be won too.
- *Proved:* **A device that's out of order is never offered, advised or replayed,** since no machine has one, **and no flag counts on it.**
- Today's room goes by your own calendar, and 1 January 2027 is room 1.
- *Proved:* Each day has the next room, and 999 is followed by 1.
- Switching to Hotel picks today's room, and until then its card shows that room's record. "Room number" takes any other, and the number never changes by itself.
- A number is written in digits, and the field ignores spaces round it and zeros before it. While it holds anything else, the picture stays on the last room, and no record is shown.
- The title screen shows a hotel room with only its alarm, and names what's out of order.

### Mornings (mornings.tests)

- *Proved:* You earn a morning just by winning the room of the alarm's day, at any pace and with any help. It counts once, and no later game takes it away. Your run is the number of mornings without a gap up to today, or else up to yesterday.
- The alarm's day is the date on which you set it off. "Start over" sets off a new alarm, and "Back up and carry on" doesn't.
- The title screen shows your run, and counts mornings from two tabs. One whose date is still to come, as after a flight west, joins the run on that date.

### Layout (layout.tests)

- **While you can choose, no button or notice covers a button or a card,** nor a mark or the time bar. That's tried at 63 sizes from 320 by 200, by touch and by mouse, with seven notices up. In the hotel the top bar stays in view, so what you scroll up passes under it, as it would past the window's edge.
- During a choice on a phone, notices lie over the top of the room. On a phone on its side, the three buttons share a row if there's no height for two.
- Nothing on a card covers anything else, and nothing covers the pause card on a small phone.

### High contrast (test/high_contrast.py)

- With forced colors, no words vanish. The chosen room and pace, the lit mark and the beads that have fired are filled in, and the lit card is outlined. The rack that's wanted now has a solid border, and the next one's is dashed. That's tried in Chromium's emulation, light and dark, and not in Windows.

## Limits

Machines aren't saved, only records and mornings. A phone may drop a tab without asking, and a winning machine lasts only if its link was copied.

- In a small window that's a little wider than it's tall, such as 412 by 400, the room, its notices and the pause card are too narrow to read. At 320 by 200 they're gone, and the page scrolls sideways.
- In a nearly square window about 600 pixels wide, the reel is narrower than a card, and the result may scroll sideways.
- At 320 by 568 the pause card covers most of the room, even on a Lazy Sunday.
- On a touch screen at 320 by 568, the workbench's buttons run below the fold.
- The hen's question and the browser's stop the clock and hide nothing, and the browser's is free. So a ★ doesn't show how long you really had to think.
- After a win at mixed paces, the result doesn't name the pace that the record went under.
- A win is saved about a second after the egg is seen to crack, so leaving before then loses its record.
- A double press of Space on "Set off the alarm" also bolts on the first offer.
- A link that's cut short replays the shorter machine, with no warning.
- A friend's link replays in silence until Mute is pressed twice.
- P doesn't pause on a keyboard layout that has no P, such as Russian. The button does.
