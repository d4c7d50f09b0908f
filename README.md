# Forty Steps to Breakfast

Build a chain-reaction machine while it runs, so that the egg cracks on exactly the fortieth step.

An alarm clock rings, and that's step 1. Each device takes one action (a roll, pull, puff, drip, spark or ring) and makes another. While one runs, the devices that could follow it flick past, and a press bolts one on. There are 24 to choose from, each in a stock of two or three, and the room fills up. Step 40 has to be the mallet over the egg. The whole machine then replays in one tracking shot, and you can copy a link that replays it for a friend.

| To | Press |
|-|-|
| Bolt on the offer that's lit | Space, the big button, or its card. On a touch screen, a tap on any other card lights it and brings it to the middle |
| Bolt on any offer | A mouse's click on its card |
| Steer the reel, and stop it flicking | ← and →, which also put the focus back on "Bolt it on" |
| Unbolt the last device | Backspace |
| Ask the hen for the next five steps | H |
| Pause, or change pace | P. On the card, Shift+Tab goes to the paces, and the arrows choose one |

A mouse lights a card by moving on it, and one that's at rest lights nothing. Its click bolts on the card that the button went down on and no other, even if the reel moves meanwhile. Dragging off the card cancels the click.

When Tab has put the focus on a button, Space presses that button and does nothing else. After a click or a tap, it bolts again. A key that's held down counts once, apart from the arrows, which go on steering.

There are three rooms, a hotel with 999 more, and three paces. On a Lazy Sunday the machine waits for you, and otherwise it stalls if you don't choose in time. The time bar turns from green to red for the last 30%. The browser remembers the fewest helps that you've won with, for each room and pace.

It's written in Stet, whose pages are experimental, and it has only been tried in Chromium.

    stet run --watch    # serves it at http://127.0.0.1:8080
    stet test           # needs Node 22.15 or later, and Chromium
    stet test --scripts # also looks at pictures of the time bar and of high contrast, with Python 3
    stet prove
    stet release        # writes the site to site/dist

## The hotel

Each of its rooms, 1 to 999, has its own furniture on 8 to 16 squares besides the bed, its own place for the egg at least four columns right of the alarm, and three devices out of order, which take three different actions. At least a third have the egg on a shelf. No two have both their furniture and their egg on the same squares.

- **Today's room** goes by your own calendar. 1 January 2027 is room 1, each day has the next, and 999 is followed by 1. Switching to Hotel picks it, and "Room number" takes any other. The number never changes by itself.
- **The title screen** shows the room with only its alarm, and names what's out of order.
- **Each number has its own record** at each pace.
- **You earn a morning** by winning the room that was today's when you set off the alarm, at any pace and with any help. It counts once, for the date of that alarm. The title screen shows your unbroken run, if it ends today or yesterday.
- **A link** with `?machine=hotel9-…` replays a machine in room 9. "Invite a friend" copies one with `?room=9`, which only chooses the room. If a link has both, only the machine counts.

These must always hold:

- Every room can be won, and following the hen from the alarm wins it.
- A number is the same room in every browser, on every day and in every later version.
- A device that's out of order is never offered, advised or replayed, and no flag counts on it.

## Changing pace

The pause card has the three paces, with the one that you last chose marked. Choosing one is free, as often as you like, and "Start over" and the title screen have it too.

- **The new pace takes over** when you next bolt on a device, unbolt one, take a route from the hen or carry on after a loss. Until then the old one goes on with the time that was left, a pause hides what it hid before, and the card says "Weekday from the next step." Choosing the old pace again cancels the change.
- **Before the game's first device** it takes over at once, as if you'd picked it on the title screen. Unbolting back to the alarm doesn't bring that back.
- **A win's record goes under the slowest pace that you played at,** so a machine that was built on a Lazy Sunday earns no star on Late for work. A pace that never took over doesn't count, and nor does one that was left before the first device or that came in only with the winning mallet.

These must always hold:

- Choosing a pace never bolts on a device, takes one off or ends the pause.
- A game in which you never change pace plays just as it did before paces could be changed.

## Carrying on after a loss

"Back up and carry on" sets the machine going again from the hen's step, with her tracks. She asks first if that's earlier than the last step that has offers, which is the step that stalled, or after any other loss the step before the last. Nothing comes off and no clock runs until you answer.

"Carry on regardless", or dismissing her, goes on from that last step with the full time and no new tracks. The button and your answer together are one help, and whatever you answer, her notice names the step.

This must always hold:

- The page asks before it takes more than one device off your machine.

## Small screens and high contrast

On a phone on its side, the three buttons share a row if there's no height for two. During a choice on a phone, notices lie over the top of the room.

With forced colors, the chosen room and pace, the lit mark and the beads that have fired are filled in, and the lit card is outlined. The rack that's wanted now has a solid border, and the next one's is dashed.

This must always hold:

- While you can choose, no button or notice covers a button or a card. In the hotel the top bar stays in view, so what you scroll up passes under it, as it would past the window's edge.

## Limits

Machines aren't saved, only records and mornings. The browser asks before a reload or a closed tab loses one, but a phone may drop a tab without asking, and a winning machine lasts only if its link was copied.

- In a small window that's a little wider than it's tall, such as 412 by 400, the room, its notices and the pause card are too narrow to read. At 320 by 200 they're gone, and the page scrolls sideways.
- In a nearly square window about 600 pixels wide, the reel is narrower than a card, and the result may scroll sideways.
- At 320 by 568 the pause card covers most of the room, even on a Lazy Sunday.
- The browser's question about leaving stops the clock for free, and hides nothing.
- A win is saved about a second after the egg is seen to crack, so leaving before then loses its record.
- A double press of Space on "Set off the alarm" also bolts on the first offer.
- A link that's cut short replays the shorter machine, with no warning.
- A friend's link replays in silence until Mute is pressed twice.
- P doesn't pause on a keyboard layout that has no P, such as Russian. The button does.

## Where the brief was silent

- The alarm and the mallet are devices, and both count toward the forty. There's a mallet for each action, so the egg can be reached by any of them, from any side.
- A device counts as a step when the action reaches it, which is at least 0.4 seconds after it's bolted on. Presses do nothing until then, and the clock waits. One that's unbolted stops counting, and goes back into stock.
- The "floor" is a room seen from the side, with 14 by 8 squares. A device fits only if the square that it sends its action to is free too, or is the egg's.
- An offer that would lose the game is still offered, with a flag. An offer with no flag can also turn out to lose, but from the choice of step 35 on, every one is flagged as good or bad.
- Under the reel is a mark for each offer, which is only to look at. It has the picture from its card's flag, or from "Hen's pick", which takes a flag's place. The lit offer's mark is square and outlined.
- The alarm rings until the first choice is made, at any pace.
- Unbolting, an answer from the hen and carrying on after a loss each count as one help. Her answer counts whether you back up, decline or dismiss it, and declining changes nothing else. So a card that the mouse had lit stays lit until you point or steer again, and her last route is still the last one that she showed you.
- Pausing is free. While the machine runs on a Weekday or Late for work it hides the devices, the ghost, the hen's tracks and the offers, from screen readers too. The step count and the stockroom stay, but no rack is picked out, since that would point to the offers.
- The hen sends you back to the latest step that she knows a route from. Her search isn't exhaustive, so there may have been one from a later step.
- The egg's shelf is furniture, and takes the two squares under the stand. So an egg on a shelf can't be reached from below.
- Until Hotel is chosen, its card shows the record for today's room, which is the one that it would pick.
- A room number is written in digits, and the field ignores spaces round it and zeros before it. While it holds anything else, the picture stays on the last room, and no record is shown.
- "Start over" sets off a new alarm, and "Back up and carry on" doesn't. A morning whose date is still to come, as after a flight west, joins the run on that date.
- Once a device has been bolted on, the page asks before it takes the machine apart for a new game, and the browser asks before it leaves the page.

## The rules, and how they're checked

These are proved for every machine, including one that's read from a link, and for every game. The claims are in site/src/rules.

- **Every device takes exactly the action that the one before it makes,** and covers the square where that arrives. Nothing follows the crack, and no machine has more than forty devices.
- **Every offer is in stock and fits.** It covers no square of another device or the furniture, and stays inside the room. Unless it's a mallet, it keeps off the egg, and sends its action to a square that's free or is the egg's.
- **No machine has a device that's out of order.** So none is offered, advised or replayed, and "On time!" never counts on one.
- **Nothing is held back.** Until there are forty, any device that takes the action, works, is in stock, fits and doesn't double back is offered, and so is the mallet once the egg is reached. They stay on offer for as long as the last device runs.
- **A press bolts on the offer that's lit, and nothing else.** That's the card that the page says you point at, or else the one in the middle of the reel. Nothing more is offered for 0.4 seconds, so a double press bolts on one device. That a mouse's click bolts on the card that it lands on, whether or not the mouse has moved, is only tested.
- **The step count is the number of devices that have fired,** and the story and the step numbers come from a list of just those devices, in order.
- **A replay keeps their order.** It's of the machine that it was given, it never runs backward, and no device starts until every earlier one has finished. No step is skipped, even with a second between frames. It's over within 46 seconds of play, and not before every device has finished.
- **A finished run is a win just when the egg cracked on step 40.** Each of the four ways to lose is told from the others too.
- **The clock is fair.** A machine stalls just when the time for a choice runs out on the game's clock. The alarm waits for a choice, and so does any device on a Lazy Sunday. Steering and pointing change nothing but the reel. Once a device has been bolted on, no time is given back without a help or a new device. No device comes off without a help.
- **Choosing a pace leaves the machine, the lit offer and the helps as they were.** Before the first device it takes over at once. After that the old pace and its time go on until you bolt on a device or back up. The pace never changes unless you choose another. That choosing one leaves the game paused is only tested.
- **Backing up and declining the hen's advice each count as exactly one help,** and declining changes nothing else in the game. To back up is to unbolt, take the hen's route or carry on after a loss. That the page counts each of those, and each of her answers, is only tested.
- **Backing up takes off more than one device only after a yes** to the question that's asked for that step. This one is in app.stet, and covers every button and key. That a new game asks before it clears the room is only tested.
- **A record is true.** Only a win sets one, under its own room and the slowest pace that it was played at, and with the helps that the game counted. After the alarm, no choice in that game had more time on the clock than that pace allows, though backing up starts the time again. A later game never makes a record worse.
- **Each day has the next room,** and 999 is followed by 1. That 1 January 2027 is the day of room 1 is only tested.
- **A morning is earned just by winning the room of the alarm's day,** and no later game takes it away. The run is the number of mornings without a gap up to today, or else up to yesterday. That the page passes the right days is only tested.
- **"On time!" always has a way to win,** and "Too soon" is on just those offers that crack the egg early or lead straight to that. From the choice of step 35 on, every offer has a flag.
- **The hen's tracks are the next steps of her route,** which is checked on every search to continue your machine and end in breakfast. She never sends you back past where you left her last route, or past a step that her search finds a route from. Her search can miss a route, so she may advise taking many devices off a machine that could still win. That the page reminds her of her last route is only tested.

The proofs stop here:

- Apart from the one about asking, they don't reach the page itself (session.stet and the views), which passes on your moves, runs the clock, draws the answers, and saves records and mornings. That one relies on Stet's experimental model of how a page runs.
- They go by the game's clock, which isn't real time. It stops during a pause, while the tab is hidden, and while the hen or the browser asks you something. Those questions don't hide the offers, so a ★ doesn't show how long you really had to think.
- A way to win, behind "On time!" or the hen's route, is a finished machine whose devices connect, fit and are in stock. That each of its steps will be offered to you is only tested.
- They take the catalog and the rooms as they're written or drawn up. That a hotel room's egg is inside it, that its furniture keeps off the egg and the alarm, and that its alarm and mallets work is checked as the page is built.
- They share with the code which squares a part covers and where it sends its action (parts.stet), which is only tested.
- They say nothing about code that panics or never finishes. They assume that `Part.target`, `Part.with_inlet`, `Run.progress`, `Machine.with_part` and `planner.finish` do neither where a claim calls them.

These are only tested:

- No offer is listed twice or doubles back. That's compared with a slow model, on generated machines.
- "Dead end" is never on an offer that could win. That's compared with a search that rules nothing out, over the last seven steps of generated machines and of some that win with nothing to spare. At earlier steps it's tried along a few winning machines, and its measures of space and distance are checked against machines that reached the egg at random.
- Each room can be won, and following the hen wins it. That's tried from the alarm in every one of the hotel's 999.
- All 999 have the furniture, the egg and the three broken devices that are described above, and match a fingerprint, so that none can change unnoticed.
- Choosing a hotel room, by date, number or link, and counting mornings across midnight and from two tabs.
- How long each pace allows, and that the reel flicks and lights every offer before time runs out.
- The page counts each kind of help once, so a win is "with no help" only if you never unbolted, had an answer from the hen or carried on after a loss. It saves its records, even from two tabs.
- When the hen asks after each kind of loss, what her question says, and where each answer goes on from.
- The page takes no moves during a pause, and hides what it should.
- The pause card's paces and its line about the next step, by keyboard, mouse and touch, and that "Start over" and the title screen have the last one chosen. Nothing covers the card on a small phone.
- One press of Space or Enter does one thing, on each button of a game, whether Tab, a click or a tap went to it.
- Each offer has exactly one mark, which agrees with its card. Nothing on a card covers anything else.
- During a choice, no button or notice covers a button, a card, a mark or the time bar. That's tried at 63 sizes from 320 by 200, by touch and by mouse, with seven notices up.
- With forced colors, light and dark, what's chosen, lit, fired or picked out can be told from the rest, and no words vanish. That's tried in Chromium's emulation, and not in Windows.
- The time bar's height and color.
- No one click loses a machine, and the browser asks before a reload does.
- Tab reaches every tooltip.
- The camera keeps the running device in view.
- A link gives back the machine that it was made from, and is shown in full if the browser won't copy it.
- What the page draws and says: the counts, the stock, the lit card and its ghost, the flags, the hen's tracks, the order of the replay, each of the five endings, the records, and the layout at several sizes from 320 pixels wide. Limits, above, has sizes where the layout fails.

The drawings were checked by eye. Nobody has listened to the sounds.

## The code

| In site/src | What it has |
|-|-|
| rules/ | The catalog, the rooms, the machine, time, the game and the hen's search, with no vars or views |
| session.stet | The page's state, and what a player can do to it |
| art/ | Each device's drawing, as a function of time |
| scene/ | The room, the leads between devices and the camera |
| panels/ | The bar, the reel, the stockroom and the other HTML |

A link's code names each device by its place among the offers. So a change to the catalog, the rooms or the order of the offers breaks old links, and the machines in showpieces.stet.

The hotel's rooms are drawn up in rules/hotel.stet as the page is built, so every browser gets the same table, which is about 19 KB of the download. Drafts that the hen couldn't win were passed over. The rooms can't change now, so a change to her search has to go on winning all 999.

The page uses Stet's look, icons, dialog, toasts, tooltips and shortcuts. It leaves extra/zoomable, because the replay's camera moves by itself and the whole room has to stay in view while you plan. It leaves extra/data_table, because the stockroom is a fixed set of pictures with nothing to sort or filter. The pause card isn't a modal dialog, so that the stockroom's tooltips and the P key still work behind it.
