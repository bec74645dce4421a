# Reviews

## 2027-01-09, at b918a81
I read the code and the claims, and tried the page in Chromium with a software GPU, and the whole crowd on the CPU. I found two bugs, both in the controls. I saw none of the brief's rules on partners, shouts or ribbons broken.

### Bugs
**1. A drag that's pressed on the picked player can take someone else.** This gets in the way of leading a Chase about, which is what a gift is for.
- **Input:** in a test's tab of 640 by 400, at 10 frames a second, wait 100 ms, click Chase and tap (320, 190). Wait 10 s, click Pick, and tap (320, 190). Wait 300 ms, click "Give them a ribbon", and wait 1.2 s. Yuki T, no. 44,910, has the ribbon, and their ring is at (279, 191). Press there, wait 300 ms, and move to (100, 280).
- **Right answer:** the drag leads Yuki T. README.md says that a drag which "begins on the picked player's ring or within a fingertip of them" takes that player.
- **What it did:** it let Yuki T go, and took Quinn A, no. 17, who has no ribbon. With a wait of 500 ms it took Wren A, no. 23. With none, or 200 ms, it kept Yuki T.

**2. In a window 960 pixels wide, the card's × can be under another button.** That's half of a screen of 1920. The widths at which it happens will depend on the fonts.
- **Input:** in a window of 960 by 600, press 1 and wait until everyone hides. Press `+ + + + + p 0`, and again, until the card is short enough to sit beside the heading. One such card is "Milo E no. 201. Hides behind Ivo A, away from Cleo A. Nobody depends on them." Click the middle of its ×.
- **Right answer:** the player is let go, since that's the button's job.
- **What it did:** the × was drawn under "Shout automatically", so the click turned the lessons on, and the player stayed picked. Of 16 more picks, the × was covered for 4, and for 3 of those by "How to play". The one card that I tried at other widths was clear at 950 and at 961. In windows from 568 to 844 wide, the corner buttons can overlap the top edge of the × too.

### For the owner to decide
README.md names each of these, and I saw each happen.
- **Should a gift cross a chalk line?** The ticket gives the nearest ribbon at any distance. Today a player whose court has none gets none, and the card says why. So a teacher can't lead a Chase in that court.
- **Should the count of snatches show beside the card?** The ticket's case 3 has the count go up while the player is held, but the card hides it until they're let go.
- **Should the lines outlast a lost GPU?** The game starts again without them, and no notice says why.
- **May a Chase leave stragglers?** Shouted in the cloud at (110, 50), it took 27 seconds to reach everyone. From four other places it took 6 to 9.
- **May the crowd lurch every two hours?** The cloud's average speed jumped from 3 meters a second to 19, with no shout.

### Tried, with nothing wrong
- **Gifts:** the ticket's case 3, with four players and four corners. Each kept the ribbon for 3.0 to 7.1 seconds. R with Caps Lock, and Enter held on the card's button.
- **Lines:** each rule shouted in a half or a quarter of a finished shape, and then the lines rubbed out. Strips of 8 and 40 meters. No group stayed out of earshot, though README.md allows it.
- **Dependents:** those who light up, against a plain search, among random lines and rules.
- **The page:** 200 random keys, the help opened during a drag, the GPU lost during a drag, and three hours of lessons in a hidden tab. The card in 13 windows from 320 to 1280 pixels wide, and a line drawn by finger on a phone.

I couldn't try a real GPU.

## 2027-01-09, a second look, at 4cfadc7
I looked where the review above didn't: each rule's later forms, long games, a window that changes size, and the built site with Chromium's own mouse and key events. I found four bugs, and the last two are small.

### Bugs
**1. In Hide's streams, over a quarter of the crowd isn't hiding.** Hide is the game's title rule, and every second Hide makes streams.
- **Input:** in a new `World` on the CPU, advanced by 0.1 s at a time, shout Hide at (0, 0) and play 12 s. Shout it there again, and play 12 s. Count the hidden as the test "those who hide have their first partner between them and their second" does.
- **Right answer:** over 90,000. README.md says that some seconds after Hide, "over nine players in ten stand where the rule says".
- **What it did:** 98,741 were hidden after the first shout, but only 71,996 after the second, which everyone had heard. 24,000 stood between their two partners themselves, on the wrong side of the one that they're to hide behind. It doesn't settle: in other runs it was 71,000 to 74,000 for 90 s, and at 60 frames a second too.
- Triangle misses the same promise, but narrowly. By its own test's measure, each of its six forms swung between 88,000 and 93,000 over a minute.

**2. Zoomed in, turning a phone or resizing the window throws the view onto other ground.**
- **Input:** in a test's tab of 390 by 760, at 10 frames a second, wait 100 ms, click Triangle, tap (195, 360) and wait 12 s. Press + 3 times, Up 16 times and Left 12 times. Click Pick, tap (195, 380) and wait 1.2 s. Suki G, no. 326, is near the middle, with their 510 dependents lit. Resize to 760 by 390.
- **Right answer:** the same ground stays in the middle, since nobody moved the view. No document promises that, but zoom.stet says that the view "survives a change of size".
- **What it did:** it showed another lace, with neither Suki G nor any of their dependents in the window. A small change does it too. At the closest zoom on the top left lace, widening a window from 640 to 720 pixels lost the picked player.

**3. A shout that nobody hears can cancel the one before.**
- **Input:** in a test's tab of 640 by 400, at 10 frames a second, wait 100 ms and click Midway. Tap (80, 94), which is just outside the cloud. Wait 300 ms, tap (20, 300), which is far from everyone, and wait 10 s.
- **Right answer:** all 100,000 follow Midway, as they do without the second tap. README.md says that "a shout that nobody is near changes nothing", and that "one that nobody hears doesn't stop the one before".
- **What it did:** all 100,000 still wandered. On the CPU it happened with gaps of up to half a second. README.md's "one call in each court" allows this, so it may be those two sentences that should change.

**4. Holding Esc to close the help lets the picked player go too.**
- **Input:** press P and then `?`. Hold Esc until it repeats once.
- **Right answer:** the player stays picked. README.md says that "the press that closes the help does nothing else".
- **What it did:** the help closed, and at the repeat the player was let go.

### For the owner to decide
README.md names or allows each of these, and I saw each happen.
- **May over half of a court miss a shout?** The review above found no such court, but here's one. Shout Triangle at (0, 0), wait 15 s, and draw a line along y = −70. Shout Triangle again at (106, −92). A minute later only 3,994 of that court's 9,455 players had heard, and the buttons can't show it, since the rule is the same. In a Midway with a line along y = −90, a Triangle missed 98 of 928 for as long.
- **Should shouting Chase end a drag?** Drag a player, and with the button still down press R and then 4. The key changes the tool, so the next move of the pointer drops the player. No drag leads them until Pick is chosen again. The help says to give a ribbon and "then drag them to lead a Chase about", and doesn't mention the tool.
- **Should dependents follow a drag in a Chase?** I led captain no. 1 toward a corner for 3 s. 16,667 players were lit, and the drag moved none of them by as much as a meter.

### Tried, with nothing wrong
- **Spreading, with no lines:** 44 shouts, from both of Hide's forms, all six laces and all six capes. Each reached everyone, the slowest in 18 s. None of 180 shouts beside a ribbon's holder or a cape's tail went unheard.
- **Long games:** seven rounds of the lessons' rules, each of which reached everyone in its 24 s. Two minutes of each cape, in which nobody kept a ribbon for over 7.1 s. A minute of each of three Midways, with 99,808 or more in place.
- **The built site:** a digit typed with Shift, as on a French keyboard, and one from the number pad. Right and middle clicks, which don't shout. A line's drag that ends on the tools, outside the window, or with both buttons down.
- **Notices:** eight refused lines in a row show three notices, which soon go.

I couldn't try a real GPU either.
