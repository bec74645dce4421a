# Reviews

## 2027-01-09, at b918a81
I read the code and the claims, and tried the page in Chromium with a software GPU, and the whole crowd on the CPU. I found two bugs, both in the controls. I saw none of the brief's rules on partners, shouts or ribbons broken.

### Bugs
**1. A drag that's pressed on the picked player can take someone else.** This gets in the way of leading a Chase about, which is what a gift is for.
- **Input:** in a test's tab of 640 by 400, at 10 frames a second, wait 100 ms, click Chase and tap (320, 190). Wait 10 s, click Pick, and tap (320, 190). Wait 300 ms, click "Give them a ribbon", and wait 1.2 s. Yuki T, no. 44,910, has the ribbon, and their ring is at (279, 191). Press there, wait 300 ms, and move to (100, 280).
- **Right answer:** the drag leads Yuki T. README.md says that a drag which "begins on the picked player's ring or within a fingertip of them" takes that player.
- **What it did:** it let Yuki T go, and took Quinn A, no. 17, who has no ribbon. With a wait of 500 ms it took Wren A, no. 23. With none, or 200 ms, it kept Yuki T.

**2. In a window 960 pixels wide, the card's × can be under another button.** That's half of a screen of 1920. The widths at which it happens will depend on the fonts.
- **Input:** in a window of 960 by 600, press 1 and wait until everyone hides. Press `+ + + + + p 0`, and again, until the card is short enough to sit beside the heading. One such card is "Milo E no. 201. Hides behind Ivo A, away from Cleo A. Nobody depends on them." Click the middle of its ×.
- **Right answer:** the player is let go, since that's the button's job.
- **What it did:** the × was drawn under "Shout automatically", so the click turned the lessons on, and the player stayed picked. Of 16 more picks, the × was covered for 4, and for 3 of those by "How to play". The one card that I tried at other widths was clear at 950 and at 961. In windows from 568 to 844 wide, the corner buttons can overlap the top edge of the × too.

### For the owner to decide
README.md names each of these, and I saw each happen.
- **Should a gift cross a chalk line?** The ticket gives the nearest ribbon at any distance. Today a player whose court has none gets none, and the card says why. So a teacher can't lead a Chase in that court.
- **Should the count of snatches show beside the card?** The ticket's case 3 has the count go up while the player is held, but the card hides it until they're let go.
- **Should the lines outlast a lost GPU?** The game starts again without them, and no notice says why.
- **May a Chase leave stragglers?** Shouted in the cloud at (110, 50), it took 27 seconds to reach everyone. From four other places it took 6 to 9.
- **May the crowd lurch every two hours?** The cloud's average speed jumped from 3 meters a second to 19, with no shout.

### Tried, with nothing wrong
- **Gifts:** the ticket's case 3, with four players and four corners. Each kept the ribbon for 3.0 to 7.1 seconds. R with Caps Lock, and Enter held on the card's button.
- **Lines:** each rule shouted in a half or a quarter of a finished shape, and then the lines rubbed out. Strips of 8 and 40 meters. No group stayed out of earshot, though README.md allows it.
- **Dependents:** those who light up, against a plain search, among random lines and rules.
- **The page:** 200 random keys, the help opened during a drag, the GPU lost during a drag, and three hours of lessons in a hidden tab. The card in 13 windows from 320 to 1280 pixels wide, and a line drawn by finger on a phone.

I couldn't try a real GPU.
