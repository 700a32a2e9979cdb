# Reviews

## 2027-01-08, at 7c485c4

I found two bugs, both in the layout on small screens, and none in the story, the paint or the hands.

### Bugs

**1. On a phone on its side, Pause lies over the third name, and takes its touches.**

- Input: a touch screen of 568 by 320. In a test, call `tab.add_touch_screen()` before `tab.visit("/")`. Go on to the third choice, and touch the last letters of "Gallimimus", at (394, 279).
- Right answer: the Gallimimus is chosen. README.md says that a name chooses its animal, and that from 320 to 1280 pixels wide the small buttons cover nothing.
- What it did: it paused the story, and chose nobody. The name's button runs from x = 340 to 406, and Pause starts at 384. At the fourth choice, Pause covers 10 pixels of the Ankylosaurus's button.
- It happens with a mouse too, in a window that's wider than it's tall and under about 540 pixels wide. At 500 by 490, a click on the very middle of the Gallimimus's button paused the story. I went on, and the Styracosaurus took the pebble. At 480 by 320 a name is covered at all four choices.
- The caption is squeezed on the same screens. At the end, on the touch screen of 568 by 320, "This is what the pebble paid for" is a narrow column that runs up over the miniature and onto the wall. The line under it runs 60 pixels off the bottom. Looking back, the title lies over the miniature and the count of specks is cut off.

**2. On a narrow upright phone, "Find another pebble" runs off the screen.**

- Input: a touch screen of 320 by 568. Let the story end.
- Right answer: the whole button shows. The ticket and README.md both have the buttons fitting a screen 320 pixels wide.
- What it did: the button starts 39 pixels left of the screen, and reads "d another pebble". At 344 wide it loses 15 pixels, and at 360 it just fits. With a mouse it fits at 320.
- At 320 by 454, which is about what a browser's bars leave of that screen, every button in that row also loses its bottom 11 pixels, and the wall its top 17.

### For the owner to decide

- Nothing is saved, as README.md says. So a reload loses up to thirteen minutes of choices and hands, with no warning.
- Holding P down turns the pause on and off with each repeat of the key, so a long press may end either way.
- The miniature can be a second of the story behind the wall, and stays so while the story waits.

### What I tried

- **Every pebble that a load can give.** Seeds 0 to 1,000,099, with each of the twelve hosts, in a native build of the planning code. Every plan could be paid for, and every scene had a place for a hand. The child's scene had three of its 81 sets of clouds for each seed.
- **1,500 whole stories,** in the same way. All ended. In half of them I asked for a hand at the first moment of every scene. Each of those 15,750 had its twelve strokes, and the slowest took 4.9 seconds. In the rest, the button never dimmed more than 1.9 seconds before a scene's last speck.
- **Pictures of three whole murals** in Chromium, with all twelve hosts, and hands left early, late and in the last vein. Each hand was plain to see and clear of the animals. The arch reads as stone. A shadow that's walking out is hidden by all the paint, so a hand makes no difference to it.
- **The controls:** a press in a pause, Caps Lock, keys after the focused button dims, the slider by keys, a drag and a pinch, double clicks on the whole mural and on "Find another pebble", and losing the GPU. Only the held key was odd.
- **The layout,** at 28 sizes with a mouse and 18 with a touch screen, at each choice, looking back, in the whole mural and at the end.
- **The proofs.** In a scratch copy I made a shake leave a hand, made a press leave none, put a Tyrannosaurus in every dinosaur's scene, and shrank the box round a round stroke to a point. `stet prove` passed with all four. None of them is in the program, but README.md said more than the claims do.

All of it was on Chromium's software GPU, and the touch screen was emulated.
