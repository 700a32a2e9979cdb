# Reviews

## 2027-01-08, at 7c485c4

I found two bugs, both in the layout on small screens, and none in the story, the paint or the hands.

### Bugs

**1. On a phone on its side, Pause lies over the third name, and takes its touches.**

- Input: a touch screen of 568 by 320. In a test, call `tab.add_touch_screen()` before `tab.visit("/")`. Go on to the third choice, and touch the last letters of "Gallimimus", at (394, 279).
- Right answer: the Gallimimus is chosen. README.md says that a name chooses its animal, and that from 320 to 1280 pixels wide the small buttons cover nothing.
- What it did: it paused the story, and chose nobody. The name's button runs from x = 340 to 406, and Pause starts at 384. At the fourth choice, Pause covers 10 pixels of the Ankylosaurus's button.
- It happens with a mouse too, in a window that's wider than it's tall and under about 540 pixels wide. At 500 by 490, a click on the very middle of the Gallimimus's button paused the story. I went on, and the Styracosaurus took the pebble. At 480 by 320 a name is covered at all four choices.
- The caption is squeezed on the same screens. At the end, on the touch screen of 568 by 320, "This is what the pebble paid for" is a narrow column that runs up over the miniature and onto the wall. The line under it runs 60 pixels off the bottom. Looking back, the title lies over the miniature and the count of specks is cut off.

**2. On a narrow upright phone, "Find another pebble" runs off the screen.**

- Input: a touch screen of 320 by 568. Let the story end.
- Right answer: the whole button shows. The ticket and README.md both have the buttons fitting a screen 320 pixels wide.
- What it did: the button starts 39 pixels left of the screen, and reads "d another pebble". At 344 wide it loses 15 pixels, and at 360 it just fits. With a mouse it fits at 320.
- At 320 by 454, which is about what a browser's bars leave of that screen, every button in that row also loses its bottom 11 pixels, and the wall its top 17.

### For the owner to decide

- Nothing is saved, as README.md says. So a reload loses up to thirteen minutes of choices and hands, with no warning.
- Holding P down turns the pause on and off with each repeat of the key, so a long press may end either way.
- The miniature can be a second of the story behind the wall, and stays so while the story waits.

### What I tried

- **Every pebble that a load can give.** Seeds 0 to 1,000,099, with each of the twelve hosts, in a native build of the planning code. Every plan could be paid for, and every scene had a place for a hand. The child's scene had three of its 81 sets of clouds for each seed.
- **1,500 whole stories,** in the same way. All ended. In half of them I asked for a hand at the first moment of every scene. Each of those 15,750 had its twelve strokes, and the slowest took 4.9 seconds. In the rest, the button never dimmed more than 1.9 seconds before a scene's last speck.
- **Pictures of three whole murals** in Chromium, with all twelve hosts, and hands left early, late and in the last vein. Each hand was plain to see and clear of the animals. The arch reads as stone. A shadow that's walking out is hidden by all the paint, so a hand makes no difference to it.
- **The controls:** a press in a pause, Caps Lock, keys after the focused button dims, the slider by keys, a drag and a pinch, double clicks on the whole mural and on "Find another pebble", and losing the GPU. Only the held key was odd.
- **The layout,** at 28 sizes with a mouse and 18 with a touch screen, at each choice, looking back, in the whole mural and at the end.
- **The proofs.** In a scratch copy I made a shake leave a hand, made a press leave none, put a Tyrannosaurus in every dinosaur's scene, and shrank the box round a round stroke to a point. `stet prove` passed with all four. None of them is in the program, but README.md said more than the claims do.

All of it was on Chromium's software GPU, and the touch screen was emulated.

## 2027-01-08, again, at 2349572

The code is as it was, so the two bugs above are still open. I looked where that review didn't, and found two more. Few people will meet either, and neither harms the mural.

### Bugs

**3. If the GPU goes away while a finger is on the wall, the wall takes no more taps until a reload.**

- Input: a touch screen of 390 by 664, paused at the first choice. Keep a finger on the wall until "This page needs WebGPU." shows, which is about two seconds after the GPU goes. Lift it, wait for the picture to come back, and touch the Stegosaurus. In a test, that's:

      tab.finger_down(css("#wall"), 100.0, 30.0); tab.lose_gpu(missing_for: 5s); wait(3s)
      tab.finger_up(); wait(7s)
      tab.finger_down(css("#wall"), 285.0, 155.0); tab.finger_up()

- Right answer: "Stegosaurus comes down to the water", since README.md says that a touch on a passing shadow chooses it. That's what happens if no finger was down when the GPU went.
- What it did: it chose nobody, then or at a second touch. A touch on a scene in the whole mural did nothing, and a drag of 300 pixels moved the wall 57 units in place of 114. The shadows still took no touch after "Find another pebble".
- With a mouse button held in the same way, the wall then follows the mouse with no button down, until the next click.

**4. In a light high-contrast theme, the four small buttons are black on black.**

- Input: Chromium at 1280 by 720, with `forced-colors: active` and `prefers-color-scheme: light`, as a light contrast theme on Windows gives. Look at the buttons while the first scene is being painted.
- Right answer: Pause, Hurry, the whole mural and "Leave a handprint" can be seen, as they can in the dark contrast theme. Only the hand's brightness tells when one can be left.
- What it did: their icons and borders are pure black on the page's #1d1714, which is a contrast of 1.2 to 1. The caption, the names and "Find another pebble" stay readable.

### For the owner to decide

- On a touch screen, a swipe to the right that starts on the round window, on the caption or 9 pixels under the miniature can be taken as the browser's Back, and leave the page. Forward brought the mural back when I'd come from an ordinary page. When I'd come from about:blank, it began a new pebble.
- On a 4:3 screen, the round window hides animals in the scene that's being watched. At 1366 by 1024 it covers the calf's legs and tail in "Guarding the calf", and two fish in "Fishing".
- Hurry runs the choice out in 4 seconds, where README.md speaks only of 16.
- A hand that's asked for at a scene's first moment can take just over README.md's five seconds. That was 5 hands in 504,000, in a native build of the story. The slowest took 5.13 seconds, in the twentieth scene of seed 608,708, with the first name chosen each time and a hand in every scene.

### What I tried

Most of this was on the site that `stet build` makes, under its content policy, with Chromium's own mouse, key and touch events.

- **The moments between scenes.** I looked at 120 pictures of the twelve hosts and the child as they pass, come down, take the pebble, walk and part with it. Nothing was out of place.
- **Every host in every scene that it can have before its parting,** which is 48 pictures, over twelve pebbles. Each had a hand from the pale vein, which was plain to see and clear of the animals.
- **About 15,000 random keys, clicks, touches and drags,** at three sizes and through dozens of endings, with frames from 4 ms to 5 seconds apart. Nothing panicked or hung. For the touches, I turned the Back gesture off once I'd met it.
- **A whole story at 60 frames a second, and four more pebbles after it.** Frames took no more of the processor at the end than at the start, and the page's heap didn't grow. I didn't measure the GPU's memory.
- **Odd screens:** resizing in mid-scene from 1 by 1 to 9000 by 300, densities from 0.25 to 3, a very wide wall, larger fonts, and both contrast themes.
- **Odd input:** two fingers, a canceled touch, a long press, two mouse buttons at once, a release outside the window, the wheel with Shift and Ctrl, the order of Tab, and a held Enter on a name and on "Back to now".

The GPU was Chromium's software one, and the touch screen, the lost GPU and the contrast themes were emulated. I didn't go over the proofs again.
