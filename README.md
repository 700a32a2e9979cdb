# What the Pebble Paid For

This is a web page to watch and play with. A banded pebble tumbles in the gizzards of five dinosaurs, one after another, and the dust that's worn off it paints a mural of their lives. After about thirteen minutes only its core is left, and a child pockets it.

## Running it

You need Stet, node, and a browser that has WebGPU. In this folder, run:

    stet run

Open http://127.0.0.1:8080. The caption reads "A jagged pebble lies by a river", a Diplodocus swallows it, and the painting begins after about sixteen seconds. Press H to hurry, and W to see the whole mural so far.

The rules also run without a browser. This lists the scenes that pebble number 1 gives an Allosaurus:

    $ stet eval site/src/story/itinerary.stet 'life(1, :green, :allosaurus).map(scene => scene.title)'
    life(1, :green, :allosaurus).map(scene => scene.title) => ["Under the tall trees", "The hunt", "Out with the young", "A cough by the river"]

## What you see

- **The wall** is the large picture, and shows a stretch of the mural. The river, the seasons and the living animals are only light and shadow on it, and pass over the paint without leaving a mark.
- **The round window** shows the pebble close up, as if cut open. Each grain that's knocked off flies out as a speck, and becomes one brushstroke on the wall. On the wall itself, the pebble is far larger than life.
- **The miniature** is the thin bar under the wall. It shows the whole length of the mural, and marks where you're looking. It can be a second behind the wall, and stays so while the story waits.
- **The caption** says what's happening, and gives the date and the stone's size. Four small buttons are beside or below it.

The pebble's 16,800 grains pay for 21 scenes: four for each **host**, which is an animal that carries it, and one for the child. Each life wears through one band, so the lives are ochre, green, red, blue and violet. Fine veins in a band pay for its skies and suns, and a stroke can be laid pale or dark. Grains that a scene's plan doesn't need go to retouching. Each scene is painted behind the tree and the frayed edge of the one before, and a fine stroke may end up behind nearer paint.

## A life

The Diplodocus comes first, and its scenes are always the same. For each later life, three animals pass the river, and you choose one.

| Age | Its hosts, and their own scenes | Its shared scenes |
|-|-|-|
| Green | Allosaurus, The hunt · Brachiosaurus, The highest leaves · Stegosaurus, A tail full of spikes | Under the tall trees · A drink at the falls · Out with the young |
| Red | Amargasaurus, Guarding the calf · Spinosaurus, Fishing · Iguanodon, Up on two legs | The long dry march · A rival · The mountain wakes |
| Blue | Styracosaurus, A wall of horns · Parasaurolophus, The call · Gallimimus, The race | The inland sea · A winter in the north · The lake by moonlight |
| Violet | Tyrannosaurus, The ambush · Triceratops, Locked horns · Ankylosaurus, The club | The first flowers · The nesting ground · A new star |

A chosen life has a shared scene, its host's own, a later shared scene, and its parting with the pebble. The pebble decides which two are shared, whoever is chosen, and the next pebble has another pair in each life. The last life's third is always "A new star". No scene comes twice in a life, or belongs to another species.

## What you can do

| To | Do this |
|-|-|
| Choose the next host | Touch any part of a passing shadow, or its name, which comes with its own scene's title. A right click chooses nobody. |
| Look back at the stone at any age | Drag the wall, turn the wheel, slide along the miniature, or press ← and →. Escape comes back to now, though it first closes any tooltip. |
| Make the specks fly faster | Touch the round window, or press S. |
| Pause, hurry, or see the whole mural | Use the first three small buttons, or press P, H or W. A held key toggles at each repeat. |
| Leave a handprint | Use the fourth, or press M. |
| Start again at the end | Press "Find another pebble". Nothing is saved, so a reload starts again too. |

The story waits while you pause, look back or see the whole mural. A bar shows the 16 seconds that you have for a choice. It waits with the story, and Hurry cuts it to 4 seconds. If it runs out, one animal takes the pebble anyway, and lives just as if it had been chosen. For a moment after you come back to now, you can't choose or find another pebble, so a double click does neither.

### Handprints

Each scene can take one hand, from its first speck until its last two seconds or so. The button is dimmed, and M does nothing, at any other time, and while you look back or see the whole mural. A press in a pause is kept until the story goes on.

A hand costs twelve specks of retouching, and has the one color that's wearing away. It waits for the scene's first forty strokes, which are the host's. It usually takes two seconds, and about five at most: one took 5.13, with seed 608,708.

It goes in the emptiest place that's clear of the animals, the child, the round window and the tree of the scene before. It's dark with a pale edge by day, and the reverse by night. Shadows pass behind it, as they do behind all paint.

### Screens

The page fits any screen that's at least **320 by 454, or 480 by 320, or 640 by 280**, with a finger or a mouse. Every part is whole and covers no other, except that the round window may lie over the wall. On squarer screens, it can hide part of a small animal there. On a small screen the wall and the window give up room, and the words and small buttons never do.

In a contrast theme, the buttons take the theme's colors. One that's on is filled with its highlight, and the dimmed hand is faded and has a dashed edge.

A swipe that begins on the page stays on it. The browser's Back button still leaves, and a pinch off the wall still zooms. No page can stop the phone's own gestures, such as the swipe in from the very edge that means Back.

## What's proved

These hold for the records that the picture is drawn from, with any pebble. The paths are within site/src.

- **All the paint comes from the pebble.** The mural has exactly one stroke for each grain that's gone, in order, and in that grain's mineral (rules/mural.stet).
- **The stone only shrinks.** No grain comes back. With fewer grains every corner is nearer the middle, and with none just the core remains (rules/pebble.stet).
- **Finished scenes stay finished.** They keep exactly their strokes, whatever happens later (rules/mural.stet, story/story.stet and world.stet).
- **No scene is left half painted.** Each spends the next 800 grains, nothing is worn between scenes, and the child pockets only a bare core, after all 21 (story/story.stet).
- **Each chosen host has a life of its own.** Its first three scenes follow the rules under the table in "A life" (story/itinerary.stet).
- **There are no strangers.** A chosen life's host, and every dinosaur that's listed for its scenes, is one of the three that pass the river for it (story/story.stet and story/itinerary.stet).
- **No animal loses a stroke.** Each that's planned for an animal gets a grain, as does all the scenery that's on the wall. The painter paints each in turn, and gives up only retouching for a hand (art/sketch.stet and story/painter.stet).
- **A hand is whole, and a scene has at most one.** Once the story has taken a press, all twelve strokes are painted before the scene dries. They start within twelve specks of the press, or of the fortieth speck if that's later. Time alone never adds one (story/painter.stet and story/story.stet).
- **The stone has one scale in the round window, and one on the wall.** On the wall it's always its present age. In the window, only sliding back changes its age, and never to one that hasn't come (render/window.stet and render/studio.stet).

No proof is about what's drawn, where a stroke goes, or whether the story moves on. Nor is it proved that a scene paints no unlisted species, or that only "Find another pebble" or a reload puts a mural away.

Two more rules are **checked as each scene begins**:

- **The pebble can pay for the scene.** A plan with too many strokes is a panic, which stops the story. The forest with an Allosaurus has no grain to spare in its bright vein.
- **A hand hides no painted animal, nor the child.** A box round each of its strokes has to be clear of a box round each of theirs (art/hand.stet). With no such place, the button would stay dimmed.

## What's only tested

Tests use each control, read the captions, and cover the following.

**The links between the proofs.** An animal's strokes are planned as an animal's, even off the wall. The painter is given the scene's own plan and hand, and the scenes that are painted and captioned are the ones picked for that life. A press on the bright button always leaves a hand, and no other control does. "Find another pebble" takes the next pebble, which has no hands.

**The story.** It reaches its end, each life opens in a new color, and the date moves on only as the seasons begin. With any host and with generated seeds, every scene can be paid for, each mark gets its intended mineral, and every stroke is at least partly on the wall. Telling which scenery is off it is only tested too.

**The animals.**

- A host's body, head and legs are among its scene's first thirty strokes, and so is the whole child. What tells its species, such as plates or a frill, is begun by the thirtieth and whole by the fortieth, which flies within four seconds.
- Only fine parts, such as teeth and small spines, are then missing from its outline. A cloud, or a young or distant animal, lacks only those too, and no cloud hides another.
- A shadow is in one piece, has its portrait's outline in any pose, and walks into the very pose that's painted.
- In a host's own scene, the other dinosaurs are paler, and their bodies, heads and legs come after the host's and before any scenery. Every head shows, and nothing covers the middle of the host's head or of what tells its species. Each scene has a test of its action, such as that the club touches a shin.

**The hands.** Every scene has a place for one, with any host and with generated seeds, where its paint touches no animal's, nothing covers it, and the round window stays below it. The button is bright till at least the scene's 718th speck. A palm and five digits show on the wall and in the whole mural, and a spot shows in the miniature, in that scene alone.

**The picture.**

- Tests on a simulated GPU find the pebble, the other stones, the shadows, the river, the snow, the specks, the paint and the child.
- Sampled pixels of each finished scene never change, on the wall, in the miniature, or across a life in the whole mural. No scene covers the tree of the one before, or makes its dark paint paler.
- The miniature has 21 even cells on screens from 320 to 1280 pixels wide, and each small picture looks most like its own scene.
- In the window, the stone never grows, has one size at each age, stays clear of the rim, and at first just fills its dotted outline. By the river it's drawn to within a pixel of its size, and it's no larger in the child's hand. It isn't measured as it rolls, or inside an animal.
- The canyon's arch is in one piece, with its firs upright on top.

**The gestures.** Sliding back reaches any age so far, in steps of a dozen specks or fewer, and a press on the miniature is good to a pixel. A tap, a drag or a right click does its usual job after any drag, even one that was flicked, canceled, joined by a second finger, or held while the GPU went away. No swipe leaves the page or costs the next tap, and nothing follows a mouse that has no button down.

**The layout.** It's measured on the three smallest screens and more than 250 others, at the moments with the longest words. In both contrast themes, each word and icon below the wall has a contrast of at least 3 to 1 at a choice and while looking back from it, and the time left and the focus show.

The page's tests run in Chromium alone, and measure words in Liberation Serif, so a phone's own font may be wider. That the animals look like their species, the actions are plain and the landscapes are handsome was judged by eye.

## The code

It's all in site/src. Start with rules/mural.stet, and then story/story.stet.

- **rules** has the pebble, its layers and the mural.
- **story** has the acts, the scenes of each life, the tumbling stones, and where everyone stands.
- **figures**, **scenery** and **scenes** plan marks, which have shapes but no colors. A host's own scene has its pose in scenes/setting.stet, its other dinosaurs in scenes/cast.stet and its landscape in scenes/own.
- **art** fits a plan to the layers that are about to wear away, and finds the place for a hand.
- **render** has the shaders. There are no images, and each stroke is a ribbon that its shader cuts to shape.
- world.stet adds what the viewer can do. The page is app.stet, session.stet and controls.stet, and site/style.css has its four layouts.

The tests share the helpers in viewer.tests, looking.tests, scenes/sketches.tests and figures/outlines.tests. The scripts in site/test drive Chromium themselves, for contrast themes, fast swipes, and a mouse button whose release is never heard.

    stet prove --thorough
    stet test --thorough --scripts    # takes up to an hour, since the GPU is simulated

The page uses Stet's look, icons, tooltips, shortcuts and extra/gestures. It leaves extra/zoomable, which frames a picture of a fixed size, where this wall grows and is drawn by a camera. It leaves toasts too, since the caption has to stay and to follow the slider. The time left is the browser's own progress bar.
