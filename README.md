# What the Pebble Paid For

A banded pebble tumbles in the gizzards of five dinosaurs, one after another. Each speck that's knocked off it flies out of a round window and becomes one brushstroke, and the 16,800 of them make a mural of 21 scenes. Each life wears through one band, so each has its own color: ochre, green, red, blue and violet. Fine veins in a band pay for its skies and suns. After about thirteen minutes only the core is left, and a child pockets it.

The river, the seasons and the living animals are only light and shadow on the plaster. An animal gets its color when the pebble has paid for it.

    stet run    # serves it at http://127.0.0.1:8080, for a browser that has WebGPU

## A life

A life has four scenes, and the last is its parting with the pebble. The Diplodocus's are always the same. In a chosen life, the second belongs to that species alone:

| Age | Its hosts, and their own scenes | Its other scenes |
|-|-|-|
| Green | Allosaurus, The hunt · Brachiosaurus, The highest leaves · Stegosaurus, A tail full of spikes | Under the tall trees · A drink at the falls · Out with the young |
| Red | Amargasaurus, Guarding the calf · Spinosaurus, Fishing · Iguanodon, Up on two legs | The long dry march · A rival · The mountain wakes |
| Blue | Styracosaurus, A wall of horns · Parasaurolophus, The call · Gallimimus, The race | The inland sea · A winter in the north · The lake by moonlight |
| Violet | Tyrannosaurus, The ambush · Triceratops, Locked horns · Ankylosaurus, The club | The first flowers · The nesting ground · A new star |

The first and third are two of the age's other scenes, in that order, and "A new star" is always the last life's third. The pebble decides which two, whoever is chosen, and "Find another pebble" changes the pair in all four lives. Every dinosaur in a chosen life is of a species that passed the river for it, and no animal ever loses a stroke.

## What you can do

| To | Do this |
|-|-|
| Choose who swallows it next | Touch one of the three passing shadows, or its name, which comes with the title of its own scene. A bar shows the 16 seconds running out, and waits whenever the story does. Hurry cuts them to 4. If they run out, one takes it anyway, and lives just as if it had been chosen. |
| See the stone at any age | Drag the wall, turn the wheel, slide along the miniature, or press ← and → to go from scene to scene. The story waits, and Escape goes back to it, though it first closes any tooltip. |
| Make the specks fly faster | Touch the round window, or press S. |
| Pause, hurry, or see the whole mural | Use the first three small buttons, or press P, H or W. A held key toggles at each repeat. |
| Leave a handprint | Use the fourth, or press M, while a scene is being painted. |

The miniature can be a second behind the wall, and stays so while the story waits.

For a moment after you come back to now, nobody can be chosen and no new pebble can be found, so a double click does neither. Nothing is saved, so a reload starts with a new pebble.

A swipe that begins on the page stays on it, and the browser's Back button still leaves. No page can stop the gestures that belong to the phone itself, such as the swipe in from the very edge of the screen that means Back on an iPhone or on Android.

## Screens

The page fits any screen that's at least **320 by 454, or 480 by 320, or 640 by 280**, with a finger or a mouse. At every moment, the wall, the miniature, the round window, the caption, the time left and each button can be seen whole. None covers another, except that the round window may lie over the wall. On squarer screens it can hide part of a small animal there. On a small screen it's the wall and the window that give up room, and never the words or the four small buttons.

In a light or a dark contrast theme, the buttons take the theme's colors. One that's on is filled with its highlight, and the dimmed hand is faded and has a dashed edge.

## A handprint

**A hand can be left while a scene's specks are flying, one to a scene,** from its first speck until its last two seconds or so. The pebble pays for it, with twelve specks that would have gone to retouching. So it has the color that's wearing away just then, and the scene loses nothing that was planned for it.

The button is dimmed, and M does nothing:

- once the scene has its hand, or one is on the way
- when too few specks are left to spare, and while the scene dries
- by the river, while the host walks to its next scene, and at the end
- while you look back or see the whole mural, since a finished scene stays finished

The hand usually takes two seconds, and about five at most. One took 5.13, with seed 608,708. It waits for a scene's first forty strokes, which are the host's. A press in a pause is kept until the story goes on. It goes in the emptiest place that's clear of every animal, the child, the round window and the tree of the scene before. It's dark with a pale edge by day, and pale with a dark edge by night. Another pebble starts with no hands.

## Its rules

These are **proved**, of the records that the picture is drawn from:

- **All the paint comes from the pebble.** The mural has exactly one stroke for each grain that's gone, in the order that they went, and each has its grain's mineral (rules/mural.stet).
- **The stone only shrinks.** Each stroke takes one grain, until none is left. With fewer grains, every corner is nearer the middle, and with none, just the core remains (rules/pebble.stet).
- **Finished scenes stay finished.** Whatever happens later in the story, a finished scene keeps exactly the strokes that it had, and no grain comes back (rules/mural.stet, story/story.stet and world.stet).
- **No scene is left half painted.** Each gets the next 800 grains, and isn't finished until they're all spent. Nothing is worn between scenes or by the river, and the child pockets the stone only when all 21 are finished and it's a bare core (story/story.stet).
- **Each host has a life of its own.** With any pebble, a chosen life's second scene is its host's own, no scene is another species' own, and none comes twice. The first and third are two of the age's three, in order, whoever is chosen. The last life's third is "A new star". The next pebble has another pair in each life (story/itinerary.stet).
- **No strangers.** Every host after the Diplodocus is one of the three that pass the river for its life, and so is every dinosaur that's listed for its scenes (story/story.stet and story/itinerary.stet). That a scene paints no other species isn't proved.
- **No animal loses a stroke.** Each stroke that's planned for an animal gets a grain, and so does all the scenery that's on the wall (art/sketch.stet). The painter paints what it's given once each, in turn, and gives up only retouching to make room for a hand (story/painter.stet).
- **A hand is whole, and a scene has at most one.** Once the story has taken a press, the hand's twelve strokes are all painted before the scene dries. They start within twelve specks of the press, or of the scene's fortieth speck if that's later. Time alone never adds a hand (story/painter.stet and story/story.stet). That a press on the bright button always leaves one, and that no other control does, is only tested.
- **The stone has one scale in the round window, and one on the wall.** On the wall it's always its present age. In the window, only sliding back changes its age, and never to one that hasn't come (render/window.stet and render/studio.stet).

The proofs **stop** here:

- None is about what's drawn, or about where a stroke goes and what shape it has.
- They don't say that the story moves on. One that stood still would keep them all.
- The links between the parts are only tested: that an animal's strokes are planned as an animal's, that the painter is given the scene's own plan and hand, that the scenes which are painted and captioned are the ones picked for that life, and that "Find another pebble" takes the next pebble.
- They follow one mural from its start to its end. That only "Find another pebble" or a reload puts it away isn't proved.

These two are **checked at run time**, as each scene begins:

- **The pebble can pay for the scene.** A plan with too many strokes is a panic, which stops the story. The forest with an Allosaurus has no grain to spare in its bright vein.
- **A hand hides no painted animal, nor the child.** A place is used only if a box round each of the hand's strokes is clear of a box round each of theirs (art/hand.stet). That the boxes hold all of the paint is only tested. With no such place, the button would stay dimmed. The shadow of a host that's walking out passes behind a hand, as it does behind all paint.

These are **only tested**:

- Animals read from their first strokes. For every species in every shared scene, and in its own, the body, head and legs are all among the first thirty, and so is the whole child. The plates, sail, frill, crest, horns or club that tell a species are begun by the thirtieth and whole by the fortieth, whose speck flies within four seconds. Only fine things such as teeth and small spines are then missing from the outline. That they look like their species was judged by eye.
- In a host's own scene, the bodies, heads and legs of the other dinosaurs come after the host's and before any scenery. They're paler than the host, every head shows, and nothing covers the middle of the host's head or of what tells its species. Each scene has a test of its action, such as that the club touches a shin, and the host's shadow walks into the very pose that's painted. That the action is plain, and the landscape handsome, was judged by eye.
- A portrait, a skeleton, a cloud and a pterosaur keep all their strokes even when they're put off the wall. As before, a small or distant animal is planned without its teeth and small spines.
- Every scene has a place for a hand, with any host and with generated seeds. There it touches no animal, no paint covers it, and the round window stays below it. The button is bright from each scene's first speck till at least its 718th, and a hand has one mineral and, with three pebbles, comes within five seconds. On a GPU, a palm and five digits show on the wall by day and by night, after sliding back and in the whole mural, and the miniature has a spot for them. No other scene has one, and nor has the next pebble.
- The canyon's arch is in one piece, and its firs stand upright on top of it. That it looks like weathered stone was judged by eye.
- Each part of the page is whole and covers no other. That's tested at the three smallest screens and about 230 others, with a finger and a mouse, at the moments that have the longest words. The words are measured in Liberation Serif alone, and a phone's own font may be wider.
- In Chromium's light and dark contrast themes, each word and icon below the wall has a contrast of at least 3 to 1 at a choice and while looking back from it. The time left, the focus, a button that's on and the dimmed hand all show.
- Each name on offer has its title. The time left waits through a pause and a look back.
- A finished scene looks the same ever after. A thousand pixels of each of the 21, and a hundred of its miniature, are exactly the same at the end as when it dried. In the whole mural, whose rows move as it grows, a hundred pixels of each earlier scene are the same before and after each life. Each small picture looks more like its own scene than any other.
- No scene covers the one before it. At each of the 20 joins, the foot of the tree stays exactly the same, and no dark paint gets paler.
- The stone on the wall is drawn at its size, to within a pixel, each of the six times that it lies by the river, and looking back doesn't change that. It's no larger in the child's hand. It isn't measured as it rolls, or inside an animal.
- An animal is the same wherever it's seen. Its shadow has the outline of its finished portrait, in one piece, in any pose. A cloud, or a young or distant animal, lacks only fine things such as teeth and small spines, and no cloud hides another.
- The stone in the window never grows as the story goes on, and has one size at each age. It stays clear of the rim, and at first it just fills its dotted outline. Only sliding back makes it younger, so opening the whole mural leaves it as it is.
- The empty miniature has 21 even cells, on screens from 320 to 1280 pixels wide.
- Every stroke is on the wall, at least in part, with any host and with generated seeds. Telling which scenery is off it is only tested too.
- Every layer of every scene can pay for its marks, with any host and with generated seeds, and each mark gets the mineral that it waits for.
- Each life opens in a new color, the story reaches its end, and only a passing animal can be chosen.
- The picture shows what the records say. Tests on a GPU look for the pebble, the stones, the shadows, the river, the snow, the specks, the paint, the child and the miniature.
- A touch on any part of a passing shadow chooses that animal. A right click doesn't, and nor does the second half of a double click that comes back to now.
- In Chromium, no swipe goes back, goes forward or reloads, from places all over the page.
- A tap, a drag or a right click does its usual job after any drag before it, whether that was flicked, canceled, joined by a second finger, or held while the GPU went away. The wall and the miniature never follow a mouse that has no button down. A fast swipe doesn't cost the next tap, and a pinch off the wall still zooms the page.
- At each second of the story, sliding back can reach any age so far, in steps of a dozen specks or fewer. A press on the miniature goes to within a pixel of that place.
- The captions, whose date moves on only as the seasons begin, and the rest of the controls.

Where two scenes meet, the later one is painted behind the frayed edge of the earlier, and shows through it. A fine stroke may end up behind nearer paint. The pebble and the shadows may pass over a finished scene, and leave no mark. A stroke can be laid thin or thick, so one mineral gives a range from pale to dark. The pebble is drawn as if cut open, and far larger than life on the wall.

## The code

It's all in site/src. Start with rules/mural.stet, and then story/story.stet.

- **rules** has the pebble, its layers and the mural.
- **story** has the acts, the scenes of each life, the tumbling stones, and where everyone stands.
- **figures**, **scenery** and **scenes** plan marks, which have shapes but no colors. A host's own scene has its pose in scenes/setting.stet, its other dinosaurs in scenes/cast.stet and its landscape in scenes/own. **art** fits a plan to the layers that are about to wear away, and finds the place for a handprint.
- **render** has the shaders. There are no images, and each stroke is a ribbon that its shader cuts to shape.
- world.stet adds what the viewer can do, and app.stet, session.stet and controls.stet are the page.

The scripts in site/test drive Chromium themselves, for what Stet's test tabs can't emulate: contrast themes, fast swipes, and a mouse button whose release is never heard. They need node.

The page uses Stet's look, icons, tooltips, shortcuts and extra/gestures. It leaves extra/zoomable, which frames a picture of a fixed size, where this wall grows and is drawn by a camera. It leaves toasts too, since the caption has to stay and to follow the slider. The time left is the browser's own progress bar.

    stet prove --thorough
    stet test --thorough --scripts    # takes up to an hour, since the GPU is simulated
