# What the Pebble Paid For

A banded pebble tumbles in the gizzards of five dinosaurs, one after another. Each speck that's knocked off it flies out of a round window and becomes one brushstroke, and the 16,800 of them make a mural of 21 scenes. Each life wears through one band, so each has its own color: ochre, green, red, blue and violet. Fine veins in a band pay for its skies and suns. After about twelve minutes only the core is left, and a child pockets it.

The river, the seasons and the living animals are only light and shadow on the plaster. An animal gets its color when the pebble has paid for it.

    stet run    # serves it at http://127.0.0.1:8080, for a browser that has WebGPU

## What you can do

| To | Do this |
|-|-|
| Choose who swallows it next | Touch one of the three passing shadows, or its name. If you wait, one takes it anyway. |
| See the stone at any age | Drag the wall, turn the wheel, slide along the miniature, or press ← and →. The story waits, and Escape goes back to it. |
| Make the specks fly faster | Touch the round window, or press S. |
| Pause, hurry, or see the whole mural | Use the three buttons, or press P, H or W. |

Nothing is saved, so a reload starts with a new pebble.

## Its rules

These are **proved**, the first three in site/src/rules and the last in site/src/render/window.stet:

- **All the paint comes from the pebble.** The mural has exactly one stroke for each grain that's gone, in the order that they went, and each has its grain's mineral.
- **The stone only shrinks.** A stroke takes exactly one grain, until none is left, and changes nothing else about the stone. With fewer grains, every corner is nearer the middle. None is ever inside the core, and with no grains left they're all on it.
- **Finished scenes stay finished.** Painting never changes or removes a stroke, and adds one only to the scene that's open. Finishing a scene opens the next.
- **The round window has one scale.** Whatever the view, the scale that's worked out for the stone is the gizzard's. That it's drawn at that size, and at the right age, is only tested.

The proofs are about those records, and not about pixels. These are **only tested**:

- Animals read from their first strokes. For every species in every kind of scene, the body, head and legs are all among the first thirty. That they look like their species was judged by eye.
- An animal is the same wherever it's seen. Its shadow has the outline of its finished portrait, in one piece, in any pose. A cloud, or a young or distant animal, lacks only fine things such as teeth and small spines, and no cloud hides another.
- The stone in the window never grows as the story goes on, and has one size at each age. It stays clear of the rim, and at first it just fills its dotted outline. Only sliding back makes it younger, so opening the whole mural leaves it as it is.
- The empty miniature has 21 even cells, on screens from 320 to 1280 pixels wide.
- Each scene fits in the grains that it's given, each life opens in a new color, and the story reaches the child with every grain spent. Nothing is worn while the pebble lies by the river, and only a passing animal can be chosen.
- The picture shows what the records say. Tests on a GPU look for the pebble, the stones, the shadows, the river, the snow, the specks, the paint, the child and the miniature. They also check that a hundred pixels of a finished scene are exactly the same a life later.
- The captions and the controls, and which age of the stone goes with which place on the wall.

Where two scenes meet, the later one is painted behind the frayed edge of the earlier. A stroke can be laid thin or thick, so one mineral gives a range from pale to dark. The pebble is drawn as if cut open, and far larger than life on the wall.

## The code

It's all in site/src. Start with rules/mural.stet, and then story/story.stet.

- **rules** has the pebble, its layers and the mural.
- **story** has the acts, the tumbling stones, and where everyone stands.
- **figures**, **scenery** and **scenes** plan marks, which have shapes but no colors. **art** fits a plan to the layers that are about to wear away.
- **render** has the shaders. There are no images, and each stroke is a ribbon that its shader cuts to shape.
- world.stet adds what the viewer can do, and app.stet, session.stet and controls.stet are the page.

The page uses Stet's look, icons, tooltips, shortcuts and extra/gestures. It leaves extra/zoomable, which frames a picture of a fixed size, where this wall grows and is drawn by a camera. It leaves toasts too, since the caption has to stay and to follow the slider.

    stet prove --thorough
    stet test --thorough --scripts    # takes up to ten minutes, since the GPU is simulated
