# Reviews

## 2027-01-08, of 3e10ec9

I drove the page in a test's tab, at 792 by 534 unless it says otherwise, and ran `Lesson` off the page for many seeds. Nothing ran on a real GPU or touch screen.

These went right: a double click on "Take down" where "Take it down" appears under it, a mouse or finger let go under a question, keys pressed in one, another tab changing the wall under a question or an open tablet, 60 random steps, and the largest tablet's saved picture at two widths and pixel ratios. So did the ticket's case 1 with 60 more seeds, of which the worst woke 92.6%.

### Bugs, worst first

**1. After a lost GPU, "Take down" can remove the wrong tablet, for good.**
- Input: hang three tablets, open the wall, and choose "Take down" on the first. Leave the question open, and lose the GPU, as in a long sleep (`tab.lose_gpu(missing_for: 1s)`, and wait 4 seconds). The wall comes back with no question in sight. Choose "Take down" on the second, and then "Close". Answer "Take it down" to the question that now shows.
- Right: the second tablet's question shows at once, and a yes removes that one alone. The first was never confirmed, and a tablet only leaves the wall when you take it down.
- Seen: "Take down" on the second showed nothing. After "Close", “Take this tablet down?” stood over the lesson, naming no tablet, with a notice that the page had changed. The yes deleted the **first** tablet from storage, and left the second.

**2. A pinch paints if one finger lands on a button.**
- Input: on a touch screen, put one finger on "Zoom out" and, at the same moment, another on the clay at (600, 400). Slide that one to (560, 200), and lift both after half a second.
- Right: the tablet is unchanged. README.md says that two fingers within a quarter of a second only move the view, and that looking never changes the tablet.
- Seen: the view stayed put, and the second finger left a furrow along its whole path. The tablet counted as painted, so "Fresh tablet" asked.

**3. Tipping the last of the water wets only the top of the tablet.**
- Input: let a tablet dry, and paint until the bowl reads 3%. Hold a finger still until it reads 1%, and for 29 seconds more, which leaves about a fifth of 1%. Wait 70 seconds, and tip the bowl.
- Right: the clay looks the same all over. The ticket says that it's poured evenly, and that every part gets the same share.
- Seen: the top two thirds darkened and lost all their cracks. The bottom third stayed pale and cracked, below a straight edge right across the tablet. Fired at once, it kept its cracks below that line alone.

**4. An early tip can send an animal just off the tablet.** It's too little to see, but the ticket says never.
- Input, off the page: `Lesson(4)`. Tip the bowl at 1 second. At 2, touch (44, 20) and then (55, 0), and hold there until 12.
- Right: every animal has `slab.inset` above 0, as the project's tests ask.
- Seen: one ends at -0.026 cells. Without the tip, the nearest is at 0.036. Of seeds 0 to 99, 14 lose an animal only when tipped. Seed 7 loses one either way, at -0.059 tipped and -0.002 not.

### For the owner to decide

I saw each of these. README.md allows the first three, but they lose work without a warning.

- Should a fired tablet that "couldn't be hung" outlast a lost GPU? It goes, with its "Try again" and "Save picture", and a new lesson begins.
- Should a firing finish in a hidden tab? Click "Fire it" and hide the tab a second later. After ten minutes it's still in the kiln, and a reload then leaves nothing on the wall.
- Should "Fresh tablet" ask after "Fire it" has met a full wall? If the tablet is unpainted, one click takes it, though you've asked to keep it.
- Should tipping close the cracks? Even a drop wipes them out, though it wakes no animal, and a tablet that's fired next has none there.

Two small things: “The wall is full” stays in place of the teacher's words after another tab has made room. And closing a wall of twelve gave no memory back, though README.md says that it's held until then. The tab had 81 MB before, and 166 MB both while it was open and ten seconds after. That didn't grow on opening it again.

## 2027-01-08, of 1775f22

A second look at the same code, where the first didn't go. I used a test's tab, and also `stet run` in headless Chromium, with an emulated phone for bug 1. Nothing ran on a real GPU or touch screen. The four bugs above are still open, and I didn't try them again.

These went right:

- A saved picture, looked at: it has the whole tablet, its furrow and its star, and its numerals add up to its label. It downloads even if "Fresh tablet" is clicked just after.
- A double tap on an answer that lies over "Call the teacher", at 480 by 320. A mouse let go over a button. Escape held down through a question, an open tablet and the wall.
- The view's keys after a tablet is taken down, and taking one down while storage is full.
- The same count at 8, 60 and 144 frames a second, and no leak over 60 fresh tablets.
- Six whole lessons off the page, with seeds from 0 to 65,535. Each had over 20,000 moving at once, a tip then woke 99%, and none left the tablet.

### Bugs, worst first

**1. On a phone, a pinch on the wall can leave every button out of reach.**
- Input: on a touch screen of 390 by 664, with a tablet hung, open the wall. Put fingers at (365, 60) and (290, 110), and slide the second to (170, 190). The browser magnifies the page 1.9 times. Tap "Close", and try to get back to the panel.
- Right: the lesson comes back as it was, with its panel, or a pinch brings that back. The wall's ticket says that closing it returns to the same view, and that all of it works by touch.
- Seen: the lesson stayed magnified, with no button in sight, not even "The wall". Pinching in and dragging with two fingers didn't undo it, and dragging with one painted the tablet. I found no touch that gets out, so the tablet can't be fired, and a reload would lose it.
- Likewise, spread two fingers over a tablet's small picture and then tap it. It opens with "Back", "Save picture" and "Take down" out of sight, and neither a pinch nor a drag brings them back. Escape did get back to the wall, where pinching in works.

**2. A pointer that's held still goes on wetting clay that the view has left.**
- Input: at 792 by 534, call the teacher at once, click "Zoom out" to keep the tablet, and wait 115 seconds. Click "Zoom in" twice, and press Left 20 times. Hold the mouse down at (170, 220), press Right 35 times, and keep it still for 90 seconds.
- Right: the water goes on the clay that's now under the pointer. README.md says that if the view moves, the stroke goes on from where the pointer is then, and that clay outside the window takes no water.
- Seen: the clay under the pointer stayed dry. The bowl went from 100% to 97%, and zooming out showed a fresh wet dab at the far end of the tablet, where the press began. With the keyboard, hold Space near the top and press + twice: the bowl is still stirred, but there's no ripple under the ring.

**3. In the narrowest window, a long caption moves the view under a held pointer.** It's small, but README.md lists this rule as proved.
- Input: at 280 by 534, click "Zoom in" twice and call the teacher to a blank tablet. Ten seconds later, hold the mouse down on the clay for three more.
- Right: the clay stays put. README.md says that the view never drifts by itself under a pointer or once you've moved it, and excepts only resizing the window.
- Seen: at “There's not one number on it…” the panel grew from 182 to 203 pixels, and the tablet jumped up by 10. His last remark on a written tablet grows it too. I didn't see it at 320 pixels or more, in Liberation Serif, but it depends on the font.

### For the owner to decide

- Should a tip wake nine in ten on a tablet that was handed in very early? The ticket asks it of a call at 20 seconds, and README.md lets "the few" at the rim sleep on. With a call at 6 seconds, four of eight seeds woke only 81% to 87%. The worst was `Lesson(999)`, with 301 written.
