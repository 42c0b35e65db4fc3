# Reviews

## 2027-01-08, of 3e10ec9

I drove the page in a test's tab, at 792 by 534 unless it says otherwise, and ran `Lesson` off the page for many seeds. Nothing ran on a real GPU or touch screen.

These went right: a double click on "Take down" where "Take it down" appears under it, a mouse or finger let go under a question, keys pressed in one, another tab changing the wall under a question or an open tablet, 60 random steps, and the largest tablet's saved picture at two widths and pixel ratios. So did the ticket's case 1 with 60 more seeds, of which the worst woke 92.6%.

### Bugs, worst first

**1. After a lost GPU, "Take down" can remove the wrong tablet, for good.**
- Input: hang three tablets, open the wall, and choose "Take down" on the first. Leave the question open, and lose the GPU, as in a long sleep (`tab.lose_gpu(missing_for: 1s)`, and wait 4 seconds). The wall comes back with no question in sight. Choose "Take down" on the second, and then "Close". Answer "Take it down" to the question that now shows.
- Right: the second tablet's question shows at once, and a yes removes that one alone. The first was never confirmed, and a tablet only leaves the wall when you take it down.
- Seen: "Take down" on the second showed nothing. After "Close", “Take this tablet down?” stood over the lesson, naming no tablet, with a notice that the page had changed. The yes deleted the **first** tablet from storage, and left the second.

**2. A pinch paints if one finger lands on a button.**
- Input: on a touch screen, put one finger on "Zoom out" and, at the same moment, another on the clay at (600, 400). Slide that one to (560, 200), and lift both after half a second.
- Right: the tablet is unchanged. README.md says that two fingers within a quarter of a second only move the view, and that looking never changes the tablet.
- Seen: the view stayed put, and the second finger left a furrow along its whole path. The tablet counted as painted, so "Fresh tablet" asked.

**3. Tipping the last of the water wets only the top of the tablet.**
- Input: let a tablet dry, and paint until the bowl reads 3%. Hold a finger still until it reads 1%, and for 29 seconds more, which leaves about a fifth of 1%. Wait 70 seconds, and tip the bowl.
- Right: the clay looks the same all over. The ticket says that it's poured evenly, and that every part gets the same share.
- Seen: the top two thirds darkened and lost all their cracks. The bottom third stayed pale and cracked, below a straight edge right across the tablet. Fired at once, it kept its cracks below that line alone.

**4. An early tip can send an animal just off the tablet.** It's too little to see, but the ticket says never.
- Input, off the page: `Lesson(4)`. Tip the bowl at 1 second. At 2, touch (44, 20) and then (55, 0), and hold there until 12.
- Right: every animal has `slab.inset` above 0, as the project's tests ask.
- Seen: one ends at -0.026 cells. Without the tip, the nearest is at 0.036. Of seeds 0 to 99, 14 lose an animal only when tipped. Seed 7 loses one either way, at -0.059 tipped and -0.002 not.

### For the owner to decide

I saw each of these. README.md allows the first three, but they lose work without a warning.

- Should a fired tablet that "couldn't be hung" outlast a lost GPU? It goes, with its "Try again" and "Save picture", and a new lesson begins.
- Should a firing finish in a hidden tab? Click "Fire it" and hide the tab a second later. After ten minutes it's still in the kiln, and a reload then leaves nothing on the wall.
- Should "Fresh tablet" ask after "Fire it" has met a full wall? If the tablet is unpainted, one click takes it, though you've asked to keep it.
- Should tipping close the cracks? Even a drop wipes them out, though it wakes no animal, and a tablet that's fired next has none there.

Two small things: “The wall is full” stays in place of the teacher's words after another tab has made room. And closing a wall of twelve gave no memory back, though README.md says that it's held until then. The tab had 81 MB before, and 166 MB both while it was open and ten seconds after. That didn't grow on opening it again.
