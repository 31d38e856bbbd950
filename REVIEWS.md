# Reviews

## 2027-01-08, after the cloth

**No bug found.** I tried the released site in Chromium, and no other browser or real phone.

- **The rules.** I ran 120 generated paintings of every brush, on mixed days, at the rim and on the bruises, against a model of my own. It took only the peach and each stroke's own spores from the program. All 960 sets of counts were exact, and a day gave the same pixels when I came back to it. After one more tap, the page gave just the messages that the model did, and the picture before that dawn was unchanged.
- **The controls.** I made 1,000 quick random steps of painting, Escape, Undo, Redo, Fresh peach, a study, Grow and the slider. After every 40, the right strokes were saved, and the picture was the same as after a reload. I also tried the keys, two fingers, a phone's width, and shortcuts while a dialog is open.
- **Saving.** I tried two tabs at once, a frozen tab, Back, a killed browser, full storage and a painting that was cut short.
- **Size.** A painting of 2,300 long drags, which nearly fills storage, opens in under 3 s.

### For the owner to decide

Places are patches, across and then down.

1. **A wiped painting can be lost for good, with no question asked.** Fresh peach relies on Undo. Its history goes on a reload, as README.md says, but also when another tab paints. Press Fresh peach and then tap in a second tab, and Undo is disabled in both. It also keeps only 200 steps, so after 205 taps the first five can't be undone. README.md gives neither of these.
2. **Storage fills after about 2,300 strokes that are drawn by hand, not the 50,000 in Limits.** One drag across the peach, with a point every three patches, took 2.2 KB. Once it's full, the page says that changes couldn't be saved, and a reload loses them.
3. **The cloth can't open a gate on a later day than its fence.** This is README.md's open question. The page says so if the stroke wipes nothing, but not if it wipes anything else. Paint the colony and fence of the ticket's case 2, and tap salt at (305, 250) on day 10. A day 10 cloth from (280, 250) to (305, 250) wipes the tap and leaves the fence shut, with no message. And where the page says to choose the salt's own day, the notebook doesn't say which that is.
4. **The cloth can cost a later day's salt that it never touched.** In that same painting, tap the cloth at (280, 250) on day 0. Mold gets out and reaches (305, 250) first, so all 317 patches of day 10's salt are gone, with no message. That follows from judging later strokes afresh, though the ticket says "only under the brush".
5. **A large unreadable painting blocks saving.** With 3.3 MB of one that was cut short, each new stroke gave "Your changes couldn't be saved on this device", and was gone after a reload. Fresh peach didn't help, and the page has no other way to let go of the old text.
6. **In a tab that has missed another's save, Undo during a stroke keeps that stroke,** and says nothing. No work is lost. I saw it only by changing storage behind the page's back, since a frozen tab and one brought back by Back both caught up first.

## 2027-01-08, a second look

**Three bugs, none in the rules of growth.** I tried the released site in Chromium only, where the review above hadn't looked. Screens, the pen and high contrast were emulated.

- **The rules.** The ticket's seven cases, by mouse, gave all their counts and the right times of day. 48 taps that barely touch the rim each sowed one spore.
- **Saving.** I killed the browser just after a stroke, Undo, Fresh peach and a replaced painting, and painted at once on reopening. I also tried blocked storage, a second unreadable painting, and paintings from three earlier builds, whose figures were unchanged.
- **The controls.** I tried a pen, two mouse buttons, resizing and changing brush in mid-stroke, a double click on a study, other keyboards, Back, and 19 sizes of screen.
- **Long use.** A scribble of a whole minute kept up. Over 400 strokes on all 14 days, the tab leveled off at 700 to 800 MB, and its last picture was the same after a reload.

### Bugs

1. **Once storage is full, Fresh peach and then Undo loses the whole saved painting.**
   - Input: tap three times, fill the rest of the site's storage with another key, and tap once more. Press Fresh peach, then Undo, and reload. A painting that fills storage by itself does the same, as one of 2,366 drags did after one more.
   - Right: at least the strokes that had been saved come back. README.md says that the painting is kept, and Fresh peach asks nothing because Undo brings it back.
   - Seen: Undo shows the whole painting, but the reload gives a clean peach. The only warning is "Your changes couldn't be saved on this device", the same words as when just the last stroke was at risk.
2. **In high contrast, the day slider can't be seen.**
   - Input: open the page with `forced-colors: active`, as Windows' contrast themes set it, light or dark.
   - Right: the slider, the chosen brush and the chosen day can be made out, since sliding through the days is what the page is for.
   - Seen: the slider has no track, no thumb and no marks for days with strokes. The chosen brush's name is white on white or black on black, and Lands on reads "Da…" for both day 0 and day 10.
3. **The message that changes couldn't be saved covers the slider.**
   - Input: paint a stroke with storage full, at 1400 by 900.
   - Right: it leaves the slider clear. README.md says that messages lie over the title.
   - Seen: it lies over the slider from day 2 to day 13, and takes the clicks there. It was still there after 30 s, though it can be dismissed.

### For the owner to decide

1. **A late fence can leak where the skin looked bare.** README.md says that the drawn edge runs behind the figures, and this is what that costs. Tap Widow’s Veil at (240, 250), and drag a Broad bruise from there to (420, 250). On day 5, with the slider at its dawn, drag Fine salt from (374, 150) to (374, 350), at the very tips of the hairs. The salt comes out thin there, with no message, and the mold is through it that day. Two patches further out, it holds.
2. **In a short, wide window the slider is out of sight.** At 1280 by 560 it begins 610 pixels down, so the page has to be scrolled. At 1366 by 650 the slider fits, and Lands on is cut off.
3. **Letter keys go by the letter, not the key.** On a Russian layout, the C key doesn't pick the cloth, though Ctrl+Z works.
