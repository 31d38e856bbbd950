# Reviews

## 2027-01-08, after the cloth

**No bug found.** I tried the released site in Chromium, and no other browser or real phone.

- **The rules.** I ran 120 generated paintings of every brush, on mixed days, at the rim and on the bruises, against a model of my own. It took only the peach and each stroke's own spores from the program. All 960 sets of counts were exact, and a day gave the same pixels when I came back to it. After one more tap, the page gave just the messages that the model did, and the picture before that dawn was unchanged.
- **The controls.** I made 1,000 quick random steps of painting, Escape, Undo, Redo, Fresh peach, a study, Grow and the slider. After every 40, the right strokes were saved, and the picture was the same as after a reload. I also tried the keys, two fingers, a phone's width, and shortcuts while a dialog is open.
- **Saving.** I tried two tabs at once, a frozen tab, Back, a killed browser, full storage and a painting that was cut short.
- **Size.** A painting of 2,300 long drags, which nearly fills storage, opens in under 3 s.

### For the owner to decide

Places are patches, across and then down.

1. **A wiped painting can be lost for good, with no question asked.** Fresh peach relies on Undo. Its history goes on a reload, as README.md says, but also when another tab paints. Press Fresh peach and then tap in a second tab, and Undo is disabled in both. It also keeps only 200 steps, so after 205 taps the first five can't be undone. README.md gives neither of these.
2. **Storage fills after about 2,300 strokes that are drawn by hand, not the 50,000 in Limits.** One drag across the peach, with a point every three patches, took 2.2 KB. Once it's full, the page says that changes couldn't be saved, and a reload loses them.
3. **The cloth can't open a gate on a later day than its fence.** This is README.md's open question. The page says so if the stroke wipes nothing, but not if it wipes anything else. Paint the colony and fence of the ticket's case 2, and tap salt at (305, 250) on day 10. A day 10 cloth from (280, 250) to (305, 250) wipes the tap and leaves the fence shut, with no message. And where the page says to choose the salt's own day, the notebook doesn't say which that is.
4. **The cloth can cost a later day's salt that it never touched.** In that same painting, tap the cloth at (280, 250) on day 0. Mold gets out and reaches (305, 250) first, so all 317 patches of day 10's salt are gone, with no message. That follows from judging later strokes afresh, though the ticket says "only under the brush".
5. **A large unreadable painting blocks saving.** With 3.3 MB of one that was cut short, each new stroke gave "Your changes couldn't be saved on this device", and was gone after a reload. Fresh peach didn't help, and the page has no other way to let go of the old text.
6. **In a tab that has missed another's save, Undo during a stroke keeps that stroke,** and says nothing. No work is lost. I saw it only by changing storage behind the page's back, since a frozen tab and one brought back by Back both caught up first.
