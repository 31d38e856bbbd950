# Painting a Peach with Mold

This is a web page for people who find decay beautiful. It gives you a clean peach, five invented molds and two weeks. Your strokes are spores. They spread into fuzzy colonies that lay down a colored ring every night, merge with their friends, and leave a bare seam against their rivals.

## A first painting

The page is written in Stet, whose pages are experimental, and it has only been tried in Chromium. Run this in the project's folder, and open the address that it prints.

    stet run --watch

1. Tap the peach halfway between its middle and its left edge. A ringed colony of Verdigris appears at once, because the slider opens on day 5. The notebook says "Verdigris, from stroke 1, sown on day 0. Here since day 0, dawn."
2. Choose **Widow’s Veil**, and tap as far to the right of the middle.
3. Choose **Salt**, and drag a closed loop around some bare skin below the Veil.
4. Press **Grow**. By day 14 the two rivals have met and left a bare seam between them, and the skin inside your loop is still clean.

From there, **Bruise** the skin to lead mold along, wipe salt away with the **Cloth**, or set **Lands on** to tend the peach on a later day. There are five studies to watch or paint over, and **Save picture** downloads a PNG. **How it works** lists the keys, including those for painting without a pointer.

## The rules

The skin is a grid of patches. A patch is **held** at a dawn if a colony took it before then. A rule that ends with *(Proved)* is proved for any painting on any skin, whichever days its strokes land on. The others aren't proved.

### Strokes and days

- A stroke lands at dawn of the day, from 0 to 13, that **Lands on** showed when its brush went down. That begins at day 0.
- Strokes land by day, and within a day in the order painted. That's what "earlier" and "later" mean below, though Undo and the notebook's stroke numbers go by the order painted. A dawn's strokes land before any mold that's due in that minute.
- A new stroke changes no border, salt, bruise, pixel or figure before its dawn. At that dawn it lands last. *(Proved)*
- From its dawn on, everything is regrown and later strokes are judged afresh, with no message. So a new stroke can change later days' borders, spores and salt anywhere on the peach, and "never" below means within one painting, as it stands.
- If the slider is before the stroke's dawn, it jumps there as the brush goes down, even if the stroke is then dropped or misses the peach. Grow plays on from there. The slider marks the days on which strokes land.
- A stroke that touches no skin isn't kept, and nor is one that the browser cancels. One that ends in another window is kept.

### Spores

- A stroke of mold drops its first spore where the brush first touches skin. A tap has only that one of its own, however broad the brush, and a drag scatters more along its way.
- A spore takes just if its patch is **free** at its dawn, and otherwise it never does. A free patch is unsalted skin that older mold and earlier strokes' spores haven't taken, with no rival among them within two patches. *(Proved)*
- If none of a new stroke's own spores falls on a free patch, it drops one **spare** on the free patch under its brush that's nearest to its first spore. So it seeds a colony just if some patch under its brush is free. *(Proved)*
- A spare is judged against the painting as it stood just before its stroke. Among equally near patches, it takes the highest, and then the leftmost. While the brush is still down, a spare shows only for as long as the stroke needs it.
- A new stroke never moves the other spores of its dawn, or adds to them. Only salt or the cloth can stop one that had taken, and the cloth does so only by letting an earlier spore take and crowd it out. *(Proved)*
- A spore that was stopped stays where it fell. It takes after all if salt or the cloth frees its patch at the same dawn, and may then crowd out a later stroke's.

### Growth

- A patch belongs to at most one colony. This needs no proof, since a patch has room for only one.
- A patch goes to the colony that reaches it first, unless it's salted by then or a rival is within two patches. Nothing else leaves a gap, so friends grow until they touch. *(Proved)*
- Ties within one minute always fall the same way.
- Each colony began under its own stroke, at that stroke's dawn, and has that stroke's strain. Each of its patches was sown, or was reached from a touching patch of the same colony in just the time that the step takes. That time goes by the strain's own pace, and by how hard the patch is to enter from that side. *(Proved)*
- Verdigris and Sulfur Moth are friends, and so are Bishop’s Plush and Midnight Felt. Any other two strains are rivals. Rivals leave at least two patches between them, and no third colony grows in their seam. *(Proved)*
- Borders never move. A patch that a colony holds on one day is that colony's on every later day. *(Proved)*

### Salt, bruises and the cloth

- Salt and bruises lie just where they've been brushed so far, besides any that the skin came with, and less what the cloth has wiped. Salt settles only on patches that aren't held. Where both lie, the patch counts as salted. *(Proved)*
- A patch that's salted on any day stays salted, and no colony ever holds it. Salt that's wiped at its own dawn doesn't count. Under any other stroke of salt, the only mold is what was there before its dawn. *(Proved)*
- So salt kills a spore of its own dawn, and stops mold that was on its way. Mold that's already there spreads wherever it still can.
- A step onto a patch takes half as long, rounded down to a minute, if that patch is bruised when the step begins. A step begins when the colony takes the patch that it steps from. *(Proved)*
- The peach comes with two small bruises. A bruise can land under mold, though no step is left there to halve.
- At its dawn, the cloth takes away just that day's salt under its brush. That leaves a bruise if there's one, and otherwise clean skin. The rest of that day's salt and bruises stay, and so does all mold from before that dawn. *(Proved)*
- Salt from an earlier day has set. To wipe it, set **Lands on** to the salt's own day, which you can do at any time. Wiped skin can be grown on, or salted again.

### Strokes that come to nothing

- The page finds that nothing took just if the stroke is mold and nothing ever grows from it. It finds that salt met no bare skin just if all the skin under it is held at its dawn. It finds that the cloth wiped nothing just if none of that dawn's salt was under it, and the reason is "no salt" just if there was no older salt there either. *(Proved)*
- Such a stroke is kept, and the page says so once, when the brush lifts. There's no message for salt on salt, for a cloth that wipes only some of the salt, or for a stroke that misses the peach or is dropped or undone before the brush lifts.

### The picture and the notebook

- A painting and a day always give the same pixels, whatever was shown in between. Each day is drawn and counted from just the strokes that have landed, and has the whole painting's borders, salt and bruises for that day. *(Proved)*
- Skin shows no mold until a colony holds it, apart from a spore's speck, which reaches up to two patches from it. Salt and seams never show even a speck. This leaves out the whiskers that stand out past the peach's edge. *(Proved)*
- A colony starts as a speck at its dawn, and has rings only for its own nights. It goes from its heart's color to its skirt's by its own age. Each night's ring has the same color in every colony of a strain, so rings join up where they merge.
- Friends' colors run together where they meet. At a stroke's dawn, the shading of nearby mold can shift a little.
- The leaves are yellow after a week, and brown and curled after two.
- The notebook's counts are exact, for each strain, the salt and the bare skin. It finds a patch's true owner on that day, and what it calls salt never grows over. Nor does what it calls a seam, if no strokes land on later days. *(Proved)*
- Point at the peach to see who reached that spot and when, and when that colony was sown. Pointing takes a mouse or the keys, since a touch always paints.

### Saving and Undo

- The page keeps one painting in the browser, even through a crash. A stroke is saved with its day when the brush lifts, so a reload in mid-stroke loses it.
- Paintings that earlier versions saved still open. Strokes that were saved without a day land on day 0, as do those of the first four studies.
- **Fresh peach** asks nothing, since Undo brings the painting back. The page does ask before it replaces a painting that a study is hiding.
- Tabs share the painting. If another has changed it unnoticed, Undo, Redo and anything that would replace it leave it alone, and say so. A tab that has unsaved changes never saves over another's work, and goes on saying that it can't save.
- When storage is full, a change that doesn't fit stays on the screen, and storage keeps what it had. The page says that the changes couldn't be saved, until that's dismissed or a save succeeds. The next save that fits has everything.
- Wiping or replacing the painting, and then undoing that, never costs a stroke that had been saved, unless something else has taken its room. If the painting that comes back doesn't fit, storage gets just what it held before. If even that no longer fits, it gets as many of the first strokes as do.
- A saved painting that can't be read, such as one with a day outside 0 to 13, gives way to a clean peach or to one that an earlier version saved. The page says so until that's dismissed or a stroke is kept, and again on each visit until something is saved.
- Its text stays in storage, under `painting.unread` once it has been saved over, until you agree to discard it. The page offers that when saves begin to fail. A yes discards all that was kept when the offer was made, and saves the painting at once if it now fits.
- Once dismissed, neither that offer nor the failed save's message comes again until a save has succeeded, or until a later visit.

### The window

- In any window that's at least 900 by 500, the whole peach, the slider, Grow and Lands on are in view when the page opens. In a short one, the palette scrolls by itself.
- Messages lie over the title. On a phone they go to the bottom while the slider is scrolled up toward them.
- With the browser's forced colors on, the slider, its marks, the bars and whatever is chosen are drawn in the system's colors. The peach and the brushes' swatches keep their own.

## Limits

- **Storage holds a few thousand strokes that are drawn by hand.** It was filled by 2,494 drags across the peach, with a point every three patches. It holds about 50,000 strokes only if each has just a point or two.
- **Undo keeps 200 steps.** Its history goes on a reload, and when another tab paints. A painting that Fresh peach has wiped is then gone for good.
- **A late fence can leak where the skin looked bare.** New growth starts out too thin to see, so the drawn edge runs up to a day behind the figures. Salt at the very tips of the hairs can come out thin, with no message, so leave a few patches of room.
- **The notebook doesn't say on which day salt landed,** though the cloth needs that day. The slider's marks show which days to try.
- **The cloth can cost a later day's salt that it never touched,** with no message, if it lets out mold that gets there first.
- **The letter keys go by the letter.** On a Russian keyboard layout, for instance, the C key doesn't pick the cloth, though Ctrl+Z works.
- **A long session takes a lot of memory.** With 400 strokes on all 14 days, the tab leveled off at 700 to 800 MB.

These times are from Chromium on a four-core desktop, with strokes that cross the peach.

| Strokes | A regrow, if all land on day 0 | A regrow, if they land on all 14 days | Until every day is ready |
|-|-|-|-|
| 30 | 0.1 s | 0.1 s | 1 s |
| 3,000 | 0.2 s | 0.9 s | 3 s |
| 10,000 | 0.5 s | 3.5 s | 12 s |
| 50,000 | 11 s | 20 s | over a minute |

So a painting of tens of thousands of strokes is slow to regrow, and can take twice as long again when the page opens.

The cloth adds to that if thousands of strokes keep salting and wiping the same spores at one dawn. Here is how long the page takes to open on such a painting, with strokes of every brush and width that cross the peach on day 0.

| Strokes | With no cloth | If an eighth are the cloth's |
|-|-|-|
| 3,000 | 4 s | 4 s |
| 10,000 | 11 s | 22 s |
| 20,000 | 34 s | 83 s |
| 50,000 | 65 s | over 150 s |

If a painting fills storage by itself, an Undo that has to put it back holds up the page for under 2 s, or under 3 s if some of its room has been taken.

Each day that has strokes needs a picture of its own, which takes about 20 MB. After a change, two workers get those ready in the background. On an ordinary painting Grow doesn't have to wait for them, but the slider can catch at a dawn if it's dragged before they're done.

## What's proved, and what's only tested

The rules that are marked *(Proved)* are claims in [painting.stet](site/src/painting.stet), [laws.stet](site/src/laws.stet), [growth.stet](site/src/growth.stet), [dawn.stet](site/src/dawn.stet), [setback.stet](site/src/setback.stet), [easel.stet](site/src/easel.stet) and [survey.stet](site/src/survey.stet), with a few in the files that those use. Begin with painting.stet. Those about the picture, the notebook and strokes that come to nothing are proved of what a background worker hands to the page.

The proofs are about work that finishes, so they don't rule out a crash or a hang. Those about the picture also assume that drawing it afresh would finish. These are only tested:

- **What's under the brush.** The proofs treat a stroke as a row of discs, and know only that there's one at each point that the pointer reported. Tests on generated strokes check that the other discs follow the line between, and that a closed loop of salt is a fence.
- **Where a stroke's own spores fall.** Tests check where the first falls, how many follow, and that they stay put as the stroke goes on. That each scattered one is under the brush is checked at run time.
- **What "nearest" and "held" mean, and which minute a dawn is.** The claims and the code share these. They're tested by examples, and against a slow model of the two weeks on generated paintings.
- **The peach itself.** Tests check its outline, its two bruises, and how hard each patch is to enter from each side.
- **That mold, salt and bruises are drawn at all, and how.** A picture that left them out would still meet the proofs. Tests check that nearly all skin that's been held for a day shows mold, and check the colors, the rings, the leaves, wiped skin and the finest marks. The five studies' borders and last pictures are compared with checksums.
- **That the notebook notices a seam,** and names its two molds. One example tests this.
- **The page.** Tests in Chromium cover the pointer and the keys, the slider, asking the workers for the right minute and showing their answers, the notebook's percentages and wording, every message, Undo, saving, two tabs at once and the layout. One follows the first painting above.
- **What takes a real browser.** The scripts in test/ try the built site with full storage, a killed or broken browser, forced colors and 200 steps of Undo, and read the saved PNG.

How smooth the slider and Grow are was only measured by hand.

## The code

    stet test           # runs the tests, which need Chromium; --scripts adds those in test/
    stet prove          # proves the claims
    stet release        # writes the site to site/dist

The code is in site/src, with each file's tests beside it. The layouts are listed in [site/layout.css](site/layout.css).

| Files | What they do |
|-|-|
| grid, calendar, strains, skin, stroke, surface, seedbed, dawn, schedule, growth, laws, painting, painting_lemmas | They hold the rules, with their claims. |
| peach, studies, survey, setback | They give the peach's shape, the studies, the notebook's figures, and why a stroke came to nothing. |
| picture/, easel | They turn a painting into pixels, as Wasm in one or two workers. |
| hand, studio, history, saving, unreadable | They keep the stroke under way, the painting in view, Undo, and what's saved. |
| workers, remarks | They share out the workers' turns, and speak up for a stroke that came to nothing. |
| app, stage, still_life, brushes, timeline, toolbar, gallery, notebook, help, keys, snapshot | They are what the page shows, and its controls. |
| helpers.tests, rule_helpers.tests, and test/painter.mjs | They hold the steps that the page tests, the rules' tests and the scripts share. |

The page uses Stet's look, icons, dialog, toasts, shortcuts and extra/undo. It leaves out extra/data_table, since the shares are seven fixed bars with nothing to sort or search, and extra/zoomable, which would take the drags that paint. Lands on is a plain select and not a combobox, since there's nothing to search among fourteen days. It needs no tooltips, since the controls show their labels.
