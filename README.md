# Painting a Peach with Mold

A clean peach, five invented molds, and two weeks. Your strokes are spores. They spread into fuzzy colonies that lay down a colored ring every night, merge with their friends, and leave a bare seam against their rivals.

    stet run --watch    # serves the page, and prints its address
    stet test           # runs the tests, which need Chromium; --scripts adds those in test/
    stet prove          # proves the claims
    stet release        # writes the site to site/dist

The page is written in Stet, whose pages are experimental. It has only been tried in Chromium.

## Using it

Pick a mold, and tap or drag on the peach. Brush on **salt** to protect an area or fence it off, wipe salt away with the **cloth**, and **bruise** the skin to lead mold along. Then slide through the days, or press **Grow**. Set **Lands on** to tend the peach on a later day. Point at the peach to see who reached that spot and when, and the day on which that colony was sown.

There are five studies to watch or paint over. The page keeps one painting, so it asks before replacing one that a study is hiding. Your painting is kept in the browser, even through a crash, though its Undo history isn't, and **Save picture** downloads a PNG. **How it works** lists the keys, including those for painting without a pointer.

## Painting on any day

**Lands on** chooses a day from 0 to 13, and opens on 0. A stroke lands at dawn of the day that was chosen when its brush went down, and changes nothing before then. If the slider is before that dawn it jumps there, and otherwise it stays. It marks the days on which strokes land.

Strokes land by day, and within a day in the order painted. That's what "earlier" and "later" mean below, so a stroke on an early day has later days' strokes judged afresh, without a message. Undo and the notebook's stroke numbers go by the order painted. A dawn's strokes land before any mold that's due in that minute. A patch is **held** at a dawn if a colony took it before then.

- **Mold** takes only on a patch that isn't held, with no rival holding one within two. A spore that doesn't take at its dawn never does. A late colony starts as a speck, and has rings only for its own nights.
- **Salt** settles only on patches that aren't held, and stops mold that was on its way there. Mold that's already there stays, and spreads wherever it still can. If all the skin under the brush is held, the stroke is kept, and the page says once that the salt found no bare skin.
- **A bruise** halves the steps that begin at or after its dawn. A step begins when the colony takes the patch that it steps from, and one that's under way keeps its time.

The picture, Save picture and the notebook show salt, bruises and specks only from their dawn.

A stroke's day is saved with it. The first four studies, and paintings that were saved without days, are all day 0, and a saved day outside 0 to 13 makes the painting unreadable.

## The cloth

The cloth wipes the salt under its brush that landed earlier at the same dawn. Salt from an earlier day has set, and stays. To wipe that, set **Lands on** to the salt's own day, which you can do at any time. In all else, a stroke of the cloth is like any other.

- It takes away only salt, and only under the brush. It never rubs off mold or a bruise.
- Wiped skin is clean, or bruised if it has a bruise, whether that was brushed on before the salt or after. Mold can grow there, and salt that's brushed on afterward settles as usual.
- A spore of that dawn which the salt had stopped takes after all, if its patch is now free. It may then crowd out a later stroke's. No spare of that dawn moves or goes, and no new one falls. Later days' strokes are judged afresh, as always.
- A stroke that touches the peach and wipes nothing is kept. When the brush lifts, the page says once that there was no salt to wipe on that day, or that the salt there has set. If it wipes some salt and leaves some that has set, there's no message.
- A painting with no stroke of the cloth grows and looks just as it did before there was one.

## When storage is full

A change that doesn't fit stays on the screen, and storage keeps what it had. The next save that fits has everything. The page says that the changes couldn't be saved, where its other messages lie, until that's dismissed or a save succeeds.

- **Wiping or replacing the painting, and then undoing that, never costs a stroke that had been saved,** unless something else has taken its room meanwhile. If the painting that Undo brings back doesn't fit, storage gets back just what it held before. If even that no longer fits, it gets as many of the painting's first strokes as do.
- **The text of a painting that couldn't be read is never discarded unless you agree.** If saves begin to fail while any is kept, the page says that it's taking up room, and offers to discard it. A yes discards all that was kept when the offer was made, and saves the painting at once if it now fits. Otherwise the text stays whole, and the offer comes again when a save fails on a later visit.
- Once dismissed, neither message comes again in that visit until a save has succeeded.
- A tab that has unsaved changes never saves over what another tab has saved meanwhile. It goes on saying that it can't save.

## Where the brief was silent

- A new stroke regrows the two weeks. The page opens on day 5, so that the first stroke blooms at once.
- The slider jumps as the brush goes down, even if that stroke is then dropped or misses the peach. If Grow is playing, it plays on from there.
- A stroke drops its first spore where the brush first touches skin. A tap has only that one of its own, however broad the brush, and a drag scatters more along its way. A stroke that touches no skin isn't kept.
- A stroke of mold is judged against the painting as it stood just before. A patch is **free** for it if it's unsalted skin, no colony or earlier spore had taken it, and no rival had taken one within two. Mold that only spreads there later doesn't count. If none of its spores falls on a free patch, it drops a **spare** on the free patch under its brush that's nearest to its first spore: among equals the highest, and then the leftmost. If no patch there is free, it grows nothing. Saved paintings and the studies follow the same rule. While the brush is still down, a spare shows only for as long as the stroke needs it.
- If nothing took, salt found no bare skin or the cloth wiped nothing, the page says so once, when the brush lifts. Salt on salt gets no message. Nor is there one for a stroke that misses the peach, or that's dropped or undone before the brush lifts.
- Later strokes never move a spare or bring another, so salt that's brushed on afterward for the same dawn still kills it. A spore that was crowded out stays where it fell, and takes if the one in its way is salted at that dawn. It may then crowd out a later stroke's.
- A bruise can land under mold, though no step is left there to halve.
- A late colony goes from its heart's color to its skirt's by its own age. Each night's ring has the same color in every colony of a strain, so rings join up where they merge.
- At a stroke's dawn, the shading of nearby mold can shift a little, as its edges allow for the newcomer.
- Friendship goes by family. Verdigris and Sulfur Moth are friends, so are Bishop’s Plush and Midnight Felt, and Widow’s Veil has only itself. If two rivals had a friend in common, it would creep up their seam and fill it.
- Friends' colors run together where they meet, but each patch still belongs to one of them.
- The seam outranks "first come": a colony doesn't get a patch that's within two of a rival, even if it's the first there.
- If spores clash at one dawn, the earlier stroke wins. Other ties, within one minute, always fall the same way.
- Pointing without painting takes a mouse or the keys. A touch always paints.
- The peach comes with two small bruises. Its leaves are yellow after a week, and brown and curled after two.
- In any window that's at least 900 by 500, the whole peach, the slider, Grow and Lands on are in view when the page opens. In a short one, the palette scrolls by itself.
- With the browser's forced colors on, the slider, its marks, the bars and whatever is chosen are drawn in the system's colors. The peach and the brushes' swatches keep their own.
- Messages lie over the title. On a phone they go to the bottom while the slider is scrolled up toward them.
- Tabs share one painting. If another has changed it unnoticed, Undo, Redo and anything that would replace it leave it alone, and say so.
- A stroke is saved when the brush lifts, so a reload in mid-stroke loses it.
- A saved painting that can't be read gives way to a clean peach, or to one that an earlier version of the page saved. The page says so until that's dismissed or a stroke is kept, and again on each visit until something is saved. Its text stays in the browser's storage until you agree to discard it, under `painting.unread` if it has been saved over.

## Limits

- **Storage holds a few thousand strokes that are drawn by hand.** It was filled by 2,494 drags across the peach, with a point every three patches. It holds about 50,000 strokes only if each has just a point or two.
- **Undo keeps 200 steps.** Its history goes on a reload, and when another tab paints. A painting that Fresh peach has wiped is then gone for good.
- **A late fence can leak where the skin looked bare.** New growth starts out too thin to see, so the drawn edge runs up to a day behind the figures. Salt at the very tips of the hairs can come out thin, with no message, so leave a few patches of room.
- **The notebook doesn't say on which day salt landed,** though the cloth needs that day. The slider's marks show which days to try.
- **The cloth can cost a later day's salt that it never touched,** with no message, if it lets out mold that gets there first.
- **The letter keys go by the letter.** On a Russian keyboard layout, for instance, the C key doesn't pick the cloth, though Ctrl+Z works.
- **A long session takes a lot of memory.** With 400 strokes on all 14 days, the tab leveled off at 700 to 800 MB.

These times are from Chromium on a four-core desktop, with strokes that cross the peach.

| Strokes | A regrow, if all land on day 0 | A regrow, if they land on all 14 days | Until every day is ready |
|-|-|-|-|
| 30 | 0.1 s | 0.1 s | 1 s |
| 3,000 | 0.2 s | 0.9 s | 3 s |
| 10,000 | 0.5 s | 3.5 s | 12 s |
| 50,000 | 11 s | 20 s | over a minute |

So a painting of tens of thousands of strokes is slow to regrow, and can take twice as long again when the page opens.

The cloth adds to that if thousands of strokes keep salting and wiping the same spores at one dawn. Here is how long the page takes to open on such a painting, with strokes of every brush and width that cross the peach on day 0.

| Strokes | With no cloth | If an eighth are the cloth's |
|-|-|-|
| 3,000 | 4 s | 4 s |
| 10,000 | 11 s | 22 s |
| 20,000 | 34 s | 83 s |
| 50,000 | 65 s | over 150 s |

If a painting fills storage by itself, an Undo that has to put it back holds up the page for under 2 s, or under 3 s if some of its room has been taken.

Each day that has strokes needs a picture of its own, which takes about 20 MB. After a change, two workers get those ready in the background. On an ordinary painting Grow doesn't have to wait for them, but the slider can catch at a dawn if it's dragged before they're done.

## The rules, and what's proved

The skin is a grid of patches. These rules are proved for any painting on any skin, whichever days its strokes land on. They're stated in [laws.stet](site/src/laws.stet), [painting.stet](site/src/painting.stet) and [dawn.stet](site/src/dawn.stet).

"Never" means within one painting, as it stands. A new stroke regrows everything from its dawn on, so it can change later days' borders, spores and salt anywhere on the peach.

How strokes land:

- **A new stroke changes no border, salt or bruise before its dawn.** At that dawn it lands last.
- **A spore takes just if its patch is free at its dawn.** A free patch is unsalted skin that older mold and earlier strokes' spores haven't taken, with no rival among them within two patches. Mold that's only due in that minute doesn't count.
- **A new stroke of mold seeds a colony** under its brush, at its dawn, just if some patch there is free.
- **It drops its own spores, and at most one spare.** It has a spare just if none of its own is on a free patch and some patch under the brush is free. The spare falls on the free patch that's nearest to its first spore.
- **A new stroke never moves the other spores of its dawn, or adds to them.** Only salt or the cloth can stop one that had taken. The cloth does so only by letting an earlier spore take and crowd it out.
- **Salt and bruises lie just where they've been brushed so far,** besides any that the skin came with. Salt doesn't settle on mold, and is gone where the cloth followed it at the same dawn. Where both lie, the patch counts as salted.
- **At its dawn, the cloth takes away just that day's salt under its brush.** That leaves a bruise if there's one, and otherwise clean skin. The rest of that day's salt and bruises stay, and so does all mold from before that dawn.

How mold grows:

- **A patch belongs to at most one colony.** This one needs no proof, since a patch has room for only one.
- **It goes to the colony that reaches it first,** unless it's salted by then or a rival is too near. Nothing else leaves a gap, so friends grow until they touch.
- **Mold comes from somewhere.** Each colony began under its own stroke, at that stroke's dawn, and has that stroke's strain. Each patch was sown, or was reached from a touching patch of the same colony, in just the time that the step takes.
- **Each strain has its own pace, and bruises speed it up.** A step's time goes by the strain's pace and by how hard that patch is to enter from that side. If the patch is bruised when the step begins, it takes half as long, rounded down to a minute.
- **Salted patches never grow anything.** A patch that's salted on any day stays salted, and no colony ever holds it. Salt that's wiped at its own dawn doesn't count. Under any other stroke of salt, the only mold is what was there before its dawn.
- **Rivals leave at least two patches between them,** and no third colony grows in their seam. The only friends are the two pairs named above.
- **Borders never move.** A patch that a colony holds on one day is that colony's on every later day.

A background worker draws the peach and fills in the notebook. These are proved of what it hands to the page, in [easel.stet](site/src/easel.stet) and [survey.stet](site/src/survey.stet).

- **A painting and a day always give the same pixels,** whatever was shown in between.
- **A new stroke changes no pixel and no figure before its dawn.** Each day is drawn and counted from just the strokes that have landed, and that gives the same borders, salt and bruises as the whole painting has on that day.
- **Skin shows no mold until a colony holds it,** apart from a spore's speck, which reaches up to two patches from it. Salt and seams never show even a speck. This rule leaves out the whiskers that stand out past the peach's edge.
- **The worker reports that nothing took** just if the stroke painted last is mold and nothing ever grows from it.
- **It reports that salt found no bare skin** just if that stroke is salt and mold holds all the skin under it at its dawn.
- **It reports that the cloth wiped nothing** just if that stroke is the cloth and none of its own dawn's salt was under it. The reason is "no salt" just if there was no older salt there either.
- **The notebook finds a patch's true owner on that day.** What it calls salt or a seam never grows over. For a seam, that's proved only when no strokes land on later days.
- **Its counts are exact,** for each strain, the salt and the bare skin.

### Where the proofs stop

The proofs are about work that finishes, so they don't rule out a crash or a hang. Those about the picture also assume that drawing it afresh would finish. These are only tested:

- **What's under the brush.** The proofs treat a stroke as a row of discs, and know only that there's one at each point that the pointer reported. Tests on generated strokes check that the other discs follow the line between, and that a closed loop of salt is a fence.
- **Where a stroke's own spores fall.** Tests check where the first falls, how many follow on straight strokes of any width, and that they stay put as the stroke goes on. That each scattered one is under the brush is checked at run time.
- **What "nearest" means.** The claims and the code share one comparison of distances and ties. It's tested by examples, and against a slow model of the two weeks on generated paintings.
- **Which minute a dawn is, and what "held" means.** The claims and the code share these too. The same model tests them, and so do examples in which mold is due in the very minute of a dawn.
- **That paintings without the cloth grow and look as they did.** The five studies' borders and last pictures are compared with checksums from before there was a cloth. The first four's borders go back to before strokes had days.
- **The peach itself:** its outline, its two bruises, and its efforts, which are compared with its curve at every patch. Which effort goes with which compass direction is tested against a slow model, on generated uneven skin.
- **That mold, salt and bruises are drawn at all, and how.** A picture that left them out would still meet the proofs. Tests check that nearly all skin that's been held for a day shows mold, that each strain has its color, that friends' colors run together, that each night leaves a ring and a late colony has none from before its dawn, that Widow’s Veil stays pale in the shade, that the leaves wither, that wiped skin looks as it did before the salt, and that even the finest bruise or dab of salt shows. New growth starts out too thin to see, so the drawn edge runs up to a day behind the figures.
- **That the notebook notices a seam,** names its two molds, and waits until both have got there. One example tests these.
- **The page:** turning a pointer or the keys into a stroke, giving it its day, the slider's jump and marks, asking the two workers for the right minute and showing their answers, the notebook's percentages and wording, when it says that nothing took, that salt found no bare skin, that the cloth wiped nothing or that a painting couldn't be read, Undo, saving, asking before a painting is replaced or an unreadable one discarded, two tabs at once and the layout. A stroke that the browser cancels is dropped, and one that ends in another window is kept.
- **What's kept when storage is full.** Scripts in test/ fill Chromium's real storage, and try drawn sessions of wiping, replacing and undoing.
- **High contrast.** A script reads Chromium's screenshots, with light and dark forced colors emulated.
- **The saved PNG, a browser that's killed or misses a button's release or can't start a second worker, and the messages for one that can't draw or save.** The scripts in test/ check these on the built site, with node and Chromium.

How smooth the slider and Grow are was only measured by hand.

## The code

All of it is in site/src.

| Files | What they do |
|-|-|
| grid, calendar, strains, skin, stroke, seedbed, dawn, schedule, painting, laws, growth | The rules, with their claims |
| peach, studies, survey | The peach's shape, the five studies, and the notebook's figures |
| picture/, easel | Turn a painting into pixels. They run as Wasm, in one or two workers |
| studio, unreadable, timeline, keys | The page's state, and what's saved |
| app, stage, still_life, brushes, toolbar, gallery, notebook, help, snapshot | What the page shows |

It uses Stet's look, icons, dialog, toasts, shortcuts and extra/undo. It leaves out extra/data_table, since the shares are seven fixed bars with nothing to sort or search, and extra/zoomable, which would take the drags that paint. Lands on is a plain select and not a combobox, since there's nothing to search among fourteen days. It needs no tooltips, since the controls show their labels.
