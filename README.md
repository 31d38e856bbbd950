# Painting a Peach with Mold

A clean peach, five invented molds, and two weeks. Your strokes are spores. They spread into fuzzy colonies that lay down a colored ring every night, merge with their friends, and leave a bare seam against their rivals.

    stet run --watch    # serves the page, and prints its address
    stet test           # runs the tests, which need Chromium; --scripts adds those in test/
    stet prove          # proves the claims
    stet release        # writes the site to site/dist

The page is written in Stet, whose pages are experimental. It has only been tried in Chromium.

## Using it

Pick a mold, and tap or drag on the peach. Brush on **salt** to protect an area or fence it off, and **bruise** the skin to lead mold along. Then slide through the days, or press **Grow**. Point at the peach to see who reached that spot, and when.

There are four studies to watch or paint over. The page keeps one painting, so it asks before replacing one that a study is hiding. Your painting is kept in the browser, even through a crash, though its Undo history isn't, and **Save picture** downloads a PNG. **How it works** lists the keys, including those for painting without a pointer.

## Painting on any day

**Lands on** chooses a day from 0 to 13, and opens on 0. A stroke lands at dawn of the day that was chosen when its brush went down, and changes nothing before then. If the slider is before that dawn it jumps there, and otherwise it stays. It marks the days on which strokes land.

Strokes land by day, and within a day in the order painted. That's what "earlier" and "later" mean below, so a stroke on an early day has later days' strokes judged afresh, without a message. Undo and the notebook's stroke numbers go by the order painted. A dawn's strokes land before any mold that's due in that minute. A patch is **held** at a dawn if a colony took it before then.

- **Mold** takes only on a patch that isn't held, with no rival holding one within two. A spore that doesn't take at its dawn never does. A late colony starts as a speck, and has rings only for its own nights.
- **Salt** settles only on patches that aren't held, and stops mold that was on its way there. Mold that's already there stays, and spreads wherever it still can. If all the skin under the brush is held, the stroke is kept, and the page says once that the salt found no bare skin.
- **A bruise** halves the steps that begin at or after its dawn. A step begins when the colony takes the patch that it steps from, and one that's under way keeps its time.

A stroke's day is saved with it. Paintings that were saved without days are all day 0, and a saved day outside 0 to 13 makes the painting unreadable.

## Where the brief was silent

- A new stroke regrows the two weeks. The page opens on day 5, so that the first stroke blooms at once.
- The slider jumps as the brush goes down, even if that stroke is then dropped or misses the peach. If Grow is playing, it plays on from there.
- A stroke drops its first spore where the brush first touches skin. A tap has only that one of its own, however broad the brush, and a drag scatters more along its way. A stroke that touches no skin isn't kept.
- A stroke of mold is judged against the painting as it stood just before. A patch is **free** for it if it's unsalted skin, no colony or earlier spore had taken it, and no rival had taken one within two. Mold that only spreads there later doesn't count. If none of its spores falls on a free patch, it drops a **spare** on the free patch under its brush that's nearest to its first spore: among equals the highest, and then the leftmost. If no patch there is free, it grows nothing. Saved paintings and the studies follow the same rule. While the brush is still down, a spare shows only for as long as the stroke needs it.
- If nothing took, or salt found no bare skin, the page says so once, when the brush lifts. Salt on salt gets no message. Nor is there one for a stroke that misses the peach, or that's dropped or undone before the brush lifts.
- Later strokes never move a spare or bring another, so salt that's brushed on afterward for the same dawn still kills it. A spore that was crowded out stays where it fell, and takes if the one in its way is salted at that dawn. It may then crowd out a later stroke's.
- Friendship goes by family. Verdigris and Sulfur Moth are friends, so are Bishop’s Plush and Midnight Felt, and Widow’s Veil has only itself. If two rivals had a friend in common, it would creep up their seam and fill it.
- Friends' colors run together where they meet, but each patch still belongs to one of them.
- The seam outranks "first come": a colony doesn't get a patch that's within two of a rival, even if it's the first there.
- If spores clash at one dawn, the earlier stroke wins. Other ties, within one minute, always fall the same way.
- Pointing without painting takes a mouse or the keys. A touch always paints.
- The peach comes with two small bruises.
- Tabs share one painting. If another has changed it unnoticed, Undo, Redo and anything that would replace it leave it alone, and say so.
- A stroke is saved when the brush lifts, so a reload in mid-stroke loses it.
- A saved painting that can't be read gives way to a clean peach, or to one that an earlier version of the page saved. The page says so until that's dismissed or a stroke is kept, and again on each visit until something is saved. Its text stays in the browser's storage, under `painting.unread` if it has been saved over.

## The rules, and what's proved

The skin is a grid of patches. These rules are proved for any painting on any skin. They're stated in [laws.stet](site/src/laws.stet), and on `Painting.grow` and `one_more_stroke` in [painting.stet](site/src/painting.stet).

- **A stroke of mold seeds a colony when it's made,** under its brush, if any patch there is free. Otherwise it seeds none then.
- **It drops its own spores, and at most one spare.** It has a spare just if none of its own is on a free patch and some patch under the brush is free. That falls on the one that's nearest to its first spore.
- **Every spore on skin takes,** unless it's on salt, or an earlier stroke's spore has taken that very patch, or an earlier rival's has taken one within two. So the earlier stroke wins a clash on day 0.
- **A later stroke never moves an earlier stroke's spores, or drops any more for it.** Only a stroke of salt can stop one that had taken.
- **A patch belongs to at most one colony.** This one needs no proof, since a patch has room for only one.
- **It goes to the colony that reaches it first,** unless it's salted or a rival is too near. Nothing else leaves a gap, so friends grow until they touch.
- **Mold comes from somewhere.** Each colony began under its own stroke, and has that stroke's strain. Each patch was sown, or was reached from a touching patch of the same colony, in just the time that the step takes.
- **Each strain has its own pace, and bruises speed it up.** A step takes the strain's pace times the effort of entering that patch from that side. Onto a bruise it takes half as long, rounded down to a minute.
- **Salt and bruises lie just where they were brushed,** besides any that the skin came with. Salt wins where they overlap.
- **Salted patches never grow anything,** whatever was painted before or after.
- **Rivals leave at least two patches between them,** and no third colony grows in their seam. The only friends are the two pairs named above.
- **Borders never move.** A patch that a colony holds on one day is that colony's on every later day.

These are proved of what the worker hands to the page, in [easel.stet](site/src/easel.stet) and [survey.stet](site/src/survey.stet).

- **A painting and a day always give the same pixels,** whatever was shown in between.
- **Skin shows no mold until a colony holds it,** apart from a spore's speck, which reaches up to two patches from it. Salt and seams never show even a speck. Whiskers stand out over the air, which this rule leaves out.
- **The worker reports that nothing took** just if the latest stroke is mold and nothing ever grows from it.
- **The notebook finds a patch's true owner on that day,** and what it finds to be salt or a seam never grows over.
- **Its counts are exact,** for each strain, the salt and the bare skin.

### Where the proofs stop

They're about calls that return, so they don't rule out a panic or a hang. The picture's also suppose that drawing it afresh would return. These are only tested:

- **What's under the brush.** To the proofs, that's a row of discs, with one at each point of the stroke. That the others follow the line between, and so that a closed loop of salt is a fence, is tested on generated strokes. So is that a stroke's own spores stay put as it goes on. Where the first falls is tested by examples, and how many follow on straight strokes of any width. That each scattered one is under the brush is checked at run time.
- **What "nearest" means.** The claims and the code share one comparison of distances and ties. It's tested by examples, and against a slow model of day 0 on generated paintings.
- **The peach itself:** its outline, its two bruises, and its efforts, which are compared with its curve at every patch. Which effort goes with which compass direction is tested against a slow model, on generated uneven skin.
- **That mold is drawn at all, and how.** A blank coat would keep the picture's proofs. Tests check that nearly all skin that's been held for a day shows mold, that each strain has its color, that friends' colors run together, that each night leaves a ring, and that even the finest bruise or dab of salt shows. New growth starts out too thin to see, so the drawn edge runs up to a day behind the figures.
- **The page:** turning a pointer or the keys into a stroke, showing the worker's answers, the notebook's percentages and wording, when it says that nothing took or that a painting couldn't be read, Undo, saving, asking before a painting is replaced, two tabs at once and the layout. A stroke that the browser cancels is dropped, and one that ends in another window is kept.
- **The saved PNG, a browser that's killed or misses a button's release, and the messages for one that can't draw or save.** The scripts in test/ check these on the built site, with node and Chromium.

## The code

All of it is in site/src.

| Files | What they do |
|-|-|
| grid, calendar, strains, skin, stroke, seedbed, painting, laws, growth | The rules, with their claims |
| peach, studies, survey | The peach's shape, the four studies, and the notebook's figures |
| picture/, easel | Turn a painting into pixels. They run as Wasm, in a worker |
| studio, timeline, keys | The page's state |
| app, stage, still_life, brushes, toolbar, gallery, notebook, help, snapshot | What the page shows |

It uses Stet's look, icons, dialog, toasts, shortcuts and extra/undo. It leaves out extra/data_table, since the shares are seven fixed bars with nothing to sort or search, and extra/zoomable, which would take the drags that paint. It needs no tooltips, since the controls show their labels.
