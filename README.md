# Painting a Peach with Mold

A clean peach, five invented molds, and two weeks. Your strokes are spores. They spread into fuzzy colonies that lay down a colored ring every night, merge with their friends, and leave a bare seam against their rivals.

    stet run --watch    # serves the page, and prints its address
    stet test           # runs the tests, of which the page's need Chromium
    stet prove          # proves the claims
    stet release        # writes the site to site/dist

The page is written in Stet, whose pages are experimental. It has only been tried in Chromium.

## Using it

Pick a mold, and tap or drag on the peach. Brush on **salt** to protect an area or fence it off, and **bruise** the skin to lead mold along. Then slide through the days, or press **Grow**. Point at the peach to see who reached that spot, and when.

There are four studies to watch or paint over. Your painting is kept in the browser, though its Undo history isn't, and **Save picture** downloads a PNG. **How it works** lists the keys, including those for painting without a pointer.

## Where the brief was silent

- Every stroke lands on day 0, whichever day is showing, and so does salt. A new stroke regrows the whole two weeks. The page opens on day 5, so that the first stroke blooms at once.
- A stroke drops its first spore where the brush first touches skin, and a drag scatters more along its way. A stroke that touches no skin isn't kept.
- Friendship goes by family. Verdigris and Sulfur Moth are friends, so are Bishop’s Plush and Midnight Felt, and Widow’s Veil has only itself. If two rivals had a friend in common, it would creep up their seam and fill it.
- Friends' colors run together where they meet, but each patch still belongs to one of them.
- The seam outranks "first come": a colony doesn't get a patch that's within two of a rival, even if it's the first there.
- If spores clash on day 0, the earlier stroke wins. Later ties, within one minute, always fall the same way.
- The peach comes with two small bruises.

## The rules, and what's proved

The skin is a grid of patches. These rules are proved for any skin and any spores, and most are stated in [laws.stet](site/src/laws.stet).

- **A patch belongs to at most one colony.** This one needs no proof, since a patch has room for only one.
- **It goes to the colony that reaches it first,** unless it's salted or a rival is too near. Nothing else leaves a gap, so friends grow until they touch.
- **Mold comes from somewhere.** Each patch was sown, or was reached from a neighbor in the same colony, in just the time that the step takes.
- **Salted patches never grow anything.** Nothing grows under any dab of the salt brush, whatever was painted before or after.
- **Rivals leave at least two patches between them,** and no third colony grows in their seam.
- **Borders never move.** A patch that a colony holds on one day is that colony's on every later day. Growth is worked out without knowing the day, and the slider only reads it.

These are only tested:

- How long a step takes. It's proved that the five paces differ, and that the formula for a step gives at most half the time on a bruise. That it's given the right strain and patch is tested, as are which patches are neighbors and which strains are rivals.
- Turning a stroke into dabs, spores and bruises, the shape of a dab, and that a closed loop of salt has no gaps.
- The picture: mold is drawn on no skin but what a colony holds, each night leaves a ring, and sliding back to a day gives the same pixels. A spore's speck is drawn larger than its patch, and new growth starts out too thin to see, so the drawn edge runs up to a day behind the figures.
- The notebook's figures, Undo, saving, two tabs at once, touch, the keys and the layout.

No test covers a stroke that the browser cancels or that ends in another window, what the saved PNG shows, or the messages for a browser that can't draw or save it.

## The code

All of it is in site/src.

| Files | What they do |
|-|-|
| grid, calendar, strains, skin, stroke, painting, laws, growth | The rules, with their claims |
| peach, studies, survey | The peach's shape, the four studies, and the notebook's figures |
| picture/, easel | Turn a painting into pixels. They run as Wasm, in a worker |
| studio, timeline, keys | The page's state |
| app, stage, still_life, brushes, toolbar, gallery, notebook, help, snapshot | What the page shows |

It uses Stet's look, icons, dialog, toasts, shortcuts and extra/undo. It leaves out extra/data_table, since the shares are seven fixed bars with nothing to sort or search, and extra/zoomable, which would take the drags that paint. It needs no tooltips, since the controls show their labels.
