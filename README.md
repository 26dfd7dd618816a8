# Elephants Around the Corner

A block printer's puzzle, drawn on a canvas. Line a tablecloth with carved elephants, flowers and spacers. Each corner is masked along its diagonal, so where a block is cut decides whether you get a rosette or a two-headed elephant. Once the vine meets itself all the way around, the cloth is stamped block by block.

    stet run --watch    # serves it at http://127.0.0.1:8080
    stet prove
    stet test           # the page tests need Chromium

It's written in Stet, whose pages are experimental. It has only been tried in Chromium.

## Playing

Click a block to lay it on the highlighted side, or drag it to any side. Drag it along to slide it, or off the border to lift it. **Flip** swaps a block for its mirror twin, **Repeat** copies a side to the opposite one, and **Hint** lays one block of a known border, in place of any that are in its way. **How to play** lists the keys.

There are eight cloths. Each gives a star for closing the border, one for four rosettes, and one for enough elephants marching the same way. The browser keeps each cloth's draft and best print, and a print can be saved as a picture.

## The rules

1. Block lengths and gaps are whole numbers, which have to total each side exactly. A gap is one unit, and a cloth allows none, one or two on each side. Bare cloth at the end of a side counts as a gap.
2. The vine has to enter each block in the lane where it left the last. It's painted across a gap.
3. A corner passes only if the two vines reach its diagonal at the same point, and no elephant is cut. Elephants are the only protected figures, so a badly cut flower passes, but isn't a rosette.
4. Only a closed border is stamped. The move that closes it starts the stamping. A border that's changed while it's closed, or is closed by Undo or Redo, waits for **Stamp the cloth**.
5. Every cloth has a known border that works.

## What's proved

These are claims in site/src/rules, and they're about calls that return. The page isn't proved free of panics.

- No block overlaps another or hangs off its side, even in a border that's read from storage.
- Laying a block in a row is refused just when the side has too little bare cloth. Otherwise it keeps all the other blocks, in their order.
- A side is accepted just when its blocks and permitted gaps total its length, and its vine keeps its lane from block to block. No two of its neighbors are then more than a unit apart.
- A corner passes just when both sides' vines first cross the diagonal at the same depth, and each elephant has the room that the table of blocks gives it. A block's crossing is really on its vine, taken as straight from unit to unit, and none is overlooked.
- A border closes just when all four sides and corners pass, and then every elephant has room at both ends. A `Print`, which is what the stamping code takes, can only hold a closed border.
- Each cloth's known border closes. The build works that out by running the rules on it.

## What's only tested

- That the artwork agrees with the rules. Tests trace the outline of every elephant, flower and vine at each place near a corner, and compare it with what the rules call cut or crossing.
- That each known border earns three stars with the blocks on offer, and that hints lead to three stars from randomly laid borders.
- The names of the joins, rosettes, stars, advice, where a pushed block ends up, and saving.
- The page: clicks, drags, touch, keys, the order of stamping, two tabs and a phone's layout. These tests read back its words and figures, and sample the canvas's pixels.

The ornament and the numerals that are chalked on the cloth have only been checked by eye. Nobody has listened to the stamping's thud.

## The code

In site/src, rules/ has the game, with no vars or views. art/ has the carvings as plain data, paint/ draws them, state/ has the vars, and views/ has the markup.

It uses Stet's look, icons, dialog, toasts, tooltips, shortcuts and extra/undo. It leaves out extra/sortable, which puts HTML rows in order, since these blocks lie on a canvas, at exact distances along four sides that each face a different way.
