# Elephants Around the Corner

A block printer's puzzle, drawn on a canvas. Line a tablecloth with carved elephants, flowers and spacers. Each corner is masked along its diagonal, so where a block is cut decides whether you get a rosette or a two-headed elephant. Once the vine meets itself all the way around, the cloth is stamped block by block.

    stet run --watch    # serves it at http://127.0.0.1:8080
    stet prove
    stet test           # the page tests need Chromium
    stet test --scripts # these need Python too

It's written in Stet, whose pages are experimental. It has only been tried in Chromium.

## Playing

Click a block to lay it on the highlighted side, or drag it to any side. Drag it along to slide it, or off the border to lift it. **Flip** swaps a block for its mirror twin, **Repeat** copies a side to the opposite one, and **Hint** lays one block of the three-star border that's nearest to yours, in place of any that are in its way. **How to play** lists the keys. Delete lifts a block too, and Escape or a second finger abandons a drag.

There are eight cloths, and **Made to measure** on the shelf orders up to twelve of your own. **Change the blocks** gives one of yours other blocks, and keeps your work on it. Each cloth gives a star for closing the border, one for four rosettes, and one for enough elephants marching the same way. The browser keeps each cloth's draft and best print, and a print can be saved as a picture. **Back to my best print** brings that print back after its border has been reworked.

## Rules and limits

1. Block lengths and gaps are whole numbers, which have to total each side exactly. A gap is one unit, and a cloth allows none, one or two on each side. Bare cloth at the end of a side counts as a gap.
2. The vine has to enter each block in the lane where it left the last. It's painted across a gap. A break counts even where a mask would hide it, and the page marks it.
3. A corner passes only if the two vines reach its diagonal at the same point, and no elephant is cut. Elephants are the only protected figures, so a badly cut flower passes, but isn't a rosette.
4. Only a closed border is stamped. The move that closes it starts the stamping. A border that's changed while it's closed, or is closed by Undo or Redo, waits for **Stamp the cloth**. Until then the order shows its stars, but the shelf doesn't.
5. Every cloth on the shelf can earn three stars. Its customer asks for the most elephants that march one way in any closed border with four rosettes.
6. A border only has blocks that its cloth offers. A saved side that has any other, or whose blocks don't fit or can't be read, opens bare, and a saved print that has such a side earns nothing. If the saved text isn't JSON at all, every cloth starts afresh. The browser keeps a copy of text that couldn't all be read.
7. A print never replaces one that has more stars. It does replace one that has as many, however it was made.
8. A bare stretch of two units or more has its length chalked on it, unless its middle is less than three units from a corner.
9. Tabs share each cloth. A move in a tab that has missed another's work on that cloth isn't made, and the tab shows the newer border. Nor does it go back to a best print that another tab has replaced. A reload opens the cloth that was last chosen in any tab. Choosing the cloth that's on the table counts, and leaves the table and Undo as they are.
10. Saves needn't outlast a browser that's killed, which may lose the last minute's.
11. A finger that goes down on the cloth, and stays within ten pixels of that point, is a tap. It chooses what it went down on, and changes no border. Once it has gone further it's a drag, even if it comes back. A mouse or a pen drags from five pixels.
12. Hint aims at a three-star border that keeps as many of your blocks, just as they lie, as any does. Its elephants may march either way. So if laying blocks on bare cloth can bring a border to three stars, a hint takes none away. A block that would have to slide isn't kept. Hint is disabled whenever the border on the table earns three stars, stamped or not.
13. **Back to my best print** is offered just when the cloth has a best print, the table holds a different border, and no stamping is under way. It shows that print finished, and changes no best print or stars. It's one move, which is saved as the draft, and which Undo takes back after **Rework the border**.
14. In a window that's 320 pixels wide or more, with the browser's font at any size from 16 to 24 pixels, no tag, tick or advice covers a block, a button or another label. They don't grow with the font, and are never smaller than they are in that window at 16.
15. An order has four choices: a size, up to two gaps on each side, any of the blocks, and the colors of one of the eight cloths. Width and height are whole numbers from 22 to 48. The width is at least the height, and at most one and a half times it.
16. An order is taken just when its blocks and gaps can close a border of its size, with four rosettes and at least one elephant. The new cloth opens bare. Otherwise nothing changes, and the form names the nearest size that works, or says that none does. Nearest means the fewest units changed, and ties go to the smaller width, and then the smaller height.
17. Your cloths follow the eight on the shelf, oldest first, and **Next cloth** goes in that order, and then to the form. An order with the same four choices as one of yours opens that one, even on a full shelf. With the same choices as one of the eight, it makes a cloth of your own. Any other order of an allowed size is refused once you have twelve, whether or not it would work.
18. Throwing away a cloth of yours takes its draft and best print with it, and any tab that has it on the table goes to the tray cloth. A move or a stamping in a tab that missed this isn't made, even if the same cloth has been ordered again since. Ordering or throwing away a cloth changes no other cloth's draft, best print or stars.
19. A saved cloth that can't be read, or whose size, gaps and blocks would be refused, is left off the shelf. It doesn't count toward the twelve, and costs no other work.
20. **Change the blocks** makes a cloth of yours offer just the ticked blocks, even on a full shelf. They then count as the blocks that it was ordered with. It keeps its size, gaps, colors, place, draft and best print, and no other cloth changes. By rule 5 its customer may now ask for more elephants, or fewer, so its best print can gain a star. It never loses one.
21. A change of blocks is refused with the reason, and changes nothing, just when:
    - it leaves out a block that's in the cloth's best print, or laid in its draft;
    - an order for the cloth with those blocks would have no border, by rule 16;
    - the customer would ask for so many elephants that the best print would lose a star;
    - another of your cloths has those four choices, since rule 17 couldn't then open both; or
    - another tab has thrown the cloth away.
22. A change of blocks isn't a move. Every tab keeps its cloth on the table as it lies, with any print or stamping. Undo and Redo still go through the moves that were made before, but stop short of a border that has a block which was taken away.
23. A change of blocks is judged by what's saved, and replaces any that another tab has made meanwhile. A tab that missed one makes no move or stamping on that cloth, as in rule 9, and then shows the new blocks. It can still choose the cloth, or throw it away.
24. No touch of two or more fingers changes a border. As soon as a second finger is down, anywhere on the page, any drag is abandoned, and none begins until every finger has lifted. A pinch zooms the page, unless it begins in the middle of a drag.
25. Every picture shows the game as it stands. An open shelf follows another tab's work, and the pictures come back by themselves when the browser restarts its graphics.
26. With forced colors, every name, size and star on the shelf can be read, and the cloth that's on the table has a thick frame.

## What's proved

The proofs are about the game's rules, and the record of each cloth that the page saves. Three gaps apply to every row:

- They say nothing of a step that panics, and the page isn't proved free of panics.
- That each button, key and drag calls the right rule, and what a tab then shows or draws, are only tested. So are Undo and Redo.
- Writing the record to the browser's storage, and reading it back, are only tested.

### Borders and prints

| Proved | Where the proof stops |
|-|-|
| **A border closes** just when all four sides and corners pass, and then no elephant is cut. | The room that an elephant needs comes from the table of blocks. That it fits the artwork is only tested. |
| **A side passes** just when its blocks and permitted gaps total its length, and its vine keeps its lane. No gap is then wider than a unit, even at a corner. The vine is painted across a gap just when the two blocks are a unit apart and their vines are level. | |
| **A corner passes** just when both vines first cross the diagonal at the same point, and no elephant is cut. It's judged from the two ends that really meet there. | Every name for a corner but "Rosette" is only tested. |
| **A rosette** is just a passing corner with a flower of one kind from each side, both cut through their hearts. | |
| **The printed vine is one unbroken loop.** After masking, each side has a single strand, with no hole, jump or stray piece. It ends where the next side's starts. | The vine is taken as straight from unit to unit. The drawn curves are only tested. |
| **Only a closed border is stamped,** and each of its blocks is stamped once, in counterclockwise order. | |
| **A print earns** one star, a second just when every corner is a rosette, and another just when enough of its elephants face one way. | The counts for a border that's still open are only tested. |
| **Each of the eight cloths has a known border that closes, and earns three stars.** The build runs the rules on each. | That they ask for the most elephants that fit is only tested. |
| **Each chalked numeral is the length of the bare stretch that it's centered on,** and just the stretches of rule 8 get one. | |

### Moves and hints

| Proved | Where the proof stops |
|-|-|
| **No block overlaps another, hangs off its side or is one that its cloth doesn't offer,** whatever was saved. | |
| **Laying a block** is refused just when the side has too little bare cloth. Otherwise the others keep their order and facing. Laid where the cloth is bare, it lands exactly there and pushes nothing. | Which place a click or a drag asks for, and where pushed blocks end up, are only tested. |
| **Laying, sliding, Lift, Flip and Clear each change only one side.** Lift and Flip change just the chosen block, and Clear empties the side. A slide keeps every block and its facing, and the others' order. Repeat changes only the opposite side, into a copy. | What a drag does is only tested. So is that a slide moves a block at all, and to where. |
| **A press on the cloth only chooses,** and changes no border. The key that chooses the next block skips none. | That a tap never becomes a drag is only tested. |
| **No hint changes a border that earns three stars.** On any other, a hint lays a missing block of a three-star border that keeps as many of yours as any does. It lifts only blocks that are in its way, and none if adding blocks could earn three stars. | That the border it aims at earns three stars is checked on every call. That the check always passes, and that hints get there in the end, are only tested. |

### Your saved work

| Proved | Where the proof stops |
|-|-|
| **A move never replaces a draft that its tab hasn't seen.** It's saved just when the border that it began from is the saved draft, and its cloth is still on the shelf with the same blocks. No other cloth changes. | That each move gives the border that it really began from is only tested. |
| **Printing never loses a star.** A new print is kept unless the one before has more stars, or its cloth has been thrown away or given other blocks. No other cloth changes. | Only the stars are safe. A print with as many replaces the one before, even from a tab that hasn't seen that one. |
| **Back to my best print makes that print's border the draft,** and changes no best print, stars or other draft. It's refused just when the saved draft, best print or blocks aren't the ones that the tab knew, or the cloth has been thrown away. There's a print to go back to just when the best is of a different border. | |

### Cloths of your own

| Proved | Where the proof stops |
|-|-|
| **Nobody is told that no border works when one does.** If any allowed size works, one is named, and no nearer one works. The allowed sizes are just those of rule 15. | That the named size works is checked on every call. That "nearer" is measured as rule 16 says, ties included, is only tested. |
| **Every cloth of yours on the shelf can earn three stars,** whatever was saved. The number of elephants that's worked out for an order is as many as any border with four rosettes has marching one way. | That it can earn them is checked on every call. That the shelf lists all your cloths, in order, each asking for that number, is only tested. |
| **Ordering or throwing away a cloth changes no other cloth's draft, best print or stars.** A refused order changes nothing, a new cloth opens bare, and the eight can't be thrown away. | The limit of twelve, opening a cloth that was ordered before, and never mistaking a new cloth for one that was thrown away are only tested. |
| **Changing a cloth's blocks moves or lifts no laid block, and costs no best print or star.** The cloth then has just the ticked blocks, and keeps its size, gaps and colors. No other cloth changes, and nor does the order in which they're saved. | |
| **A refused change of blocks changes nothing,** and the reason that's given is one of rule 21's, and true. Using the blocks that a cloth already has changes nothing either. | It's only tested that a cloth whose blocks another tab has changed isn't taken for one that was thrown away, and that two cloths never get the same four choices. |

## What's checked as it runs

A move panics, and so changes nothing, if it's given a block that the cloth doesn't offer, a row of the wrong length, or a block's index that's out of range. So does a hint that would hang off its side. That the page never asks for one of those is only tested.

The search for a border checks its answer on every call: that it closes, has four rosettes, and has as many elephants and kept blocks as the search counted. An order checks that its cloth can earn three stars, and that a size works before naming it. A change of blocks makes the first of those checks too, and a hint checks that its cloth asks for the most elephants that fit. Each panics otherwise, and that none ever does is only tested.

## What's only tested

- That the artwork agrees with the rules. Tests trace the outline of every elephant, flower and vine at each place near a corner, and compare it with what the rules call cut or crossing.
- That the canvas shows the loop. On each of the eight known borders, a test samples the printed vine at every unit and gap, except where a flower lies over it.
- The numerals as they're drawn. A test reads them from the canvas on all four sides, telling the digits apart by their loops.
- Slides, against a plain model, and that hints lead to three stars, both from randomly laid borders.
- The search, against laying out every row on small cloths. The nearest size, against ordering each size in turn. The shelf, with its changes of blocks, against a plain list. Undo and Redo after a change of blocks, against a list of the borders.
- The names of the joins other than rosettes, the tallies and the advice.
- That damage to one part of the saved text costs no other part, with any JSON written over it.
- That the table shows just what's saved, and that a print on it is of that border. Both are checked after every event of every page test.
- Taps, on random blocks all round the palace cloth, and at the limit of ten pixels. That a tap doesn't dim the cloth is only checked in the style sheet's text, since a test can't see the browser's highlight.
- Touches of up to three fingers, which land, move and lift at random all over the page, and a mouse that drags meanwhile. A script pinches the cloth, the tray and the toolbar, and reads the zoom.
- That the pictures come back. A script crashes Chromium's graphics process under the table, a finished print, the shelf, both forms, the help and a carried block, and compares every canvas. A page test compares an open shelf with a newly opened one, after each of another tab's moves.
- High contrast. A script forces the light and the dark colors, and measures the contrast of the words and icons on each screen, and the frame on the shelf, from screenshots.
- That labels keep apart, with the longest ones on the eight cloths and on five of the smallest, widest and largest that can be ordered, in eleven windows from 320 pixels wide. A script tries every font size from 16 to 24 pixels, on six borders in fourteen windows, with touch screens and scroll bars. It checks the labels' sizes and the toolbar's dividers too.
- The page: clicks, drags, touch, keys, Undo, when stamping starts, the order form, changing the blocks, the shelf, the toolbar's dividers, two tabs, which cloth a visit opens, a tab that has missed saves, and a phone's layout. These tests read back its words and figures, and sample the canvas's pixels.

Speed was measured by hand, in Chromium, with eleven of the largest cloths on the shelf. A hint took about a tenth of a second, and the slowest answer to an order under a fifth. With the processor slowed four times, each took under half a second. Nothing searches during a drag. With twelve of the largest cloths, and a thousand moves to undo, a change of blocks took under a fifth of a second, or two thirds with the processor slowed.

Touch, the font size and forced colors are all emulated in Chromium, and the graphics that are restarted are drawn in software. A real phone, a real graphics driver and a system's own contrast themes and typefaces can only be checked by hand, and haven't been.

The ornament has only been checked by eye. Nobody has listened to the stamping's thud.

## The code

In site/src, rules/ has the game, with no vars or views. The claim that the vine is one loop is in rules/loops.stet. Hints and orders share one search: rules/surveys.stet finds the best ways to fill a side, and rules/searches.stet joins four of them. The longer proofs are in rules/proofs/. art/ has the carvings as plain data, paint/ draws them, state/ has the vars, and views/ has the markup. Every canvas is a `Picture`, which paints itself again when it has to, and a claim in app.stet stops any other view from painting a scene. The scripts in test/ drive the built page in Chromium, for what a page test can't set or see.

It uses Stet's look, icons, dialog, toasts, tooltips, shortcuts and extra/undo. It leaves out extra/sortable, which puts HTML rows in order, since these blocks lie on a canvas, at exact distances along four sides that each face a different way. It leaves out the combobox's MultiSelect too, which picks by typing, since both forms show all thirteen blocks by their carvings.
