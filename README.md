# Elephants Around the Corner

This is a puzzle that you play in a browser. You are a block printer, and a customer wants a border around a tablecloth. You line its four sides with carved wooden blocks of elephants, flowers and leaves, so that the vine which runs through them meets itself all the way around.

The corners are the hard part. A printer lays paper along each corner's diagonal, which cuts off the block underneath. That paper is the *mask*. Two flowers of one kind that are cut through their hearts join into a *rosette*, but two elephants can join into one with two heads.

When the border works, it *closes*, and the cloth is stamped block by block. The result is a *print*, which earns up to three stars.

## Your first cloth

You need Stet, which is the language that the game is written in, and Node 22.15 or later. Run this in the project's folder, and open http://127.0.0.1:8080.

    stet run --watch

A first visit opens the tray cloth, which has a two-headed elephant in its bottom right corner. The blocks to choose from are listed under **Blocks**, and a tag on each side counts how much of it is filled.

1. Click the right side's half of that elephant, and press **Lift**. Do the same with the bottom side's half.
2. Click the right side's tag, which now says "16 of 22". Click **Marigold** and then **Tendril**, and it says "22 of 22".
3. Click the bottom side's tag, which says "16 of 30". Click **Elephant** and then **Tendril**, and press **Flip** so that the tendril's vine meets the elephant's.
4. Click **Sprig** and then **Marigold**. The page says "Stamping 28 blocks…", and the print earns three stars.

You can also drag a block to any side, along a side, or off the border. **Repeat** copies a side to the opposite one, and **Hint** lays a block for you. **How to play** lists the keys. **Cloths** opens the shelf, which has eight cloths, and **Made to measure** there orders one of your own.

## The rules

### Sides and corners

- Lengths are whole units, and the blocks and gaps on a side have to total it exactly. A gap is one unit, and a cloth allows none, one or two on each side. Bare cloth at the end of a side counts as a gap.
- A border only has blocks that its cloth offers.
- The vine runs at one of three distances from the hem, which are its *lanes*. It has to enter each block in the lane where it left the last, and is painted across a gap. A break counts even where a mask would hide it, and the page marks it.
- A corner passes only if the two vines reach its diagonal at the same point, and no elephant is cut. A badly cut flower passes, but isn't a rosette.
- A bare stretch of two units or more has its length chalked on it, unless its middle is less than three units from a corner.

### Stamping and stars

- Only a closed border is stamped, and the move that closes it starts the stamping. A border that's changed while it's closed, or is closed by Undo or Redo, waits for **Stamp the cloth**. Until then its stars show beside the cloth, but not on the shelf.
- A print earns a star for closing, one for four rosettes, and one for enough elephants marching the same way. The customer asks for as many as any closed border with four rosettes can have, so every cloth can earn all three. A print can be saved as a picture.
- Hint lays one block of a three-star border, in place of any that are in its way. It aims at one that keeps as many of your blocks, just as they lie, as any does, and whose elephants may march either way. So it takes nothing away if laying blocks on bare cloth could earn three stars. It's disabled whenever the border on the table earns three, stamped or not.

### Your saved work

- The browser keeps two things for each cloth. Its *draft* is the border as you left it, and its *best print* is the one with the most stars. A new print replaces one that has as many, however it was made.
- **Back to my best print** is offered just when the table holds a different border, and no stamping is under way. It shows that print finished, and changes no best print or stars. It's one move, which is saved as the draft, and which Undo takes back after **Rework the border**.
- A visit opens the cloth that was last chosen in any tab. Choosing the cloth that's on the table counts, and leaves the table and Undo as they are.
- A saved side opens bare if its blocks can't be read, don't fit or aren't offered, and a print with such a side earns nothing. A saved cloth that can't be read, or would be refused as an order, is left off the shelf, takes up no room there and costs no other work. If the saved text isn't JSON at all, every cloth starts afresh. The browser keeps a copy of text that couldn't all be read.
- A browser that's killed may lose the last minute's saves.

### Cloths of your own

- An order has four choices: a size, up to two gaps on each side, any of the blocks, and the colors of one of the eight cloths. Width and height are whole numbers from 22 to 48. The width is at least the height, and at most one and a half times it.
- An order is taken just when its blocks and gaps can close a border of its size, with four rosettes and at least one elephant. The new cloth opens bare. Otherwise nothing changes, and the form names the nearest size that works, or says that none does. Nearest means the fewest units changed, and ties go to the smaller width, and then the smaller height.
- An order with the same four choices as a cloth of yours opens that cloth, but one that matches one of the eight makes a new cloth. Once you have twelve, any order for a new cloth of an allowed size is refused, whether or not it would work.
- Your cloths follow the eight on the shelf, oldest first. **Next cloth** goes in that order, and then to the form.
- Throwing away a cloth takes its draft and best print with it, and any tab that has it on the table goes to the tray cloth. Ordering, changing or throwing away one cloth changes no other's draft, best print or stars.

### Changing a cloth's blocks

- **Change the blocks** makes a cloth of yours offer just the ticked blocks, even on a full shelf, as if it had been ordered with them. It keeps its size, gaps, colors, place, draft and best print. Its customer may now ask for more elephants or fewer, so that print can gain a star, but it never loses one.
- A change is refused with the reason, and changes nothing, just when:
  - it leaves out a block that's in the best print, or laid in the draft;
  - no border would close with four rosettes and an elephant;
  - the customer would ask for so many elephants that the best print would lose a star;
  - another of your cloths has the same four choices; or
  - another tab has thrown the cloth away.
- A change isn't a move. Every tab keeps its cloth on the table as it lies, with any print or stamping. Undo and Redo still go through the earlier moves, but stop short of a border that has a block which was taken away.

### Several tabs

Tabs share each cloth, and follow each other's work. A tab that has been asleep may miss some, and only catches up when it next saves.

- If it missed a move on its cloth, its own move isn't made. It says so, and shows the newer border. Nor does it go back to a best print that has been replaced.
- A missed move doesn't bar **Stamp the cloth**. The border that the tab was showing is printed, and becomes the best print unless that has more stars. The other tab's draft is kept, and this tab then shows that draft, with no stamping and no message.
- If it missed a change of blocks, it makes no move or print on that cloth, and then shows the new blocks. It can still choose the cloth, or throw it away.
- If it missed that the cloth was thrown away, it makes no move or print on it, even if the same cloth has been ordered again.
- A change of blocks is judged by what's saved, and replaces any that another tab has made meanwhile.

### Touch and the screen

- A finger that goes down on the cloth, and stays within ten pixels, is a tap. It chooses what it went down on, and changes no border. Once it has gone further it's a drag, even if it comes back. A mouse or a pen drags from five pixels. Escape abandons a drag, and Delete lifts the chosen block.
- No touch of two or more fingers changes a border. A second finger, anywhere on the page, abandons any drag, and none begins until every finger has lifted. A pinch zooms the page, unless it begins in the middle of a drag.
- In a window that's 320 pixels wide or more, with the browser's font at any size from 16 to 24 pixels, no tag, tick or advice covers a block, a button or another label. They don't grow with the font, and are never smaller than they are in that window at 16.
- Every picture shows the game as it stands, on an open shelf too. The pictures come back by themselves when the browser restarts its graphics.
- With forced colors, every name, size and star on the shelf can be read, and the cloth that's on the table has a thick frame.

## Known limits

- A cloth that asks for one elephant says "1 elephants".
- The cloth isn't redrawn when only the screen's pixel ratio changes.

## How we know that it works

    stet prove
    stet test --scripts    # This needs Chromium and Python.

### What is proved

The proofs cover the game's rules and its record of your work, but not the page around them. They say nothing of a step that panics, and the page isn't proved free of panics.

- A border closes just when each side adds up and carries the vine, and at each corner the vines meet and no elephant is cut. A rosette, a print's stars and each chalked length are worked out just as the rules say.
- Only a closed border is stamped, each block once and in order. Its vine, taken as straight from unit to unit, is one unbroken loop.
- Each of the eight cloths has a border that closes and earns three stars.
- No block overlaps another, hangs off its side or is one that its cloth doesn't offer, whatever was saved.
- Laying a block is refused just when its side has too little bare cloth. Laying, sliding, Lift, Flip, Clear and Repeat each change only one side.
- No hint changes a three-star border. On any other, it aims at a border that keeps as many of your blocks as any three-star border does. It lays one block of that, and lifts only those that are in its way.
- A move is saved only over the draft that it began from. No print, going back or change of blocks loses a star, and a change of blocks moves no laid block.
- Nobody is told that no border works when one does. A refused order or change of blocks changes nothing, and the reason for refusing a change is true.
- Ordering, changing or throwing away one cloth changes no other's draft, best print or stars.

Three things are checked on every call instead, and the step panics if one is false: that a hint aims at a three-star border, that a cloth of your own can earn three stars, and that a size which the form names works.

### What is only tested

Take every other rule as only tested. That includes:

- that each button, key, tap and drag calls the right rule with the right border, where a block ends up, Undo and Redo, and all that the page says and draws;
- writing to the browser's storage, reading damaged text, and what each of several tabs shows;
- that the artwork agrees with the rules about what a mask cuts;
- that hints get to three stars in the end, and that the checks above never fail;
- that the eight cloths ask for the most elephants that fit, how "nearest" is measured for a size, and the shelf's order and its limit of twelve;
- pinching, font sizes, forced colors and restarted graphics, which are all emulated in Chromium.

### What was checked by hand, or not at all

The ornament has only been checked by eye. Speed was measured by hand, with a shelf of the largest cloths: a hint, an order and a change of blocks each took a fifth of a second or less.

Nobody has tried a browser other than Chromium, a real phone, a real graphics driver, or a system's own contrast themes and typefaces. Nobody has listened to the stamping's thud. Stet's support for pages is itself experimental.

## The code

The program is in site/src, and its styles are in site/style.css.

| Folder | What it holds |
|-|-|
| rules/ | The game and its claims, with no vars or views. The saved record is the *ledger*, in ledgers.stet and ledgers/. Hints and orders share the search in surveys.stet and searches.stet. The longer proofs are in proofs/. |
| state/ | The vars: the cloth on the table, a drag and the stamping. |
| views/ | The markup. Every canvas is a `Picture`, which paints itself again when it has to. |
| art/ and paint/ | The carvings as plain data, and the code that draws them. |

Tests sit beside the code. They share the steps in helpers.tests, and the cloths and borders in rules/samples.tests. The scripts in test/ drive the built page, for what a page test can't set or see.

The page uses Stet's look, icons, dialog, toasts, tooltips, shortcuts and extra/undo. It leaves out extra/sortable, which orders HTML rows, since these blocks lie at exact distances on a canvas. It leaves out the combobox's MultiSelect too, which picks by typing, since both forms show every block by its carving.
