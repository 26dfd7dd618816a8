# Reviews

## 2027-01-09, at 5de2358

Two small bugs, both with two tabs. Neither loses any work. "The red cloth" is TICKET.md's.

### Bugs

1. **A reload opens the wrong cloth.**
   - Input: in one tab, choose the tea cloth from the shelf. In a second, choose the palace cloth, and close that tab. In the first, choose the tea cloth from the shelf again, lay a jasmine, and reload.
   - Right: the tea cloth. README's rule 9 says that a reload opens the cloth that was last chosen in any tab.
   - Seen: the palace cloth opens. The jasmine is still on the tea cloth.
2. **An open shelf shows an old picture beside new stars.**
   - Input: lay a marigold, a tendril and an elephant on the red cloth. Open the shelf in a second tab. In the first, press Hint until the cloth is stamped.
   - Right: the second tab's shelf shows the print, as it does when it's newly opened. Tabs share each cloth (rule 9), and the picture and the stars are of the same print.
   - Seen: it shows three stars under a picture of the three laid blocks, for as long as the shelf stays open.

### For the owner to decide

README.md allows each of these, and each was seen.

1. **A finished cloth can't be given a block that makes room for more elephants** (rule 21). With its three-star print, the red cloth is refused the mother and calf. The only way round is to order another cloth. Unticking can be one-way too: the same print has two stars on a cloth with the mother and calf, gains a third when that's unticked, and the block is then refused. Nothing warns of that. Should a print keep the stars that it earned instead?
2. **Unticking a block can put cleared work beyond Undo, with no warning** (rule 22). Lay a sprig after those three blocks, press Clear, and untick the sprig. Undo is then disabled, even once the sprig is ticked again, so all four blocks are gone.
3. **Use these blocks, with no tick changed, can take back another tab's change** (rule 23). Open the form in one tab, give the cloth the curl in another, and press the button in the first. The curl goes, and nothing says so. The ticket's case 3 says that unchanged ticks leave everything as it was.
4. **A tab that missed another's work can stamp over its best print** (rule 7). Both tabs show a closed three-star border that isn't stamped. One prints a different three-star border, and then clears a side. The other presses Stamp the cloth. The newer print is replaced, no stamping is shown, and nothing says so. Rule 9 only bars a move, though rule 23 reads as if it barred a stamping too. This took a tab whose storage events were blocked by hand. A frozen tab, and one that came back by Back, both caught up first.

### What was tried

All of it was on the built page, in Chromium, with emulated touch and no real phone.

- About 95 random orders and 2,600 random steps in two tabs, half of them with missed saves. They took in 2,500 hints and 540 changes of blocks. Closing, stars, the elephants asked for, the nearest size and the reasons for refusals all agreed with a model that was written apart from the code, and nothing panicked.
- Sizes at each limit and oddly typed, ticks in another order, keys behind each form, double clicks and taps, a reload during the stamping, saving a picture, full storage, and saved text cut short.
- Long labels on 45 sizes of cloth in twelve windows, and the toolbar's dividers at every width from 320 to 419 pixels.
- Twelve of the largest cloths. The shelf opened in 0.3 s, and a change of blocks took 0.2 s.

## 2027-01-09, a second look, at 545d276

Four small bugs, all in what the page shows. None loses work or misjudges a border. The code hasn't changed since the review above, so its findings still stand.

### Bugs

1. **With larger text in a narrow window, the labels cover the blocks and take their taps.**
   - Input: set Chromium's font size to Large (20 pixels). On a first visit at 320 by 640, tap the middle of the bottom side's second elephant.
   - Right: the elephant is chosen, as it is at the usual font size. The ticket asks for a page that's usable from 320 pixels wide.
   - Seen: the tag "21 of 30" lies over the elephant and takes the tap, so nothing is chosen. Very large (24 pixels) does the same at 360 by 740. With Very large at 320, the advice hides the middle of the top and bottom sides, and ticks and tags spill onto the header and the toolbar. In a desktop window of that width, the toolbar's second row also begins with a divider, against case 7.
2. **The cloth and the blocks go blank when the browser restarts its graphics.**
   - Input: open the page with an accelerated canvas, and restart Chromium's GPU process. I used software GL and DevTools' `Browser.crashGpuProcess`.
   - Right: the same picture, once the browser has restored the canvases. Nothing in the game has changed.
   - Seen: the tags float over an empty table, and the tray has names with no carvings. A move brings back the cloth, but not the carvings. A finished print vanishes too, and clicking it doesn't help. A reload brings it back.
3. **In high contrast, the shelf hides the name of the cloth that's on the table.**
   - Input: emulate forced colors, and press Cloths.
   - Right: "Tray cloth" can be read, like the other seven names.
   - Seen: it's white on white in the light scheme, and black on near black in the dark one.
4. **The customer asks for "1 elephants".**
   - Input: order 25 by 22, with no gaps, calf, marigold and lotus. Counterclockwise, lay these:
     - bottom: five marigolds and a flipped lotus;
     - right: a lotus, three marigolds and a flipped lotus;
     - top: a lotus and five marigolds;
     - left: a marigold, a flipped lotus, a lotus and two marigolds.
   - Right: "1 elephant", since this cloth asks for one.
   - Seen: "For the last star, find room for 1 elephants marching one way."

### For the owner to decide

1. **Pinching the cloth doesn't zoom, and can lift a block** (rule 11). On a first visit at 390 by 844, put a finger on the bottom side's second elephant and another on the middle of the cloth, and spread them. The elephant is dragged off, and the side falls to "16 of 30". Undo brings it back. A pinch on the text below does zoom. Should a second finger abandon the drag?
2. **The cloth isn't redrawn for a sharper screen.** When the emulated pixel ratio went from 1 to 2 in a window of the same size, the canvas kept its 880 pixels, even after a move. I had no second monitor to try it on.

### What was tried

All of it was on the built page, in Chromium, with emulated touch and no real phone. Nothing panicked.

- 405 random drags, by mouse and finger, from the tray and between all four sides, on three sizes of cloth. Each landed or was refused as it should be, and kept the other blocks. Undo and Redo were checked after some of them.
- Drags that meet a key, the right button, the window's edge or another tab's change of blocks. Long presses, quick taps, a zoomed page, and turning the phone during a tap.
- Keys behind the shelf, the help and the question before throwing away, also once the focus is lost. Double clicks on buttons that are replaced under the pointer.
- Four font settings in 24 windows, with scroll bars, from 320 by 256 to 3840 by 2000. The usual font was right in all of them, and rule 14 held with every font.
- Storage that's denied, or cleared by another tab. Saves in the oldest format, and with huge numbers, odd names or deep nesting. Throwing a cloth away does erase its saved draft and print.
- Prints with a rosette of each of the five flowers, by eye. The thud is started once for each block, and never when muted, though I couldn't listen to it. A border of 96 poppies is stamped in 23 s, even with the processor slowed four times.
