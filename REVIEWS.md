# Reviews

## 2027-01-09, at 5de2358

Two small bugs, both with two tabs. Neither loses any work. "The red cloth" is TICKET.md's.

### Bugs

1. **A reload opens the wrong cloth.**
   - Input: in one tab, choose the tea cloth from the shelf. In a second, choose the palace cloth, and close that tab. In the first, choose the tea cloth from the shelf again, lay a jasmine, and reload.
   - Right: the tea cloth. README's rule 9 says that a reload opens the cloth that was last chosen in any tab.
   - Seen: the palace cloth opens. The jasmine is still on the tea cloth.
2. **An open shelf shows an old picture beside new stars.**
   - Input: lay a marigold, a tendril and an elephant on the red cloth. Open the shelf in a second tab. In the first, press Hint until the cloth is stamped.
   - Right: the second tab's shelf shows the print, as it does when it's newly opened. Tabs share each cloth (rule 9), and the picture and the stars are of the same print.
   - Seen: it shows three stars under a picture of the three laid blocks, for as long as the shelf stays open.

### For the owner to decide

README.md allows each of these, and each was seen.

1. **A finished cloth can't be given a block that makes room for more elephants** (rule 21). With its three-star print, the red cloth is refused the mother and calf. The only way round is to order another cloth. Unticking can be one-way too: the same print has two stars on a cloth with the mother and calf, gains a third when that's unticked, and the block is then refused. Nothing warns of that. Should a print keep the stars that it earned instead?
2. **Unticking a block can put cleared work beyond Undo, with no warning** (rule 22). Lay a sprig after those three blocks, press Clear, and untick the sprig. Undo is then disabled, even once the sprig is ticked again, so all four blocks are gone.
3. **Use these blocks, with no tick changed, can take back another tab's change** (rule 23). Open the form in one tab, give the cloth the curl in another, and press the button in the first. The curl goes, and nothing says so. The ticket's case 3 says that unchanged ticks leave everything as it was.
4. **A tab that missed another's work can stamp over its best print** (rule 7). Both tabs show a closed three-star border that isn't stamped. One prints a different three-star border, and then clears a side. The other presses Stamp the cloth. The newer print is replaced, no stamping is shown, and nothing says so. Rule 9 only bars a move, though rule 23 reads as if it barred a stamping too. This took a tab whose storage events were blocked by hand. A frozen tab, and one that came back by Back, both caught up first.

### What was tried

All of it was on the built page, in Chromium, with emulated touch and no real phone.

- About 95 random orders and 2,600 random steps in two tabs, half of them with missed saves. They took in 2,500 hints and 540 changes of blocks. Closing, stars, the elephants asked for, the nearest size and the reasons for refusals all agreed with a model that was written apart from the code, and nothing panicked.
- Sizes at each limit and oddly typed, ticks in another order, keys behind each form, double clicks and taps, a reload during the stamping, saving a picture, full storage, and saved text cut short.
- Long labels on 45 sizes of cloth in twelve windows, and the toolbar's dividers at every width from 320 to 419 pixels.
- Twelve of the largest cloths. The shelf opened in 0.3 s, and a change of blocks took 0.2 s.
