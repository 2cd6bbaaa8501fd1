# Notes

## Open questions
SPEC.md is a short brief. These are the readings that the program takes, for the owner to overrule.
- **What is a costume?** Each role calls for two or three of a hat, a coat and shoes. If every role
  called for the same pieces, whole costumes would be passed around and single garments almost never.
- **Who is the rival?** The computer, or a second person at the same keyboard.
- **What does "printed" mean?** The plan is shown when the game ends, and written to standard output
  when the program exits. It reaches a file or a printer only if the player sends that output there.
- **What if the garments run out first?** The game is a draw, even if one company has dressed more.
- **Should a hint build on costumes that aren't laid down yet?** It starts from those that are, so it
  may redo one that the player finished on this turn, and call that role newly dressed. It shows the
  change. It could keep such a costume whenever that dresses as many.
- **Should the second company get a last turn?** It doesn't, since the first to dress its cast wins.
  Between two computer players of the same skill, the one that goes first wins a little over 60% of games.

## Rules that must always hold
1. No garment is worn by two characters in the same scene.
2. A costume that's laid down matches in color or in period, and uses only that company's garments.
3. A rearrangement stands only if every finished costume is still finished and valid. One that's
   refused changes nothing, and one that keeps the rules is never refused.
4. A hint that says a garment completes a costume shows the full reassignment, and following it works.
5. No garment is ever lost or copied: each is in the trunk, on the rack or with one company.
6. A turn takes one garment, from the section that faces you, and that turns the rack.
7. The first company to dress its whole cast wins, and nothing changes after that.

## Other rules
- The deck has one garment for each of 3 kinds, 4 colors and 4 periods. The rack holds 18 of them.
- Both plays in a game have the same scene chart, and every chart can be dressed with nine garments.
- Nothing is hidden but the order of the trunk, and the computer doesn't look at that.
- A hook is refilled from the trunk at once. When the trunk is empty, the rack turns on past any empty
  section.
- Garments are never discarded, and a company may keep any number that nobody wears.
- An unfinished costume may be laid down if its pieces match so far, and may be taken apart later.
- Putting a garment on a role takes it off anyone who shares a scene with that role.
- A draft can't be undone.
- A hint names a garment only if fewer roles could be dressed without it. After that, it leaves the
  finished costumes that are laid down alone if it can, and chooses among garments to do so.
- The Larks go first in the first game, and the companies alternate after that.
- The computer plays the Owls. If it wins, its plan is shown and printed too.
- In a window under 80 by 24, the game pauses and only q and Ctrl-C work.
- A game that's abandoned isn't saved.
