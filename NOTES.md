# Notes

## Rules that must always hold
1. No garment is worn by two characters in the same scene.
2. A costume that's laid down matches in color or in period, and uses only that company's garments.
3. A rearrangement stands only if every finished costume is still finished and valid. One that's
   refused changes nothing, and one that keeps the rules is never refused.
4. A hint that says a garment completes a costume shows the full reassignment, and following it works.
5. No garment is ever lost or copied: each is in the trunk, on the rack or with one company.
   Putting one back never reorders the trunk.
6. A turn takes one garment, from the section that faces you, and that turns the rack. A turn that has
   ended took exactly one garment, and can't be taken back.
7. The first company to dress its whole cast wins, and nothing changes after that.
8. No costume that's laid down breaks a director's note in force, even if it's unfinished, and no
   garment changes hands across a straight-on.
9. A color or period note is struck exactly when a draft gives the other company all four hats, coats
   or shoes of that color or period, and its role calls for that kind. It never comes back, and no
   costume changes with it. A straight-on is never struck. A draft that strikes a note stands.
10. With notes on or off, no move dresses more roles than the hint does.
11. Whatever the window's size, q never abandons a game without asking.
12. While a person is dressing, the line of keys lists b exactly when b would put the garment back.
13. The two companies' notes differ in color and in period.

## Other rules
- Both plays in a game have the same scene chart, and every chart can be dressed with nine garments.
- Nothing is hidden but the order of the trunk, and the computer doesn't look at that.
- Garments are never discarded, and a company may keep any number that nobody wears.
- An unfinished costume may be laid down if its pieces match so far, and may be taken apart later.
- When a garment is put back, the rack is shown where it stood at once, and isn't seen to turn.
- A hint starts from the costumes that are laid down. So it may redo one that the player finished on
  this turn, and call that role newly dressed.
- During a game, q asks "Abandon this game? (y/n)", and it quits at once before a game or after one.
  In a window under 80 by 24 the game pauses, and q does that whatever box is open. The question stays
  through any resizing. y quits without saving, and any other key brings back the box that was open.
- Keys with Ctrl, Shift-Tab and shifted arrows are ignored, even at that question. The exceptions are
  Ctrl-C, which always quits at once, Ctrl-Z, which suspends the game, and Ctrl-L, which redraws it.
- Director's notes start off, and the menu's choice carries into later games. Each of a seed's games
  always has the same notes, whether or not the earlier ones were played with theirs.
- A garment that breaks a note is marked in the picker, and can be tried on. The cast marks a broken
  note, and a refusal names it, ahead of anything else that's wrong.
- A hint doesn't avoid a draft that would strike a note, but warns "Taking it strikes a rival's note,
  so it can't be put back." After such a draft, the company keeps whatever it has tried on when b says
  "That draft struck a director's note, so it can't be put back." The note is announced until the next
  draft, even if that one is then put back.
- Both computer levels go by the notes in force. In weighing what to send the player, the master also
  allows for the player's notes, and for any that its draft would strike.
- The wardrobe plan lists the winner's color note, period note and straight-on, in that order, with
  "(struck)" after any that was.
