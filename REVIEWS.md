# Reviews

## 2027-01-08, at 53e9d1a
No bug found.

### What was tried
All of this was on the built program, in a terminal.
- 180 games between friends, 120 of them with notes, read off the screen and compared with a separate
  model of the rules. They had 2,581 hints, 5,761 refused rearrangements, 3,960 put-backs, 162 drafts
  that struck a note, 52 draws and 128 printed plans. Nothing differed.
- 200 games to a bare rack, with a hint and a put-back on every turn, and 400 against the master. None
  took a second. Six more let the master play at its own pace, with the rules opened, q pressed or
  the window shrunk during its turn.
- 150,000 random keys, with resizing, and the largest, smallest and malformed seeds. Nothing panicked.
- A winner's plan sent to a file. It's kept after q, Ctrl-C, SIGINT, SIGTERM, SIGHUP, a closed
  terminal, and abandoning the next game. On a full disk the program says so, and exits with 101.

### For the owner to decide
Each of these is as README.md or NOTES.md says, but could hurt a player.
1. **b refuses a draft that strikes a note,** though the ticket allows it "in any kind of game". This
   is the open question in NOTES.md. With `--seed 532`, press d and 3, then 3, 1, 2, 1, 1 and 1 with
   Enter after each, and then 3 and b. The Larks are stuck with the red Rococo hat, and the Owls are
   rid of a note. So a slip that helps the rival is the one that can't be undone. Nothing warns of it
   beforehand, even when a hint names that hook, and the line of keys still offers "b put back".
2. **Two notes together can make a win impossible, with neither struck.** With `--seed 206`, press d
   and 2, and on each turn take the first hook that has a garment and press Enter. The Owls' Empress
   wears red and their Thief wears Deco, and the two share a scene. The Larks get every red or Deco
   coat but the red Deco one, which both roles then need. Nothing says that the Owls can't win. They
   dress five roles to the Larks' none, and it's a draw. This was the only draw in 300 such games with
   notes. Should one of the notes be struck, or the company that has dressed more win?
3. **In a window that's too small, q abandons a game without asking.** Start a game, shrink the window
   to 79 by 24 and press q. The screen does say that q quits, but at full size it asks first, and
   games aren't saved.

### What's called proved
README.md called it proved that the two companies are dealt different colors and periods. That's
proved of the two sets of notes that are chosen, but not of which set each company gets. In a scratch
copy that gave both companies the Larks' notes, `Game.deal_notes` still proved and all 162 tests
passed. The program as committed dealt them correctly for each of 600 seeds.

## 2027-01-08, a second look, at d510a9f
No bug found. The three cases above are still for the owner to decide.

### What was tried
These are what the first review left out, all on the built program, in a terminal.
- Wardrobes chosen to make the search slow: plenty of two kinds and few of the third, under a
  straight-on. In 2,400 such games with notes, the slowest hint took 0.22 s, and no move of the
  master's took over 0.1 s.
- Two sittings of 150 games from one seed, with the rival and the notes chosen at random for each
  game. They had the same deals and notes, the companies took turns to go first, and no costume or
  announcement carried over. All 274 plans were printed in order, to a terminal that waited 8 s to
  read them.
- Ctrl-Z, `bg` and `fg`, including Ctrl-Z in the computer's turn, and with a plan waiting to go to a file.
- 36 odd inputs, while drafting, dressing and picking: function keys, modified arrows, mouse and
  terminal reports, digits that aren't ASCII, and a paste with 1, Enter, b and q in it. None made an
  unexpected move, but see case 2 below. Also NO_COLOR, an empty environment, and a window of 1,000 by 300.
- Piping the plan to `tee`, `cat`, `less` and `more`. Starting with no terminal, with input that's
  piped, closed or /dev/null, and piped into itself, each of which is refused with exit code 1.

### For the owner to decide
1. **Piping the plan to a pager leaves the terminal in raw mode.** In bash, run `tmp/main | less`, quit
   the game, and then quit `less`, which needs Enter after its q. The shell no longer shows what's
   typed. The plan isn't lost, and `more` usually does the same. A tiny C program that sets raw mode
   and restores it has the same effect, and README.md offers only a file, so this isn't counted as a
   bug. But a plan is longer than 24 lines, so a player might try it. Should README.md warn of it?
2. **Alt-b counts as b,** and some terminals send that for Alt-Left. With `--seed 7`, press 3, 1, Space,
   Space and Alt-b. The shoes are put back, and what was tried on is dropped. A player who only meant
   to move the cursor has to draft and dress again.
