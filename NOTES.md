# Notes

## Open questions
- **Which terminal?** The spec doesn't say. The output is for one that is compatible with xterm, reads UTF-8, and is exactly as large as the grid.
- **What is "a full redraw"?** It's taken to be the package's own `redraw`, which clears the screen and writes what isn't blank.
- **How wide is an emoji that's made of several characters?** Terminals disagree, so no output is exact on them all. A grid gives it the two columns that Unicode does. A terminal that draws it otherwise may show it badly in those columns, but every other cell is still right.

## Rules that must always hold
1. After I send an update, the terminal shows exactly the frame that I painted.
2. If my frame hasn't changed, nothing is sent.
3. An update is never longer than a full redraw.
4. I never see half of a wide character, in a grid or on the terminal.
5. Text that I paint can't take control of the terminal, whoever wrote it.
