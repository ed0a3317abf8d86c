# Notes

## Rules that must always hold
1. My list has every file that contains my letters in order and passes my filters, and no other. Filters only take paths away: those that stay keep their order and their lit letters.
2. The letters that light up are the ones that earned the path its score.
3. When I delete a character, I get back exactly the list that I had before I typed it, even if it was a space, a sign or a backslash. If I pressed Ctrl-G in between, I get the shorter query's list with the ignored files as they are now.
4. A file that I marked stays marked until I unmark it, even while the letters, the filters or Ctrl-G hide it. Every mark names a file that was gathered.
5. What's printed is exactly what I chose. Once I've canceled, nothing is printed or remembered, however busy the picker is. README.md says when an Esc is too late, or reads as part of another key.
6. No printed path starts with `+` or `-`.
7. Having chosen a file recently never pushes it down the list, and one run never wipes out another's choices. The only exception is that a choice replaces a date in the future, which may later lower that file.
8. Shortening a row never drops a lit letter, nor any of a file name that fits a row by itself.
9. The path that's shown below the list is always the one under the cursor, and is what Enter picks when nothing is marked.
10. In a repository, my global ignore file hides what it hides from git, within the limits here and in README.md, unless I've shown the ignored files.
11. While the ignored files are shown, my list is exactly what it would be if there were no ignore rules, with no file twice. Pressing Ctrl-G twice gives back exactly the list that I had.
12. The same keys pick the same files, whether I type them during a gathering or after it.
13. However the picker ends, short of SIGKILL, the terminal is left as it was.

## Other rules
### Gathering
- The files are gathered once, while the screen is blank. Ctrl-C and Ctrl-Z don't wait for that, even if the disk is stuck, and if it's cut short it reports nothing. A signal stops either gathering, and nothing is printed.
- Hidden files are listed, apart from `.git`. A link is listed, but never followed. Folders, pipes and devices aren't listed.
- The first Ctrl-G adds every file that's there by then and wasn't listed. So a file that was made since the start comes and goes with the ignored ones, and one that was deleted stays listed. They're all ranked by the history and the time of the run's start.
- A folder or an ignore file that can't be read is reported after the screen has closed, and the rest is listed. Ctrl-G doesn't report it again, and the global ignore file gets just one warning. If that's a folder above the one that's asked for, the ignore files from there down to that one are left out.

### Ignore files
- A `.gitignore` outranks the exclude file, which outranks the global ignore file. Any `.git` makes a repository, even an empty or a nested one, and the global rules start at each one's top. A `.gitignore` counts outside a repository too, but doesn't reach into one.
- The rules above the folder in its repository count, with two exceptions. If the folder is itself ignored, or is inside an ignored one, only the rules inside the ignored folder count, and not the global ones. If the repository is another user's, its rules above the folder are left out, with a warning, but the global ones count.
- The exclude file is found as git finds it, in a worktree or a submodule too. It, the global ignore file and git's settings may be links, and are read if they're within 100 MiB. A `.gitignore` that's a link isn't read. A missing file is passed over in silence, and settings that can't be read, or that git would refuse, with a warning.
- `core.excludesFile` is read as git reads it: in any case, quoted or not, and the last one wins. An empty value names no file, a relative one starts at each repository's top, and `~user/` gets a warning. An empty `$XDG_CONFIG_HOME` counts as unset.

### The query
- A word's signs are a first `!`, then one `'` or `^`, and a last `$`, and they apply to each of its choices. So `^a|^b` looks for a start of `a` or of `^b`, `'a$` is the same as `a$`, and with `!` a path passes only if no choice is found.
- An empty choice, a filter with no text and a backslash at the query's end count for nothing. Only a plain space parts words, so a no-break space is ordinary.
- A capital finds only itself. Accents count, so "e" doesn't find "é", but an "e" with a separate accent is the same letter as "é". That goes for letters and filters alike.
- The value of `-q` or `--query` is the next argument, even one that starts with a dash, and without one it's a usage error. If it's given twice, the last one counts. The screen opens however many paths match.
- Backspace takes back the last key typed, even an accent or a vowel sign. After a paste, another edit or a move within the query, it deletes a letter together with its accents. A key that changes neither the query's text nor my place in it is no edit or move.

### The order
- With no letters, whatever the filters, recent choices come first, from the latest back, and then the rest by name. Otherwise a tie goes to the path with fewer letters, and then follows that same order.
- A choice is worth 40 points for an hour, 30 for a day, 20 for a week and 10 for 30 days. A letter that starts a word is worth 40.
- A word starts after a space, a punctuation mark or a symbol, where digits start or end, and at a capital that follows or comes before a small letter, as in `fileName` and `XMLParser`.
- A file has one date, by the clock of the run that last chose it, which stays until history.json is deleted. A date in the future counts as if it were as far in the past.
- If the history can't be read or saved, there's a warning and picking still works. A history that's damaged, or is a link out of its folder, is never overwritten.

### The screen
- The cursor goes to the first row at each change to the query's text, and at each Ctrl-G, which keeps the query. Enter does nothing if the list is empty and nothing is marked. Marks that aren't in the list are counted as hidden.
- On the query line, filters have a color of their own, even those that have no text yet. An empty line shows the signs as its hint.
- The count at the top is of the paths that are listed, out of all that were gathered, less the ignored ones while they're out. `+ignored` is shown even if there are none. An empty list says `No path passes the filters` if some path has the letters, and otherwise `No path has those letters`, or `No files here` if the count is out of 0.
- A path that's too wide for its row loses letters that aren't lit, from the left. If what's kept still doesn't fit, it goes on to more lines, each starting with `↳`. A row that's taller than the list shows only its first lines.
- The whole path under the cursor, relative to the folder and without highlights, is between the panels and the key help, unless the list is empty. It takes up to a third of the screen's height, rounded down, and beyond that loses letters from its middle, marked by `…`. On a tiny screen it gives way so that the list keeps one line. The cursor's row stays in sight.
- The preview has the first 64 KiB of a file. If those have a NUL byte, it only says that the file is binary. It names a link's target, and says so if a folder has replaced the file.

### Printing
- Each path starts with the folder as it was given, and one that would start with a dash or a plus gets `./` before it.
- Names are printed byte for byte. On the screen, in a warning and when the output is a terminal, their control characters and invalid bytes are replaced.
- Without `-0`, picking a name that has a line break is an error, and prints nothing, unless the output is a terminal.
- The warning for a picked file that has gone is `pick: PATH is no longer a file`, with PATH as printed. The choice is still remembered, and the exit code is 0. A link is a file, wherever it leads, and a path that can't be looked at gets no warning.
