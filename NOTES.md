# Notes

## Rules that must always hold
1. Every path that I'm shown contains the letters that I typed, in order, and no file that contains them is left out unless it fails a filter. The letters are the query's plain words, joined in the order typed.
2. The letters that light up are the ones that earned the path its score.
3. When I delete a character, I get back exactly the list that I had before I typed it, even if it was a space, a sign or a backslash. If I pressed Ctrl-G in between, I get the shorter query's list with the ignored files as they are now.
4. A file that I marked stays marked until I unmark it, even while the letters, the filters or Ctrl-G hide it.
5. What's printed is exactly what I chose, and nothing is printed if I cancel.
6. Having chosen a file recently never pushes it down the list, and one run never wipes out another's choices. The only exception is that a choice replaces a date in the future, which may later lower that file.
7. Shortening a row never drops a lit letter, nor any of a file name that fits a row by itself.
8. The path that's shown below the list is always the one under the cursor, and is what Enter picks when nothing is marked.
9. In a repository, my global ignore file hides what it hides from git, within the limits below, unless I've shown the ignored files.
10. Filters only take paths away. My list is exactly the list for my letters alone, less the paths that fail a filter, in the same order and with the same letters lit.
11. While the ignored files are shown, my list is exactly what it would be if there were no ignore rules, with no file twice.
12. Pressing Ctrl-G twice gives back exactly the list that I had.
13. Once I've pressed Esc, nothing is printed or remembered, however busy the picker is, unless it and what follows read as a special key, a click or a paste.
14. No printed path starts with `+` or `-`.
15. The same keys pick the same files, whether I type them during the gathering or after it.
16. Every mark names a file that was gathered, whether that's shown or out.

## Other rules
- The files are gathered once, while the screen is blank. The ignored ones are gathered at the first Ctrl-G, and only then, while the screen waits. Keys that are typed during either count, in order, once it's over. A signal stops either gathering, and nothing is printed.
- Keys count in the order typed, so an Esc behind an Enter that picks is too late. Only a Ctrl-C during the first gathering cancels behind one.
- Ctrl-C and Ctrl-Z don't wait for the first gathering, even if the disk is stuck. If it's cut short, it reports nothing. Otherwise its warnings come after the screen has closed.
- However the picker ends, short of SIGKILL, the terminal is left as it was.
- Only Ctrl-G shows or hides the ignored files, and every run starts with them out. Each press keeps the query and the marks, and puts the cursor on the first row. A marked file that it hides is counted as hidden, and Enter prints it.
- The first Ctrl-G adds every file that's there by then and wasn't listed, apart from `.git`. So a file that was made since the start comes and goes with the ignored ones, and one that was deleted stays listed. They're all ranked by the history and the time of the run's start.
- What git's ignore rules match is skipped, and so is `.git` itself. Other hidden files are listed. Git's index isn't read, so a tracked file that a rule matches is skipped too.
- The ignore rules are each folder's `.gitignore`, including those above the folder in its repository, a repository's `.git/info/exclude`, and the global ignore file, and they outrank each other in that order. The exclude file is found as git finds it, in a worktree or a submodule and through links, and is read if it's within 100 MiB. A `.gitignore` that's a link isn't read, as in git.
- The global ignore file is the one that `core.excludesFile` names in `~/.gitconfig`, or else in `git/config` under `$XDG_CONFIG_HOME` (`~/.config` if that's unset or empty). Without the setting, it's `git/ignore` in that same folder. Includes, and the system's and a repository's own settings, aren't followed.
- The setting is read as git reads it: in any case, quoted or not, with `~/` as the home folder, and the last one wins. An empty value names no file, and a relative one starts at each repository's top. `~user/` isn't looked up, and gets a warning.
- The global ignore file and those two settings files may be links, and are read if they're within 100 MiB. A missing one is passed over in silence. One that can't be read gets one warning and is passed over, as is a settings file whose syntax git would refuse.
- The global rules count in every repository, nested ones too, from that repository's top, and not outside a repository. A `.gitignore` counts even outside a repository, but doesn't reach into one from outside it.
- Any `.git` makes a repository, even an empty one. If a repository above the folder is another user's, its rules above the folder are left out, with a warning. The global rules aren't that user's, so they still count.
- If the folder that's asked for is itself ignored, the rules above it don't apply, and that includes the global ones. Rules inside an ignored folder still count for a folder below it that's asked for.
- Changing a link to the folder during a run is like changing its files.
- A link is listed, but never followed, and its preview names its target. Folders, pipes and devices aren't listed.
- A folder or an ignore file that can't be read is reported on standard error, and the rest is listed. If that's a folder above the one that's asked for, the ignore files from there down to that one are left out. What Ctrl-G can't read is reported once, after the screen has closed, unless it was reported at the start.
- Spaces part the query into words, and aren't looked for. Other blanks, such as a no-break space, are ordinary.
- A word's signs are a first `!`, then one `'` or `^`, and a last `$`. Any of them makes it a filter, and the rest is its text. Elsewhere they're ordinary, so `^a|^b` looks for a start of `a` or of `^b`. `'a$` is the same as `a$`.
- A filter looks for its text, unbroken, in the path relative to the folder: at its start with `^`, at its end with `$`, and otherwise anywhere. `|` parts a filter's choices, and the signs apply to each. With `!`, a path passes only if none of the choices is found. A path has to pass every filter.
- An empty choice counts for nothing, and so does a filter with no text left.
- A backslash makes the next character ordinary. One at the query's end counts for nothing, so `a$\` is still `a$`.
- In the letters and in filters, a small letter finds its capital too, and a capital only itself.
- Accents count in both: "e" doesn't find "é". An "e" with a separate accent is the same letter as "é", in a name or in the query.
- On the query line, filters have a color of their own, even those that have no text yet. An empty line shows the signs as its hint.
- The count at the top is of the paths that are listed, out of all that were gathered, less the ignored ones while they're out. While they're shown, it has `+ignored` before it, even if there are none. An empty list says `No path passes the filters` if some path has the letters, and otherwise `No path has those letters`, or `No files here` if the count is out of 0.
- `-q` or `--query` starts as if its value had been pasted, and the screen opens however many paths match. The value is the next argument, even one that starts with a dash. Without one, it's a usage error. If it's given twice, the last one counts.
- Backspace takes back the last key typed, even an accent or a vowel sign. After a paste, another edit or a move within the query, it deletes a letter together with its accents. A key that changes neither the query's text nor my place in it is no edit or move.
- The cursor isn't part of "the previous list". It goes to the first row whenever the query's text changes.
- With no letters, whatever the filters, recent choices come first, from the latest back, and then the rest by name. Otherwise a tie goes to the path with fewer letters, and then follows that same order.
- "Recently" means within 30 days. A choice is worth 40 points for an hour, 30 for a day, 20 for a week and 10 for 30 days. A letter that starts a word is worth 40. An exact name earns nothing extra.
- A word starts after a space, a punctuation mark or a symbol, where digits start or end, and at a capital that follows or comes before a small letter, as in `fileName` and `XMLParser`.
- A file has one date, by the clock of the run that last chose it. A date in the future counts as if it were as far in the past. The history keeps choices for good, so a date stays until history.json is deleted, though it counts for nothing after 30 days.
- A path that's too wide loses letters that aren't lit, from the left, but its file's name only loses any if it's wider than a row by itself. If what's kept still doesn't fit, it goes on to as many more lines as it needs, each starting with `↳`. A row that's taller than the list shows only its first lines.
- The whole path under the cursor, relative to the folder, is shown without highlights between the panels and the key help, across the screen's width. Nothing is shown there when the list is empty. Control characters and invalid bytes are replaced, as in a row.
- A path that's wider than the screen goes on to more lines there, up to a third of the screen's height, rounded down. Beyond that it loses letters from its middle, marked by `…`. On a tiny screen it gives way so that the list keeps one line. The cursor's row stays in sight.
- The preview has the first 64 KiB of a file. If those have a NUL byte, it only says that the file is binary. If a folder has replaced the file, it says that it's a folder.
- Enter does nothing if the list is empty and nothing is marked.
- Marked files are printed in the order they were marked. Each path starts with the folder as it was given, and one that would start with a dash or a plus gets `./` before it.
- A printed path that now names nothing or a folder gets `pick: PATH is no longer a file` on standard error, after the screen has closed. PATH is as printed, with control characters and invalid bytes replaced. It's still printed and remembered, and the exit code is 0. A link is a file, wherever it leads. A path that can't be looked at, as in a folder that can't be read, gets no warning.
- Without `-0`, picking a name that has a line break is an error, and prints nothing, unless the output is a terminal.
- Names are printed byte for byte, except to a terminal, where control characters and invalid bytes are replaced.
- If the history can't be read or saved, there's a warning and picking still works. A damaged history is never overwritten. The history file can't be a link out of its folder.
