# Notes

## Open questions
SPEC.md is a short brief. These are the readings that the program follows until the owner says otherwise. REVIEWS.md has the cases behind some of them, and a few smaller ones.

- **What is "ignored"?** What git's ignore files rule out, and `.git` itself. Other hidden files are listed. Unlike git, it skips a tracked file that a rule matches, and doesn't read the global ignore file.
- **Does case count in "contains the typed letters"?** A small letter also finds its capital. A capital finds only itself.
- **What is "recently"?** Within the last 30 days, and the later the better.
- **How long are choices kept?** For good, since dropping them by age would let a wrong clock wipe them out.
- **Is the cursor part of "the previous list"?** No. The same paths come back in the same order, and the cursor goes to the best one whenever the letters change.

## Rules that must always hold
1. Every path that I'm shown contains the letters that I typed, in order, and no file that contains them is left out.
2. The letters that light up are the ones that earned the path its score.
3. When I delete a character, I get back exactly the list that I had before I typed it.
4. A file that I marked stays marked until I unmark it, even while the filter hides it.
5. What's printed is exactly what I chose, and nothing is printed if I cancel.
6. Having chosen a file recently never pushes it down the list, and one run never wipes out another's choices.
7. Shortening a row never drops a lit letter, nor any of a file name that fits a row by itself.
8. The path that's shown below the list is always the one under the cursor, and is what Enter picks when nothing is marked.

## Other rules
- The files are gathered once, before the screen appears. Keys that are typed meanwhile count.
- The ignore rules are each folder's `.gitignore` and a repository's `.git/info/exclude`, including those above the folder in its repository. The exclude file is found as git finds it, in a worktree or a submodule and through links, and is read if it's within 100 MiB. A `.gitignore` that's a link isn't read, as in git. Git's global ignore file and its index aren't read, so a tracked file that a rule matches is skipped too.
- A `.gitignore` counts even outside a repository. Rules from outside a repository don't reach into it.
- If the folder that's asked for is itself ignored, the rules above it don't apply.
- A link is listed, but never followed, and its preview names its target. Folders, pipes and devices aren't listed.
- A folder or an ignore file that can't be read is reported on standard error, and the rest is listed.
- A space in the query is a letter like any other, and accents count: "e" doesn't find "é". An "e" with a separate accent is the same letter as "é", in a name or in the query.
- Backspace takes back the last key typed, even an accent or a vowel sign. After a paste, another edit or a move within the query, it deletes a letter together with its accents.
- With nothing typed, recent choices come first, from the latest back, and then the rest by name. Otherwise a tie goes to the path with fewer letters, and then follows that same order.
- A choice is worth 40 points for an hour, 30 for a day, 20 for a week and 10 for 30 days. A letter that starts a word is worth 40.
- A word starts after a space, a punctuation mark or a symbol, where digits start or end, and at a capital that follows or comes before a small letter, as in `fileName` and `XMLParser`.
- A file has one date, by the clock of the run that last chose it. A date in the future counts as if it were as far in the past. A date stays in the history until history.json is deleted, though it counts for nothing after 30 days.
- A path that's too wide loses letters that aren't lit, from the left, but its file's name only loses any if it's wider than a row by itself. If what's kept still doesn't fit, it goes on to as many more lines as it needs, each starting with `↳`. A row that's taller than the list shows only its first lines.
- The whole path under the cursor, relative to the folder, is shown without highlights between the panels and the key help, across the screen's width. Nothing is shown there when the list is empty. Control characters and invalid bytes are replaced, as in a row.
- A path that's wider than the screen goes on to more lines there, up to a third of the screen's height, rounded down. Beyond that it loses letters from its middle, marked by `…`. On a tiny screen it gives way so that the list keeps one line. The cursor's row stays in sight.
- The preview has the first 64 KiB of a file. If those have a NUL byte, it only says that the file is binary.
- Enter does nothing if the list is empty and nothing is marked.
- Marked files are printed in the order they were marked. Each path starts with the folder as it was given, and one that would start with a dash gets `./` before it.
- Without `-0`, picking a name that has a line break is an error, and prints nothing, unless the output is a terminal.
- Names are printed byte for byte, except to a terminal, where control characters and invalid bytes are replaced.
- If the history can't be read or saved, there's a warning and picking still works. A damaged history is never overwritten.
