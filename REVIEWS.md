# Reviews

## 2027-01-06: independent review
Tried the built program on a real terminal: names and queries in several scripts, pastes, the mouse, typing ahead, Ctrl-Z, pipes, a full disk, odd previews, odd state folders, 500,000 files and 3,000 marks. Compared its list with git's for 1,200 random ignore files, which all agreed, and for 12 kinds of repository.

### Bugs, all fixed
| Input | The right answer | What it did |
|-|-|-|
| Pick to a terminal, from a folder with an escape sequence in its name | Replace the control characters (NOTES.md) | Sent them to the terminal |
| Type क, its vowel sign ा, and Backspace | The list for क (SPEC.md) | Deleted both, and listed every file |
| Pick once with the clock 31 days ahead (seen in a test of the history) | Keep the other choices (rule 6) | Wiped them all out |
| Type "café", where the name has an e and a separate accent | List it (rule 1) | Said that no path has those letters |
| A worktree, a submodule, a linked `.git` or exclude file, or an unreadable `.gitignore` beside `.git` | Skip what `info/exclude` rules out, as git does | Listed those files, in the first three with no warning |
| Type "parser" or "final" | Reward the word in XMLParser.java and Report—final.txt (SPEC.md) | Put sparser.java and semifinal.txt first |
| Type "οδος" or "ışık" | List ΟΔΟΣ.txt or IŞIK.txt (NOTES.md) | Said that no path has those letters |

### For the owner to decide
These were seen, and left as they are.
- **Should a tracked file be listed even if a rule ignores it?** One that was added by `git add -f` can't be picked, and nothing says why. Listing it means reading git's index.
- **Should git's global ignore file count?** What only `~/.config/git/ignore` rules out is listed.
- **Should the whole path under the cursor be shown somewhere?** Shortened rows can look the same. At 80 columns, a .html and a .json file both showed as `…billing/invoices/templates/monthl…`. On a tiny screen, a row that's taller than the list also hides some lit letters.
- **Should another user's repository count from its subfolders?** Its rules above the folder are left out, with a warning.
- **Should any `.git` make a repository?** An empty one stops the outer rules, where git would carry on with them.
- **May the history keep old choices for good?** It now does, so that a wrong clock can't wipe it. 100,000 picked paths take 8 MB and 30 ms to read. The alternative is to keep a fixed number.
