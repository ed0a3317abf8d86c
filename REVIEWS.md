# Reviews

## 2027-01-06: independent review
Tried the built program on a real terminal: names and queries in several scripts, pastes, the mouse, typing ahead, Ctrl-Z, pipes, a full disk, odd previews, odd state folders, 500,000 files and 3,000 marks. Compared its list with git's for 1,200 random ignore files, which all agreed, and for 12 kinds of repository.

### Bugs, all fixed
| Input | The right answer | What it did |
|-|-|-|
| Pick to a terminal, from a folder with an escape sequence in its name | Replace the control characters (NOTES.md) | Sent them to the terminal |
| Type क, its vowel sign ा, and Backspace | The list for क (SPEC.md) | Deleted both, and listed every file |
| Pick once with the clock 31 days ahead (seen in a test of the history) | Keep the other choices (rule 6) | Wiped them all out |
| Type "café", where the name has an e and a separate accent | List it (rule 1) | Said that no path has those letters |
| A worktree, a submodule, a linked `.git` or exclude file, or an unreadable `.gitignore` beside `.git` | Skip what `info/exclude` rules out, as git does | Listed those files, in the first three with no warning |
| Type "parser" or "final" | Reward the word in XMLParser.java and Report—final.txt (SPEC.md) | Put sparser.java and semifinal.txt first |
| Type "οδος" or "ışık" | List ΟΔΟΣ.txt or IŞIK.txt (NOTES.md) | Said that no path has those letters |

### Left to the owner, who has decided
The whole path under the cursor is now shown, and git's global ignore file counts. The rest stay as they were, and are rules in NOTES.md: tracked files that a rule matches, another user's repository, an empty `.git`, old choices, and rows that are taller than the list.
