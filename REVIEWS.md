# Reviews

## 2027-01-06: independent review
Tried the built program on a real terminal: names and queries in several scripts, pastes, the mouse, typing ahead, Ctrl-Z, pipes, a full disk, odd previews, odd state folders, 500,000 files and 3,000 marks. Compared its list with git's for 1,200 random ignore files, which all agreed, and for 12 kinds of repository.

### Bugs, all fixed
| Input | The right answer | What it did |
|-|-|-|
| Pick to a terminal, from a folder with an escape sequence in its name | Replace the control characters (NOTES.md) | Sent them to the terminal |
| Type क, its vowel sign ा, and Backspace | The list for क (SPEC.md) | Deleted both, and listed every file |
| Pick once with the clock 31 days ahead (seen in a test of the history) | Keep the other choices (rule 6) | Wiped them all out |
| Type "café", where the name has an e and a separate accent | List it (rule 1) | Said that no path has those letters |
| A worktree, a submodule, a linked `.git` or exclude file, or an unreadable `.gitignore` beside `.git` | Skip what `info/exclude` rules out, as git does | Listed those files, in the first three with no warning |
| Type "parser" or "final" | Reward the word in XMLParser.java and Report—final.txt (SPEC.md) | Put sparser.java and semifinal.txt first |
| Type "οδος" or "ışık" | List ΟΔΟΣ.txt or IŞIK.txt (NOTES.md) | Said that no path has those letters |

### Left to the owner, who has decided
The whole path under the cursor is now shown, and git's global ignore file counts. The rest stay as they were, and are rules in NOTES.md: tracked files that a rule matches, another user's repository, an empty `.git`, old choices, and rows that are taller than the list.

## 2027-01-06: second review, after filters, `-q` and Ctrl-G
Tried the released program on a real terminal: Ctrl-G with marks, paging, the mouse and tiny screens, a million files, keys and signals while it's busy, files that change during a run, odd names and arguments, linked folders, a deep tree with few file handles, a damaged or linked history, and 20 pickers that finish at once. In 3,000 random sessions of odd letters, signs and editing keys, none crashed or hung. A folder that can't be read wasn't tried, since the review ran as root.

### Bugs, both fixed
Both were seen with no history, in a folder of a million files: package0/lib to package4999/lib, each with index.js and module_0.js to module_198.js.

1. **A canceled run can print a file, if the list is behind the typing.**
   - Input: once the screen is up, type `module`, Esc, and then `ls` and Enter as if at the shell, with 0.15 s between keys. Ctrl-G isn't pressed.
   - The right answer: exit with 130, and print nothing (rule 5). NOTES.md excuses such an Esc only while files are gathered.
   - What it did: printed package0/lib/module_0.js, exited with 0 and saved that as a choice, so `rm "$(pick)"` would delete it. After `module`, Esc and Ctrl-C, it stays open. It also picked with 600,000 files and 0.1 s between keys, but canceled with 200,000.
2. **Editing keys that are typed before the screen appears can be lost, or wipe out a mark, so the wrong files are printed.** The right answers are those of the same keys typed once the screen is up, since NOTES.md says that keys typed during the gathering "count, in order". These were typed 0.15 s after the start, and each run exited with 0.

   | Command | Keys | The right answer | What it printed |
   |-|-|-|-|
   | `pick -q '!package7 '` | Ctrl-U, `package7/lib/index`, Enter | package7/lib/index.js | package17/lib/index.js |
   | `pick -q '^package77'` | Backspace, `/ index`, Enter | package7/lib/index.js | package77/lib/index.js |
   | `pick` | `package7/lib/index`, Tab, Ctrl-U, `package8/lib/index`, Tab, Enter | Both files | Only package8/lib/index.js |

### Left to the owner, who has decided
Esc now cancels while files are gathered too, and a picked file that has gone gets a warning. The rest stay as they were, and are rules in NOTES.md: a folder inside an ignored one, a history file that's a link, and a choice that replaces a date in the future.

## 2027-01-06: third review, of what the second left out
Found no new bug.

Tried the released program on a real terminal:
- Folders and files that can't be read, with and without Ctrl-G. Each such folder was reported once, and the rest was listed.
- A .gitignore that's a pipe, a folder or a link, or has CRLF, a NUL or UTF-16, and patterns that are built to be slow.
- 150 random sessions of keys and clicks, each typed slowly and then all at once. Both printed the same files.
- Odd previews, resizing, and names and queries in a dozen scripts and spellings.
- Piping it into itself and into less, closed streams, and a terminal that hangs up.
- Dates from the year 1 to 9999, and 60 signals around the time of a save. The history stayed whole.
- 100,000 files with 20,000 plain ignore rules, with 900 patterns, or with 100,000 remembered choices. The slowest start, with the patterns, took 1.7 s.

### Left to the owner, who has decided
A path that would start with `+` now gets `./`, and a key that changes nothing is no edit or move. The rest stay as they were, and are rules in NOTES.md: an exact name, and a link to the folder that changes during a run.
