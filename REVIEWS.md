# Reviews

## 2027-01-06: independent review
Tried the built program on a real terminal: names and queries in several scripts, pastes, the mouse, typing ahead, Ctrl-Z, pipes, a full disk, odd previews, odd state folders, 500,000 files and 3,000 marks. Compared its list with git's for 1,200 random ignore files, which all agreed, and for 12 kinds of repository.

### Bugs, all fixed
| Input | The right answer | What it did |
|-|-|-|
| Pick to a terminal, from a folder with an escape sequence in its name | Replace the control characters (NOTES.md) | Sent them to the terminal |
| Type क, its vowel sign ा, and Backspace | The list for क (SPEC.md) | Deleted both, and listed every file |
| Pick once with the clock 31 days ahead (seen in a test of the history) | Keep the other choices (rule 6) | Wiped them all out |
| Type "café", where the name has an e and a separate accent | List it (rule 1) | Said that no path has those letters |
| A worktree, a submodule, a linked `.git` or exclude file, or an unreadable `.gitignore` beside `.git` | Skip what `info/exclude` rules out, as git does | Listed those files, in the first three with no warning |
| Type "parser" or "final" | Reward the word in XMLParser.java and Report—final.txt (SPEC.md) | Put sparser.java and semifinal.txt first |
| Type "οδος" or "ışık" | List ΟΔΟΣ.txt or IŞIK.txt (NOTES.md) | Said that no path has those letters |

### Left to the owner, who has decided
The whole path under the cursor is now shown, and git's global ignore file counts. The rest stay as they were, and are rules in NOTES.md: tracked files that a rule matches, another user's repository, an empty `.git`, old choices, and rows that are taller than the list.

## 2027-01-06: second review, after filters, `-q` and Ctrl-G
Tried the released program on a real terminal: Ctrl-G with marks, paging, the mouse and tiny screens, a million files, keys and signals while it's busy, files that change during a run, odd names and arguments, linked folders, a deep tree with few file handles, a damaged or linked history, and 20 pickers that finish at once. In 3,000 random sessions of odd letters, signs and editing keys, none crashed or hung. A folder that can't be read wasn't tried, since the review ran as root.

### Bugs, not yet fixed
Both were seen with no history, in a folder of a million files: package0/lib to package4999/lib, each with index.js and module_0.js to module_198.js.

1. **A canceled run can print a file, if the list is behind the typing.**
   - Input: once the screen is up, type `module`, Esc, and then `ls` and Enter as if at the shell, with 0.15 s between keys. Ctrl-G isn't pressed.
   - The right answer: exit with 130, and print nothing (rule 5). NOTES.md excuses such an Esc only while files are gathered.
   - What it did: printed package0/lib/module_0.js, exited with 0 and saved that as a choice, so `rm "$(pick)"` would delete it. After `module`, Esc and Ctrl-C, it stays open. It also picked with 600,000 files and 0.1 s between keys, but canceled with 200,000.
2. **Editing keys that are typed before the screen appears can be lost, or wipe out a mark, so the wrong files are printed.** The right answers are those of the same keys typed once the screen is up, since NOTES.md says that keys typed during the gathering "count, in order". These were typed 0.15 s after the start, and each run exited with 0.

   | Command | Keys | The right answer | What it printed |
   |-|-|-|-|
   | `pick -q '!package7 '` | Ctrl-U, `package7/lib/index`, Enter | package7/lib/index.js | package17/lib/index.js |
   | `pick -q '^package77'` | Backspace, `/ index`, Enter | package7/lib/index.js | package77/lib/index.js |
   | `pick` | `package7/lib/index`, Tab, Ctrl-U, `package8/lib/index`, Tab, Enter | Both files | Only package8/lib/index.js |

### For the owner to decide
- **Should Esc always cancel while files are gathered?** NOTES.md says that one with another key behind it is read as Alt, but that does the harm of bug 1. With those million files ignored, Ctrl-G, Esc, `ls` and Enter, 0.15 s apart, printed src/main.py and exited with 0. Ctrl-G, Esc and Ctrl-C left the picker open.
- **Should picking a file that has gone give a warning?** A deleted file stays listed, as NOTES.md says, even after Ctrl-G has looked at the disk again. When the file b was replaced by a folder, Enter printed b and exited with 0. Its preview called it "a pipe, a socket or a device".
- **Is a folder inside an ignored one "itself ignored"?** With `vendor/` in the top .gitignore and `*.js` in vendor/pkg/.gitignore, `pick vendor/pkg/lib` leaves out its a.js. Git calls that folder ignored, and NOTES.md says that the rules above an ignored folder don't apply.
- **Should history.json be allowed to be a link?** If it leads out of its folder, no choice is saved. There's a warning, but it tells the user to edit package.stet.
- **May a choice lower a file that had a date in the future?** The proof leaves this case out, and rule 6 doesn't. With notes.txt dated 5 s ahead and src/main.ts 3 s ahead, notes.txt is first 5 s later, unless it's chosen now. Then src/main.ts is. It takes a clock that was set back, and does little harm.

## 2027-01-06: third review, of what the second left out
Found no new bug. The code is unchanged, so the second review's two bugs still stand.

Tried the released program on a real terminal:
- Folders and files that can't be read, with and without Ctrl-G. Each such folder was reported once, and the rest was listed.
- A .gitignore that's a pipe, a folder or a link, or has CRLF, a NUL or UTF-16, and patterns that are built to be slow.
- 150 random sessions of keys and clicks, each typed slowly and then all at once. Both printed the same files.
- Odd previews, resizing, and names and queries in a dozen scripts and spellings.
- Piping it into itself and into less, closed streams, and a terminal that hangs up.
- Dates from the year 1 to 9999, and 60 signals around the time of a save. The history stayed whole.
- 100,000 files with 20,000 plain ignore rules, with 900 patterns, or with 100,000 remembered choices. The slowest start, with the patterns, took 1.7 s.

### For the owner to decide
- **Should a path that starts with `+` get `./` before it, as one with a dash does?** NOTES.md only guards the dash, but vim and less take a first `+` as a command. Picking +page.svelte, a usual name in SvelteKit, from its own folder opened nothing in `vim "$(pick)"` or `less "$(pick)"`. Picking a file named `+!touch RAN` made vim run that command. `pick .` prints the `./`.
- **Should a file's exact name put it first?** With no history and the files Changelog and ChangeLogHelper.java, `Changelog` and Enter prints ChangeLogHelper.java. That follows the scoring rules, since its L starts a word, but there's no letter left to type. It takes Down, or a filter such as `^Changelog$`.
- **Should a run stay with its folder if a link to it is changed?** Start `pick cur`, where cur links to v1, which has a and b. Point cur at v2, which has a and c, and press Ctrl-G. The list mixes the two. Marking all three prints cur/b, which isn't there, and remembers v1/c, which never was, with no warning.
- **Is a key that changes nothing "another edit or a move"?** Type क and its vowel sign ा, then Right or Delete at the query's end, and then Backspace. Both are deleted, though without that key only the sign is. It does little harm.
