# Notes

## Open questions
SPEC.md is a short brief. These are the readings that the program follows until the owner says otherwise.

- **What is "ignored"?** What git's ignore files rule out, and `.git` itself. Other hidden files are listed.
- **Does case count in "contains the typed letters"?** A small letter also finds its capital. A capital finds only itself.
- **What is "recently"?** Within the last 30 days, and the later the better.
- **Is the cursor part of "the previous list"?** No. The same paths come back in the same order, and the cursor goes to the best one whenever the letters change.

## Rules that must always hold
1. Every path that I'm shown contains the letters that I typed, in order, and no file that contains them is left out.
2. The letters that light up are the ones that earned the path its score.
3. When I delete a character, I get back exactly the list that I had before I typed it.
4. A file that I marked stays marked until I unmark it, even while the filter hides it.
5. What's printed is exactly what I chose, and nothing is printed if I cancel.
6. Having chosen a file recently never pushes it down the list, and one run never wipes out another's choices.
