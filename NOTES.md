# Notes
## Open questions
- **Does a tool that only measures make an undo group?** The spec says that finishing makes exactly one, so it does. The group has the answers and no edits, and the editor may leave it off its undo stack.
- **Does canceling a command take back one that finished inside it?** We say no. A door that's placed in the middle of a wall command has its own group, and stays if the wall is canceled.
- **Is `1.500` one and a half, or fifteen hundred?** We say one and a half, since numeric keypads type a point. No thousands separator is accepted, so `1 500` and `1.500,5` are refused.

## What must always hold
1. What I type beats any snap, lock or pointer position.
2. What I type is kept exactly. If it can't be, it's refused, and never rounded.
3. A comma is always a decimal comma: `3,5` is never the point (3, 5).
4. A command that I interrupt comes back as I left it.
5. Canceling makes no edit.
6. Finishing makes exactly one undo group, with all that I answered.
7. A refused answer costs me nothing that I've already entered.
