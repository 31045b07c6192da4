# Notes

## Open questions
- **Which server is it?** SPEC.md names no API, so README.md sets out a small one. It leans on one
  promise: the server applies a write's key at most once. Without that, halving a batch that failed
  partway could create a person twice.
- **How is a row counted when the server stops answering?** None of the five counts fits. It's
  counted as rejected, with a reason that says it may have been saved, and the run exits with 3.
- **Does a shared phone number make two rows one person?** Colleagues share switchboards, so not if
  anything else says otherwise. Such rows are rejected as ambiguous, for someone to look at.

## Rules that must always hold
1. Every row of my sheet is counted exactly once: created, updated, unchanged, combined or rejected.
2. A row that matches two different contacts is never applied, even by being combined with another.
3. A blank cell never erases a value that's on the server.
4. A bad row never keeps the good rows in its batch out.
5. Every row that the server didn't confirm comes back to me, as I typed it, with the reason.
6. Nobody is created twice by a repeated row, a retry, a halved batch or importing the sheet again.
7. One person's details never overwrite a colleague's because they share a phone number.
