# Notes

## Open questions
- **What if she presses Tab on a volunteered answer, and withdraws it before she has recorded that note?** Decided: it's withdrawn as a prompted answer, so the note stays on the form. Dropping the note, as for any other volunteered answer, would break rule 8.

## Rules that must always hold
1. An answer stays exactly as I typed it, however unusual it is, until I change it myself, and whatever is ignored in comparing it.
2. A prompted answer is never evidence for a sound pattern, and neither is an entirely different word.
3. An accent mark stays on the symbol that I put it on, through editing, saving and reopening.
4. I'm told to ask again only where an answer breaks a pattern in this speaker's own words.
5. An answer that I've recorded is on the disk, or else I'm told that it isn't. A crash never damages the book.
6. The export has every recorded answer, and the same correspondences as the screen.
7. A book's speaker and village never change unless they were empty or I ask to rename them.
8. A word that I noted as prompted becomes evidence only if I take that note back myself.

## Other rules
- An answer plainly matches the reference if it adds no sound, each consonant is kept or has made a usual Swiss change (k to x, s to ʃ, l to u and the like), and it drops only a schwa, an n, or the t or d after an n.
- A prompted answer that breaks a pattern is worth asking again, though it's no evidence.
- Only a question's latest answer counts, even if it's prompted and an earlier one wasn't.
- An answer that's amended is judged afresh, unless it's marked as a different word. Once a question has had a different word, the form asks about each new spelling for it. A spelling that was judged before keeps its ruling.
- Asking again after a prompted answer starts out as prompted, since the speaker has heard the word.
- Withdrawing an answer discards her changes to it, but not a new answer that she has begun. If it was prompted, the form is then ready for a new answer that's prompted too, and Tab or Esc takes that note back. Earlier answers keep their own notes.
- Departures are shown only for a recorded answer, so that they can't sway a first transcription.
- A paste is taken whole or not at all, apart from line ends and tabs around it, and spaces that would start or end the answer.
- A failed save is shown until it works, and is tried again every 2 seconds. If it still fails at the end, the book is printed and the exit code is 1.
- A draft that was never recorded is printed with its notes when the program ends.
- A book opens in one window at a time, at its first unanswered question. A damaged one is refused and left as it is.
- If something else replaces `book.json` while it's open, that file is left alone. Saving and exporting fail until it's moved away or the window's own is back.
- Names are compared exactly, so it takes `--rename` to change a capital or a space in one, or to empty it.
- A book keeps the questions that it was started with, and refuses `--questions` with others.
- A faulty questionnaire is refused even if a book was started with it. That book still opens without `--questions`, and keeps its reference words as they were read.
- The spaces around a questionnaire's cell aren't part of it, so a comma or semicolon that ends a reference is a mark.
- An answer is confirmed when its question has an earlier answer that differs from it at most in spaces at either end, stress and weak stress, however either was elicited.
- Each question counts as one word, even if two have the same reference word. A word in which one sound comes out in two ways counts once for each.
- An article or another small word beside the answer counts as added sounds, and isn't paired with the reference. A compound may be written as two words.
- Sounds that the speaker adds are listed in the table, but make no pattern and break none.
- A draft has to be recorded or discarded before moving on or exporting, even if it's only a note of prompted or different word. An export replaces the last one, and is only written when she asks.
- The table on the screen has at most ten examples in a row, and cuts short a cell that's too wide. The export has them all.
- An exported cell that a spreadsheet would run as a formula, such as the prompt "-li", gets a ' before it.
