# Notes

## Open questions
- **What if she records hund as the same word, asks again, records hund as a different word, and withdraws that?** The first hund is then the latest answer, and evidence again, which rule 15 could be read to forbid. But changing an answer that she hasn't touched would go against rule 1. Decided: it keeps its ruling, and the dialog for withdrawing says that it will count as evidence, so her 1 there is the ruling.

## Rules that must always hold
1. An answer stays exactly as I typed it, however unusual it is, until I change it myself, and whatever is ignored in comparing it.
2. A prompted answer is never evidence for a sound pattern, and neither is an entirely different word.
3. An accent mark stays on the symbol that I put it on, through editing, saving and reopening.
4. I'm told to ask again only where an answer breaks a pattern in this speaker's own words.
5. An answer that I've recorded is on the disk, or else I'm told that it isn't. A crash never damages the book.
6. The export has every recorded answer, and the same correspondences as the screen.
7. A book's speaker and village never change unless they were empty or I ask to rename them.
8. A word that I noted as prompted becomes evidence only if I take that note back myself.
9. Recording, amending or withdrawing one variant never changes another's answers or remark.
10. However many variants a question has, it counts at most once for any correspondence, and never through a prompted answer or a different word.
11. Every variant and remark comes back exactly as I typed it, after reopening and in the export.
12. Correcting a reference never changes an answer's spelling, whether it was prompted, a remark, or another question's reference or answers.
13. The screen and the export always go by the reference that I last saved, also after reopening.
14. When the program ends, every answer that I've recorded is in the book's file, or else the book is printed.
15. Withdrawing a different word never lets it become evidence without my ruling, while the book stays open.
16. An article on the list never changes how the one word after it is paired with a one-word reference.

## Other rules
- An answer plainly matches the reference if it adds no sound, each consonant is kept or has made a usual Swiss change (k to x, s to ʃ, l to u and the like), and it drops only a schwa, an n, or the t or d after an n.
- An s that starts a word of the reference before a consonant has the position "initial before a consonant", whatever its marks, and even if it's doubled. Any other consonant there, ʃ included, is "word-initial".
- A prompted answer that breaks a pattern is worth asking again, though it's no evidence.
- A question has up to nine variants, numbered in the order first recorded. Each has its own answers and its own verdict, and exists only once it's recorded.
- Another variant can be started only at a question that has an answer. It starts out as prompted if any variant's latest answer is prompted. While it's blank and has only that note, she can leave it without Esc.
- Going to a question selects its last variant, and so does Esc on a new one. If she has typed a word there that's prompted or marked as different, the first Esc clears only the spelling. Ctrl-N goes on from the selected variant, in order of question and variant.
- Only a variant's latest answer counts, even if it's prompted and an earlier one wasn't.
- An answer that's amended is judged afresh, unless it's marked as a different word. Once a question has had a different word, in any variant, the form asks about each new spelling for it. A spelling that was judged before keeps its ruling. If variants disagree about it, the selected variant's own ruling stands, or else that of the last variant that has it.
- Until she quits, a question has still had a different word that she has withdrawn, or amended into another spelling. So the form asks about each spelling that the question doesn't have now, even that one, unless she has marked it with Ctrl-D. That goes too for an answer that she marks with Ctrl-D and then withdraws without recording the mark, but not for one that she rules to be the same word after all.
- Asking again after a prompted answer starts out as prompted, since the speaker has heard the word.
- Withdrawing an answer discards her changes to it, but not a new answer that she has begun. If it was prompted, the form is then ready for a new answer that's prompted too, and Tab or Esc takes that note back. That goes too for a volunteered answer on which she has pressed Tab, and not yet recorded it. Earlier answers keep their own notes.
- Withdrawing a variant's only answer removes the variant and its remark. Later ones move up, and the last is selected. But a note of prompted, or a new answer that she had begun, passes to a new variant.
- A remark is one line of up to 200 characters on a recorded variant, with no tab or other control character. It's kept with all of its spaces, stays through amending and asking again, and affects no pattern. A letter with its accents is one character. An empty one is no remark.
- While a remark is being edited, Tab, Ctrl-D and Ctrl-X are refused. Once she has changed it, it's a draft like any other.
- A reference is edited with the keys and pastes of an answer, and saved without spaces at its ends. One with no letter is refused. Saving it keeps her at the same question and variant, and ready for a new answer if she was.
- While a reference is being edited, Tab, Ctrl-D, Ctrl-X and Ctrl-R are refused. Once she has changed it, it's a draft like any other. Ctrl-G closes a remark that she hasn't changed.
- Before a corrected reference is saved, the form asks about each spelling that's recorded as the same word and doesn't plainly match it, even a prompted or superseded one. It doesn't ask if the old and new references each plainly match the other. Esc goes back to the field, and drops the rulings so far.
- A different word stays one when a corrected reference matches it, until she changes that with Ctrl-D.
- Departures are shown only for a recorded answer, so that they can't sway a first transcription.
- A paste is taken whole or not at all. In an answer, that's apart from line ends and tabs around it, and spaces that would start or end the answer. In a remark, nothing is dropped.
- A failed save is shown until it works, and is tried again every 2 seconds. If it still fails at the end, the book is printed and the exit code is 1, even after a signal.
- At the end, also on a signal, a missing book is saved again, though a missing folder isn't made again. A file that has been replaced or can't be read counts as a failed save, even if she has changed nothing.
- A draft that was never recorded is printed with its notes when the program ends.
- A book opens in one window at a time, at its first unanswered question. A damaged one is refused and left as it is.
- If something else replaces `book.json` while it's open, that file is left alone. Saving and exporting fail until it's moved away or the window's own is back.
- Names are compared exactly, so it takes `--rename` to change a capital or a space in one, or to empty it.
- A book keeps the questions that it was started with, apart from the references that she corrects. It refuses `--questions` with others, and so with a reference as it was before its correction.
- A faulty questionnaire is refused even if a book was started with it. That book still opens without `--questions`, and keeps its reference words as they were read.
- The spaces around a questionnaire's cell aren't part of it, so a comma or semicolon that ends a reference is a mark.
- An answer is confirmed when its variant has an earlier answer that differs from it at most in spaces at either end, stress and weak stress, however either was elicited.
- Each question counts as one word, even if two have the same reference word. A word in which one sound comes out in two ways, in one variant or in several, counts once for each. Its example is its first variant that's evidence and shows that.
- If an answer has more words than its reference, and the first is one of the articles in README.md, with any stress but no other mark, its sounds are all added ones and only the rest is paired. A word needs a letter.
- Any other small word beside the answer counts as added sounds unless it fits the reference better than the rest does. A compound may be written as two words.
- Where an l follows a vowel, doesn't come before one, and is paired with no consonant, the short u or ʊ that ends two or more vowels in a row there is that l, unless they're just the reference's own, whatever their stress. A u is short if it's marked neither long nor half long. A `.` or a space ends a row.
- Sounds that the speaker adds are listed in the table, but make no pattern and break none.
- A draft has to be recorded or discarded before moving on, changing variant, editing a remark or a reference, or exporting, even if it's only a note of prompted or different word. An export replaces the last one, and is only written when she asks.
- The table on the screen has at most ten examples in a row, and cuts short a cell that's too wide. The export has them all.
- The transcriptions go by question, variant and answer. An answer is superseded if its variant has a later one, and only the latest row has the remark.
- A book from before there were variants opens with each question's answers as variant 1.
- An exported cell that a spreadsheet would run as a formula, such as the prompt or remark "-li", gets a ' before it.
