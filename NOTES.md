# Notes

## Rules that must always hold
1. **Answers.** An answer stays exactly as I typed it until I change it myself, however unusual it is, and whatever is ignored in comparing it. Each accent mark stays on its symbol through editing, saving and reopening.
2. **One change at a time.** Recording, amending or withdrawing one variant never changes another's answers or remark. Correcting a reference never changes an answer's spelling, whether it was prompted, a remark, or another question.
3. **Evidence.** A prompted answer or an entirely different word is never evidence for a sound pattern. A prompted one becomes evidence only if I take that note back myself, and while the book stays open, a different word that I've withdrawn does so only by my ruling. However many variants a question has, it counts at most once for any correspondence.
4. **Asking again.** I'm told to ask again only where an answer breaks a pattern in this speaker's own words.
5. **Articles.** An article on README.md's list never changes how the one word after it is paired with a one-word reference.
6. **Saving.** An answer that I've recorded is on the disk, or else I'm told that it isn't, and the book is printed if that's still so when the program ends. A crash never damages the book. Every variant and remark comes back exactly as I typed it after reopening.
7. **The export.** It has every recorded answer, variant and remark, and the same correspondences as the screen. They're as I typed them, except that a `'` is added wherever a spreadsheet might see a formula, at the start of a cell or inside one.
8. **References.** The screen and the export always go by the reference that I last saved, also after reopening.
9. **Names.** A book's speaker and village never change unless they were empty or I ask to rename them.

## Other rules
These are the ones that neither SPEC.md nor README.md gives.

### Drafts
- A draft has to be recorded or discarded before she moves on, changes variant, edits a remark or a reference, or exports. That includes a mere note of prompted or different word, and a remark or a reference that she has changed.
- A draft that was never recorded is printed with its notes when the program ends.
- A paste is taken whole or not at all. In an answer, that's apart from line ends and tabs around it, and spaces that would start or end the answer. In a remark, nothing is dropped.
- Asking again after a prompted answer starts out as prompted, since the speaker has heard the word.
- Withdrawing an answer discards her changes to it, but not a new answer that she has begun. If she has pressed Tab on a volunteered answer and not yet recorded that, it's withdrawn as a prompted one.

### Same word or different word
- An answer plainly matches the reference if it adds no sound, each consonant is kept or has made a usual Swiss change (k to x, s to ʃ, l to u and the like), and it drops only a schwa, an n, or the t or d after an n.
- An answer that's amended is judged afresh, unless it's marked as a different word.
- A spelling that the question already has keeps its ruling. If variants disagree about it, the selected variant's own ruling stands, or else that of the last variant that has it.
- A question has had a different word if any of its variants has one. Until she quits, that's also so if she has withdrawn one, amended one into another spelling, or marked an answer with Ctrl-D and withdrawn it without recording the mark. It isn't so for one that she rules to be the same word after all.
- If she withdraws a different word, and the answer before it has the same spelling as the same word, that answer keeps its ruling. If it then counts as evidence, the dialog for withdrawing says so, and her 1 there is the ruling.

### Variants and remarks
- Variants are numbered in the order first recorded. Each has its own verdict, and exists only once it's recorded. When one is removed, later ones move up and the last is selected, but a note of prompted, or a new answer that she had begun, passes to a new variant.
- Another variant can be started only at a question that has an answer. While it's blank and has only the note that it started with, she can leave it without Esc. Esc on it selects the question's last variant, but if she has typed a word that's prompted or marked as different, the first Esc clears only the spelling.
- Ctrl-N goes on from the selected variant, in order of question and variant.
- A remark belongs to a recorded variant, and has no tab or other control character. It's kept with all of its spaces, stays through amending and asking again, and affects no pattern. A letter with its accents is one character.
- While a remark or a reference is being edited, Tab, Ctrl-D and Ctrl-X are refused. Ctrl-R is refused in a reference, but Ctrl-G closes a remark that she hasn't changed.

### Correcting a reference
- A reference is saved without spaces at its ends, and one with no letter is refused. Saving it keeps her at the same question and variant, and ready for a new answer if she was.
- The spellings that the form asks about first include prompted and superseded ones. Esc goes back to the field, and drops the rulings so far.

### Pairing and patterns
- An s is "initial before a consonant" whatever its marks, and even if it's doubled. Any other consonant there, ʃ included, is "word-initial".
- An article may have any stress, but no other mark. Only something with a letter counts as a word. Any other small word beside the answer counts as added sounds, unless it fits the reference better than the rest does. A compound may be written as two words.
- In the rule for l, a u is short if it's marked neither long nor half long, stress is ignored in comparing the vowels with the reference's own, and a `.` or a space ends a row of vowels.
- Sounds that the speaker adds are listed in the table, but make no pattern and break none.
- Two questions are two words, even if they have the same reference. A word in which one sound comes out in two ways, in one variant or in several, counts once for each. Its example is its first variant that's evidence and shows that.
- A prompted answer that breaks a pattern is worth asking again, though it's no evidence. If it's a variant's latest answer, an earlier volunteered one doesn't count in its place.
- Any earlier answer of the same variant can confirm the latest, however either was elicited. Weak stress is ignored, as stress is.
- Departures are shown only for a recorded answer, so that they can't sway a first transcription.

### Files
- A book opens in one window at a time, at its first unanswered question. A damaged one is refused and left as it is.
- A failed save is tried again every 2 seconds. While something else has replaced `book.json`, exporting fails too, and both work again once that file is moved away or the window's own is back.
- At the end, a missing folder isn't made again. A file that has been replaced or can't be read counts as a failed save, even if she has changed nothing.
- Names are compared exactly, so it takes `--rename` to change a capital or a space in one, or to empty it.
- A book keeps the questions that it was started with, and refuses `--questions` with others. A faulty questionnaire is refused even if the book was started with it.
- The spaces around a questionnaire's prompt or reference are dropped, so a comma or semicolon that ends a reference is a mark. Its header is read exactly, so `prompt, reference` and `Prompt,Reference` are refused.
- An export is written only when she asks, and replaces the last one. The transcriptions go by question, variant and answer, and an answer is superseded if its variant has a later one.
- The table on the screen has at most ten examples in a row, and cuts short a cell that's too wide. The export has them all.
