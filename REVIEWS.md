# Reviews

## 8 January 2027: independent review
**Tried.** The built program on a real terminal: typing ahead, pasting, keys with Alt, long notes, small windows, and 30,000 random keys, clicks and resizes. A records.json that was cut short, empty, linked or replaced, a folder that was renamed while open, and closing the terminal or sending a signal with a change unsaved. Up to 5,000 records, and 1,000 in one lane. The first and last years and the largest tolerance. The gaps that README.md and NOTES.md name. Three minutes of generated tests.

**Bugs, both fixed.**
1. *A key with Alt lost the record being typed.* Press `a`, fill in some lines, and press Option-Left. It should go back a word. It closed the form, and later letters ran as commands, so that `u` undid earlier work.
2. *Records were saved over unread.* Rename a study's folder while it's open, start a new study under the old name, and press `+` in the first window. The new study should survive, by rule 5. It was replaced with no warning, as was any records.json changed from outside.

**Claims.** README.md called the writing of both reports proved, but skipping a long report passed every proof and test. That's now proved. README.md also says now that acting on the highlighted record is only tested, and how far a vague date is excused.

**For the owner.** Five gaps were tried and left as they are. They are the open questions in NOTES.md.
