# Notes

## Open questions about the spec
- **How short is "short enough to copy down"?** We chose six things to write, where a word, a digit or a spelled letter is one. A map reference, call sign, name or number that's longer stays whole.
- **What does a map reference look like?** The spec gives no format, so we accept the common Australian ones that README.md lists. Where figures could be one reference or two numbers, as in a bare `123 456`, they stay together.
- **Which gives way when rules 2 and 4 disagree?** The spec says "never" only of rule 2, so where figures could belong to a reference there's no pause. "Figures" is said between them if anything shows that they're two numbers. Nothing does in `grid 1234 5678`, `12345 67890` or `Tanker seven two crew`, so a writer who means two numbers there has to put a full stop between them.
- **How alike is "could pass for another"?** Sounds are guessed from spelling, and the threshold was set by judgment. Nobody has tried it over a real radio.

## Rules that must always hold
1. Every digit and name that I typed is in the spoken version, in the order that I typed it.
2. A pause never falls inside a map reference or a call sign.
3. Each warning names a word from my brigade's list that could be heard instead, and never the very word that I typed.
4. Two numbers never run together.
5. Each piece is short enough to copy down, unless it's one thing that can't be split.
6. What I typed isn't lost, and a file that can't be read is never overwritten.

## Other rules that a user would notice
- Digits are said one at a time, after "figures", or "time" for 14:30. Numbers typed as words, and ordinals such as 21st, are left as typed.
- Signs that change a number are said: decimal, minus, dash, slash, percent and the like.
- A comma or a full stop brings a pause, unless it's inside a detail or follows an abbreviation in a name.
- "To", "for" and other words that sound like digits are kept apart from the number before them.
- After a six-figure reference that has a word such as "grid" before it, another number is separate, unless it's long enough to be a northing. After a shorter one, a bare one, or one typed in ones or twos, it may be taken as more of the reference, and a full stop prevents that.
- Where two numbers have to share a piece, as a sheet's number and its reference do, "figures" is said between them. Groups of the same length in one reference, an easting and its northing, and a latitude and its longitude have nothing between them.
- A time is kept apart from the figures beside it, and a square bracket between two numbers separates them.
- In `Pumper five two crew`, the call sign has the longest number that's listed for it. If none is listed, or the clause ends there, as in `Pumper five two, go`, it has all of the digits.
- Roads with like names are compared whatever their type, so Bell Road draws a warning about Bell Street.
- Only the words that differ are spelled. If those are just a number or a road's type, the offer is to say it twice.
- A spelling comes in groups of at most six letters, but a word of a call sign is spelled in one go.
- Accepting an offer applies to that phrase in every message of the exercise, for as long as it draws a warning.
- Call signs, roads, map references, numbers, capitalized names and anything in square brackets are repeated back, each once. So is an ordinal such as 21st, and a code such as ABC123 or ABC 123 keeps its letters.
- A message with no letters or digits is left out of the script, and the others keep their numbers.
- While the brigade's list has a mistake, only its page is shown and the script isn't rewritten. Ctrl-Q quits from there.
- One editor at a time can have a folder open. It reads the files when it starts, and won't overwrite a list or an exercise that was changed elsewhere since. The script is always overwritten.
- Work is saved every half second and at the end, even after Ctrl-C. What can't be saved is printed at the end, and the exit code is 1.
- Deleted messages can be brought back until the editor is closed.
