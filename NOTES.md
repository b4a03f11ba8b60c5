# Notes

## Rules that must always hold
1. Every digit and name that I typed is in the spoken version, in the order that I typed it. Only a short form on my list is ever replaced, and only by its own full form.
2. A pause never falls inside a map reference, a call sign or a code, even at a bar or a line break.
3. Each warning names a word from my brigade's list that could be heard instead, and never the very word that I typed.
4. Two numbers never run together, even when they're the two ends of a range.
5. Each piece is short enough to copy down, unless it's one thing that can't be split.
6. What I typed isn't lost. No key hides it or makes the editor throw away what I type next, and a file that can't be read is never overwritten.
7. Two roads or call signs on my list that are one consonant apart always warn of each other.
8. A word that I've marked is spelled, letter for letter, wherever the message has it.
9. A bar in a message is never said or printed in the script, and never changes a warning or what's repeated back.

## Other rules that a user would notice
These are the ones that neither SPEC.md nor README.md gives.

### Pauses
- A comma or a full stop brings a pause, unless it's inside a detail or follows an abbreviation that starts a name. A full stop and a space after a single letter end a reference, as in `zone B. 20 people`, unless the letter is the p of a page or names a half of a position.
- A blank line counts as a line break. One that makes a pause also ends a sentence.
- "To", "for", other words that sound like digits, and the brigade's own, such as "tree", are kept apart from the number before them. That holds even in a full form, so `one to one` has the pauses that it would have if it were typed.
- A run of bars and the spaces around them counts as one space, so `ABC | 123` is repeated back as `ABC 123` is.
- A bar is only a space in a call sign that's typed without its number, as in `Kinglake | Tanker`, and in the name that leads one, as in `send Dixons | Creek Tanker 1`. It's also only a space just inside square brackets, as in `go [| now]`, but a bracket that isn't closed holds nothing.
- A sign that's said stays on its own side of a bar, so `Smith | & Jones` pauses before "and", and `20 | %` before "percent". Punctuation, the dash between two numbers and a map reference's last `°` don't move to that side.

### Numbers
- Digits are said one at a time, after "figures", or "time" for 14:30. Numbers typed as words, and ordinals such as 21st, are said as typed.
- Signs that change a number are said: decimal, minus, dash, slash, percent, an angle's minutes and seconds, and the like. A comma between digits is said as "comma" in a call sign or a reference, or if there are several, as in `112,114,116`.
- A hyphen between two numbers is said as "dash", except in one such as twenty-five. So is the one in a range with a sign or a month, such as `10%-20%` or `10 Jan-12 Feb`. If such a range's dash has spaces, both ends need a unit or the same word, so `5 minutes - 3 crew` has none. Its two ends are repeated back as two items.
- Where rules 2 and 4 disagree, rule 2 wins. "Figures" is then said between the numbers if anything shows that they're two, as it is after a sheet's number. Groups of the same length in one reference, an easting and its northing, and a latitude and its longitude have nothing between them.
- "Figures" is said between an angle's degrees and minutes, and its minutes and seconds, unless a sign or a word such as "degrees" comes between them.

### Call signs
- The name before a call sign is part of it, as in `Kangaroo Flat Tanker 1`, and so is the Send of `Send Flat Tanker 1`. But `tell Jo Wattle Flat Tanker 1` has two items, since that call sign starts with a listed one's own name.
- In `Pumper five two crew`, the call sign has the longest number that's listed for it. If none is listed, or the clause ends there, as in `Pumper five two, go`, it has all of the digits. In `Helitak 3 3 1`, it has the shortest number that's listed.
- A call sign that's listed with no number still takes one that the list also gives it. It also takes a plain whole number that ends the clause, if a listed call sign has a number after the same word. So `Yea Pumper 2, go ahead` is one call sign where Pumper 5 is listed too, but in `Firecom 2, go ahead` the 2 is repeated back by itself.
- A listed call sign that's typed in full isn't cut, so with Pumper 5 listed, `Yea Pumper 5 crew` keeps its 5. The exception is where its number goes on into a quantity, as in `Pumper 5.5 km` and `Pumper 5-4000 litres`. The figures are then all the quantity's, a pause can come after Pumper, and no call sign is repeated back.
- A quantity is a number that has a decimal point, is a time, or has a unit of measure after it. `%` and `°` are units. "Crew" isn't, nor is "Lt" or the start of a listed name, such as Miles Road. "Point" typed as a word isn't a decimal point.
- The list gives a number to the call sign that has the most of the words typed before it. With Kinglake Tanker 1 listed, `Tanker 1 km` and `Dixons Creek Tanker 1 km` are call signs. `Kinglake Tanker 2 km` and `Tanker 1.5 km` aren't, even if Yea Tanker 2 is listed.
- An I is listed if the call sign is listed with that number and I or India. A word is straight after an I if only spaces come between them, and it isn't on a new line with a capital. The I of `Car 1I` is always a letter, and the A of `A.M.` never is.
- X-ray is one word, except in a code such as `1X-RAY`, and is a letter whatever the brigade says for X.

### Map references
- A bare `123 456` isn't a reference if a unit follows, as in `1400 4000 litres`. After "grid of", it takes two groups or six figures to make one, so `a grid of 4 streets` isn't.
- After a six-figure reference that has a word such as "grid" before it, another number is separate, unless it's long enough to be a northing. After a shorter one, a bare one, or one typed in ones or twos, it may be taken as more of the reference.
- After a street directory's square, a reference only goes on with another square, as in `Melway 45 K12 K13`. After a four-figure one, it only takes in more letters if two groups or six figures follow them.
- A dash or a slash that joins two references is read as if it had spaces around it. With no word such as "grid", each side has to be written as `123 456` or `123456`, with no unit after it.
- A call sign's number, a time or a whole number is no part of a position whose first letter comes next, unless it could be the zone, as in `55 E 345678 N 5812345`.
- With decimal minutes, as in `S37 48.816 E144 57.786`, each half's S or E may be before, between or after its numbers.
- Where a longitude comes first, the latitude needs its minus, or else both need three decimal places, so `120.5, 35.2` is two numbers.

### Codes
- A word such as GR or MAP announces no reference where it's joined to more of a code, as in `1GR-2SW` and `GR-2SW`, unless six figures come next.
- Where a call sign or a reference takes the start of a code, as in `car 1ABC`, the rest is still a code, unless that's a later group of figures, as in `grid 123 456-OVER`.
- A code keeps a decimal part or an 's, and doesn't keep the word after it as a number does. Its letters draw no warning, since they aren't said as a word.
- `10-11AM` isn't a code, and nor is a range that's only partly written as one, such as `10 AM-2 PM` or `1.5L-2.5L`.

### Short forms
- A short form isn't a whole word in `a.m.`. A hyphen or an 's does end a word, as in `SW-facing` and `Bell Rd's`.
- A word of a full form is letters, with any hyphens or apostrophes. Two full forms that differ only in capitals are two meanings.
- A name's own short forms are left alone even where it takes another one to make the name, so `St Andrews Cl` is the listed St Andrews Close.
- Where a full stop is inside a name, as in `to Mt. Dandenong`, it's replaced along with the short form.

### Warnings and offers
- These are the same word, and don't warn of each other: Dell Rd and Dell Road, 5th Avenue and Fifth Avenue, and a road or a standard word that's listed with a short form at its end, such as Bell Cl, and its full form. So is a listed road or call sign with 's after it, unless the list has the word with an s too.
- These are two names, and do: `Twenty First Street` and 21st Street, whose word breaks differ, and Sørensen and Sorensen, though an ø is heard as o.
- Roads are compared whatever their type, so Bell Road draws a warning about Bell Street.
- For rule 7, the consonant may be changed, added or dropped. A name isn't typed in full if it's only part of a longer listed name, as Hill Road is of Red Hill Road.
- A warning names a word once, however often it's listed under one heading.
- Only the words that differ are spelled. If those are just a number or the type that ends a road's name, the offer is to say it twice.
- Accepting an offer applies to that phrase in every message of the exercise, for as long as it draws a warning.

### Spelling and marks
- A letter is spelled without its accent or stroke, so ø is Oscar and ł is Lima. æ, œ and ß are spelled as two letters. One with no like in English, such as þ, is left as it is.
- A spelling comes in groups of at most six letters, but a word of a call sign is spelled in one go.
- A word with 's after it is the same word to mark, but one with other accents isn't. A mark on FCV doesn't apply where that's said in full. A mark stays with the exercise even while no message has its word.
- Ordinals such as 21st, and letters that are already said in the alphabet, can't be marked, and aren't spelled again. Each half of `Smith-Jones` is marked by itself, and they're repeated back together.
- Where a bar cuts a name, a marked word is spelled after its own part of it, but an accepted offer comes after the whole phrase.

### The script
- Each item is repeated back once. An ordinal such as 21st is an item, and `ABC 123` and `Sector B` keep their letters. An "over" that ends the message is no part of the number before it.
- A message with no letters or digits is left out, and the others keep their numbers.

### The editor
- While the brigade's list has a mistake, only its page is shown and the script isn't rewritten. Ctrl-Q quits from there.
- One editor at a time can have a folder open. It reads the files when it starts, and won't overwrite a list or an exercise that was changed elsewhere since. The script is always overwritten.
- Work is saved every half second and at the end, even after Ctrl-C. What can't be saved is printed at the end, and the exit code is 1.
- Deleted messages can be brought back until the editor is closed.
- Ctrl-S and Ctrl-R do nothing. Ctrl-Z suspends the editor, which counts as leaving it.
