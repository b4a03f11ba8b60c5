# Reviews

Since these were written, bugs 1 and 3 of the first review and bugs 1 to 5 of the second have been mended, and an ø is spelled. The rest stand.

## 2027-01-09, of 9139513

**Tried, all through the built program:**
- About 350 messages written by hand: references, call signs, names, ranges, signs, short forms, codes, offers, marks and bars. 1.2 million random short ones, thick with bars and signs, caused no panic, and no bar reached a script.
- In a terminal: pasting, a new folder, moving between the pages, windows down to 1 by 1, Ctrl-C, a hang-up and a second editor.
- Files that were cut short, empty, not UTF-8, linked, and replaced or deleted while open. Only bug 6 came of those.
- Size: the large run opens in 4.9 s, and takes 17 ms a key. Messages of 10 KB take at most 0.3 s.

The cases below use `example/brigade.txt`, where 3 is "tree". A / is a pause.

### Bugs, worst first

**1. A line break puts a pause inside a map reference or a call sign.** Press `n`, and paste these lines, as from a wrapped email:

    Crew is trapped at grid 123
    456 and Tanker
    7 is close

- Right: "grid one two tree four five six" and "Tanker seven" are each said with no pause, and repeated back whole. That's SPEC.md and rule 2. Nothing says that a line break makes a pause, and it makes none in `Bell Road` or `Wattle Flat Tanker 1`.
- Got: "Crew is trapped / at grid one two tree / figures four five six and Tanker / figures seven is close". It repeats back "grid one two tree", "figures four five six", "Tanker" and "figures seven", with no warning. The list of messages shows it as `grid 123 456`. A break between `-37.8136` and `144.9631` cuts that position too.

**2. A name isn't repeated back after an initial, or after some titles.**

| Typed | Said | Repeated back |
|-|-|-|
| `Caller is J. Smith` | Caller is J. / Smith | nothing |
| `Caller is John A. Smith` | Caller is John A. / Smith | "John A" |
| `Evacuate Mt. Dandenong now` | Evacuate Mt. / Dandenong now | "Evacuate Mt" |
| `Ask Mr. Smith to leave` | Ask Mr. / Smith to leave | "Ask Mr" |
| `Go to Upper Mt. Macedon now` | Go to Upper Mt. / Macedon now | "Upper Mt" |

- Right: Smith, Dandenong and Macedon are repeated back, with no pause at the full stop. NOTES.md says that a capitalized name is only missed if it's all in capitals or starts a sentence, and that a full stop brings no pause after an abbreviation in a name. `evacuate Mt. Dandenong now`, with a small e, is right.
- With `Mt = Mount` listed, the third is "Evacuate Mount. / Dandenong now", though that full stop should go with the short form.
- `Caller is Will Smith` repeats back only "Smith", and `Name: Kowalczyk` nothing.

**3. A range that has an ordinal loses its dash, and its numbers run together.** `Road closed 10-12th January`
- Right: "dash" is said between the two, as it is in `10-12`. That's rule 4, and "a hyphen between two numbers is said as dash".
- Got: "Road closed figures one zero 12th January", in one piece. `21st-23rd` is "21st 23rd", so three days become two.
- A range with units loses its dash too. `0800hrs-1200hrs` is "figures zero eight zero zero hrs one two zero zero hrs".

**4. A map's scale is read as a time, with its numbers run together.** `Use the 1:25,000 map`
- Right: "figures one colon two five zero zero zero", as for `1:25000`. It can't be a time, and rule 4 keeps the 1 from the 25,000.
- Got: "Use the / time one two five zero zero zero map", and the same to repeat back.

**5. What's repeated back can lose the sign that changes its number.** The checklist then has a different value from the one that was sent.

| Typed | Repeated back | Right |
|-|-|-|
| `Temp minus 5` | "figures five" | with "minus", as for `Temp -5` |
| `Wind > 40 km/h` | "figures four zero km per h" | with "more than", as for `>40` |
| `Need 20+` | "figures two zero" | with "plus", as for `20+ crew` |
| `Temp -5--10` | "figures minus five" and "figures one zero" | "minus one zero" |

In the last, the minus isn't said either: "Temp figures minus five-- / figures one zero". It touches its number and no word, so NOTES.md says that it is.

**6. If the files go while the editor is open, it quits as if the work were saved.** Edit a message, wait a second, delete `exercise.json` and `exercise-script.txt`, and press `q`.
- Right: the work is saved again, or else it's printed and the exit code is 1. That's rule 6, and "work is saved every half second and at the end".
- Got: "The script is in d/exercise-script.txt", and exit code 0. Neither file exists, and the messages are lost. If another copy replaces `exercise.json` after the last edit, the edit is lost as silently.

**7. Two things are garbled in the script.**
- `Tanker 1's crew is safe` is printed as "Tanker one' s crew is safe". It should be "Tanker one's".
- `Bell Rd -> Dell Rd` is "Bell Rd- more than Dell Rd". An arrow doesn't mean "more than".

### For the owner to decide

These are known gaps, or follow from a rule that's written down. Each could hurt, and none draws a warning of its own.

- **Everyday words are taken for a reference or a call sign, and a bar can't part them.** `Go to the safe zone | 20 people are there` is "Go to the safe / zone two zero people are there". `Fill the tanker | 3 crew are needed` repeats back "tanker tree". The phone number `9876 | 5432` is eight digits with no pause. This bears on the open question in NOTES.md.
- **A count can join the number before it.** `Zone 12 50 people` is "Zone one two five zero people", and `grid 12 34 56 20 sheep` is an eight-figure grid. `Houses 112,114` is "figures one one two one one four".
- **A direction can become a letter.** `grid 123 456 N of Bell Road` is "grid one two tree four five six November / of Bell Road".
- **A call sign and a quantity can swap.** `Tanker 7 minutes away` repeats back "figures seven minutes" and no call sign. `Pumper 5 km out` repeats back "Pumper five" and no distance.
- **A position that's not in a listed form is cut.** `-37 48.816 144 57.786` gets two pauses, and the 144 is repeated back with the latitude's minutes.
- **Some numbers change or are missed.** `Temp - 5` has no minus, `Mix foam at 1:50` is "time one five zero", and `Tank is ½ full` repeats back nothing.
- **Names that sound alike can be missed.** Cahill Road draws no warning of Carl Road.

## 2027-01-09, a second review, of c88991d

The code hasn't changed since the review above, so its seven bugs stand, and aren't given again.

**Tried, all through the built program:**
- About 550 messages written by hand, against a dozen lists: names that overlap a listed one, letters in call signs, two references together, offers, accents, and lists with their own alphabet, sayings and notes.
- 4,000 random lists with 40 messages each, and 1,000 runs of 400 random keys. None caused a panic.
- The control keys, suspending, pasting into the list, odd exercise names, an exercise with an unknown field, and no terminal. Only bug 5 came of those.
- Size: 20 messages of four call signs each take 0.6 s with 600 listed call signs, and 4.4 s with 2,000.

The cases use `example/brigade.txt`, where 3 is "tree". A / is a pause.

### Bugs, worst first

**1. A pause falls inside another brigade's call sign, if its name ends as a listed one does.** Wattle Flat Tanker 1 is listed. Type `Proceed at once to meet Kangaroo Flat Tanker 1`.
- Right: "Kangaroo Flat Tanker one" has no pause, and is one item to repeat back, as `Kangaroo Ground Tanker 1` is. That's SPEC.md and rule 2, and README.md says that a call sign is recognized with another brigade.
- Got: "Proceed at once to meet Kangaroo / Flat Tanker one". It repeats back "Kangaroo" and "Flat Tanker one", which is the end of the brigade's own call sign. A bar after Kangaroo cuts it too.
- `Please go and tell Yea Tanker No. 1` is cut in the same way: "Please go and tell Yea / Tanker No. one". Without the `No.` it's whole.

**2. Two map references with a dash between them are regrouped, and the second is cut.** `Fire from grid 123 456-124 457`
- Right: each reference is said with no pause and repeated back whole, as in `grid 123 456 - 124 457`. That's SPEC.md and rule 2, and both are in a listed form.
- Got: "grid one two tree four five six dash one two four / figures four five seven". Those are also the two items to repeat back, so neither is a reference that was typed.
- A slash does the same. Without "grid", the pause falls inside the first one.

**3. A call sign is cut from its letter, or its letter is garbled.** Car 1 Alpha is listed, and `Car 1 B` is rightly "Car one Bravo".

| Typed | Said | Repeated back |
|-|-|-|
| `Tell them that Car 1 A is at the gate` | Tell them that Car one / A is at the gate | "Car one" |
| `Car 1 A, go ahead` | Car one A, / go ahead | "Car one" |
| `Car 1 M, go ahead` | Car one M, / go ahead | "Car one" |
| `Car 1 X-ray, go ahead` | Car one X-ray ray, / go ahead | "Car one X-ray" |

- Right: "Car one Alpha", "Car one Mike" and "Car one X-ray", each with no pause and repeated back whole. That's rule 2, and README.md says that a call sign is recognized with another letter. I and L go as M does.
- `Melway 45 X-ray 12` is cut too: "Melway four five / X ray figures one two". `Melway 45 Kilo 12` is whole.

**4. A full stop after a letter doesn't end a reference, so the next sentence's number joins it.** `Go to zone B. 20 people are there`
- Right: a pause after "zone B.", and then "figures two zero people", as for `Sector B. 20 people`. README.md's remedy for a separate number is a full stop before it, and NOTES.md says that a full stop prevents this.
- Got: "Go to zone Bravo. two zero / people are there". It repeats back "zone Bravo. two zero", and no count of people.
- `See map B. 14 Bell Road is on fire` repeats back "map Bravo. one four", so the house loses its number.

**5. After Ctrl-S, what's typed is thrown away.** People press it to save. Press `n`, type `Go to Bell Road`, press Ctrl-S, type ` and wait there`, and press Enter.
- Right: the message is `Go to Bell Road and wait there`. That's rule 6, and neither README.md nor the help line has a search.
- Got: the message vanishes from its box, which shows "(search)" and then "(not found)  and wait there". After Enter, the message and the saved file have only `Go to Bell Road`.
- On the brigade's page, the whole list vanishes until Enter or Esc, and a road that's typed meanwhile is lost.

**6. An unlisted name is cut, or repeated back in parts, if it holds a listed road or a number word.**

| Typed | Pause | Repeated back |
|-|-|-|
| `Send all crews down Upper Bell Road now` | Upper / Bell Road | "Upper" and "Bell Road" |
| `Send crews down Bell Road South now` | Bell Road / South | "Bell Road" and "South" |
| `Go to Nine Mile Creek` | none | "Nine" and "Mile Creek" |
| `Go to Forty Acre Road` | none | "Forty Acre" and "Road" |

- Right: each is one item with no pause, as `Upper Hume Road` is. NOTES.md says that a name stays whole and is repeated back. In the first two, the checklist asks for Bell Road, which is another road.

**7. A call sign warns of itself when it's typed with the brigade's word for a digit.** List Pumper 3, and type `Pumper tree, go ahead`.
- Right: no warning, as for `Pumper three`. That's rule 3. The script itself says "Pumper tree" for `Pumper 3`, and the word breaks are the same.
- Got: "Pumper tree could be heard as Pumper 3 (call sign)". Accepting the offer adds "I spell tree: Tango Romeo Echo Echo".

### For the owner to decide

- **A note on a line of the list becomes part of the name, and warnings go with no sign.** With `Dell Road # unsealed`, `Dell Road (closed in winter)` or `Dell Road, Hill Road` in place of Dell Road, the list is accepted, and `Bell Road` draws no warning. Nor does it draw one of a listed Dell Road North.
- **An accepted offer can leave one rival unanswered.** With Bell Street listed too, `Bell Road` warns of Bell Street and Dell Road. The only offer spells Bell, which doesn't tell it from Bell Street, and the warning is then shown as settled.
- **A listed call sign is cut from its number before a dash and a quantity.** `Pumper 5-4000 litres` is "Pumper / figures five dash four zero zero zero litres", and repeats back no call sign. README.md allows that, but NOTES.md says that a listed call sign that's typed in full is never cut.
- **A new brigade's short forms rewrite a plate.** `Rego NE 123` is "Rego north east figures one two three", and only the figures are repeated back.
- **Some names lose a part.** `Caller is Jo van der Merwe` repeats back "Jo" and "Merwe", and `Caller is d'Angelo` nothing.
- **Some letters and signs are left for the reader to guess.** A marked Søren is spelled "Sierra ø Romeo Echo November". `≤10%` is "figures ≤one zero percent", and the seconds in `37°48'49''S` are "four nine''".
