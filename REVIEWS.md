# Reviews

## 2027-01-09, of 9139513

**Tried, all through the built program:**
- About 350 messages written by hand: references, call signs, names, ranges, signs, short forms, codes, offers, marks and bars. 1.2 million random short ones, thick with bars and signs, caused no panic, and no bar reached a script.
- In a terminal: pasting, a new folder, moving between the pages, windows down to 1 by 1, Ctrl-C, a hang-up and a second editor.
- Files that were cut short, empty, not UTF-8, linked, and replaced or deleted while open. Only bug 6 came of those.
- Size: the large run opens in 4.9 s, and takes 17 ms a key. Messages of 10 KB take at most 0.3 s.

The cases below use `example/brigade.txt`, where 3 is "tree". A / is a pause.

### Bugs, worst first

**1. A line break puts a pause inside a map reference or a call sign.** Press `n`, and paste these lines, as from a wrapped email:

    Crew is trapped at grid 123
    456 and Tanker
    7 is close

- Right: "grid one two tree four five six" and "Tanker seven" are each said with no pause, and repeated back whole. That's SPEC.md and rule 2. Nothing says that a line break makes a pause, and it makes none in `Bell Road` or `Wattle Flat Tanker 1`.
- Got: "Crew is trapped / at grid one two tree / figures four five six and Tanker / figures seven is close". It repeats back "grid one two tree", "figures four five six", "Tanker" and "figures seven", with no warning. The list of messages shows it as `grid 123 456`. A break between `-37.8136` and `144.9631` cuts that position too.

**2. A name isn't repeated back after an initial, or after some titles.**

| Typed | Said | Repeated back |
|-|-|-|
| `Caller is J. Smith` | Caller is J. / Smith | nothing |
| `Caller is John A. Smith` | Caller is John A. / Smith | "John A" |
| `Evacuate Mt. Dandenong now` | Evacuate Mt. / Dandenong now | "Evacuate Mt" |
| `Ask Mr. Smith to leave` | Ask Mr. / Smith to leave | "Ask Mr" |
| `Go to Upper Mt. Macedon now` | Go to Upper Mt. / Macedon now | "Upper Mt" |

- Right: Smith, Dandenong and Macedon are repeated back, with no pause at the full stop. NOTES.md says that a capitalized name is only missed if it's all in capitals or starts a sentence, and that a full stop brings no pause after an abbreviation in a name. `evacuate Mt. Dandenong now`, with a small e, is right.
- With `Mt = Mount` listed, the third is "Evacuate Mount. / Dandenong now", though that full stop should go with the short form.
- `Caller is Will Smith` repeats back only "Smith", and `Name: Kowalczyk` nothing.

**3. A range that has an ordinal loses its dash, and its numbers run together.** `Road closed 10-12th January`
- Right: "dash" is said between the two, as it is in `10-12`. That's rule 4, and "a hyphen between two numbers is said as dash".
- Got: "Road closed figures one zero 12th January", in one piece. `21st-23rd` is "21st 23rd", so three days become two.
- A range with units loses its dash too. `0800hrs-1200hrs` is "figures zero eight zero zero hrs one two zero zero hrs".

**4. A map's scale is read as a time, with its numbers run together.** `Use the 1:25,000 map`
- Right: "figures one colon two five zero zero zero", as for `1:25000`. It can't be a time, and rule 4 keeps the 1 from the 25,000.
- Got: "Use the / time one two five zero zero zero map", and the same to repeat back.

**5. What's repeated back can lose the sign that changes its number.** The checklist then has a different value from the one that was sent.

| Typed | Repeated back | Right |
|-|-|-|
| `Temp minus 5` | "figures five" | with "minus", as for `Temp -5` |
| `Wind > 40 km/h` | "figures four zero km per h" | with "more than", as for `>40` |
| `Need 20+` | "figures two zero" | with "plus", as for `20+ crew` |
| `Temp -5--10` | "figures minus five" and "figures one zero" | "minus one zero" |

In the last, the minus isn't said either: "Temp figures minus five-- / figures one zero". It touches its number and no word, so NOTES.md says that it is.

**6. If the files go while the editor is open, it quits as if the work were saved.** Edit a message, wait a second, delete `exercise.json` and `exercise-script.txt`, and press `q`.
- Right: the work is saved again, or else it's printed and the exit code is 1. That's rule 6, and "work is saved every half second and at the end".
- Got: "The script is in d/exercise-script.txt", and exit code 0. Neither file exists, and the messages are lost. If another copy replaces `exercise.json` after the last edit, the edit is lost as silently.

**7. Two things are garbled in the script.**
- `Tanker 1's crew is safe` is printed as "Tanker one' s crew is safe". It should be "Tanker one's".
- `Bell Rd -> Dell Rd` is "Bell Rd- more than Dell Rd". An arrow doesn't mean "more than".

### For the owner to decide

These are known gaps, or follow from a rule that's written down. Each could hurt, and none draws a warning of its own.

- **Everyday words are taken for a reference or a call sign, and a bar can't part them.** `Go to the safe zone | 20 people are there` is "Go to the safe / zone two zero people are there". `Fill the tanker | 3 crew are needed` repeats back "tanker tree". The phone number `9876 | 5432` is eight digits with no pause. This bears on the open question in NOTES.md.
- **A count can join the number before it.** `Zone 12 50 people` is "Zone one two five zero people", and `grid 12 34 56 20 sheep` is an eight-figure grid. `Houses 112,114` is "figures one one two one one four".
- **A direction can become a letter.** `grid 123 456 N of Bell Road` is "grid one two tree four five six November / of Bell Road".
- **A call sign and a quantity can swap.** `Tanker 7 minutes away` repeats back "figures seven minutes" and no call sign. `Pumper 5 km out` repeats back "Pumper five" and no distance.
- **A position that's not in a listed form is cut.** `-37 48.816 144 57.786` gets two pauses, and the 144 is repeated back with the latitude's minutes.
- **Some numbers change or are missed.** `Temp - 5` has no minus, `Mix foam at 1:50` is "time one five zero", and `Tank is ½ full` repeats back nothing.
- **Names that sound alike can be missed.** Cahill Road draws no warning of Carl Road.
