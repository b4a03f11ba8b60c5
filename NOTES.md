# Notes

## Open questions about the spec
- **How short is "short enough to copy down"?** We chose six things to write, where a word, a digit or a spelled letter is one. A map reference, call sign, name or number that's longer stays whole.
- **What does a map reference look like?** The spec gives no format, so we accept the common Australian ones that README.md lists. Where figures could be one reference or two numbers, as in a bare `123 456`, they stay together.
- **How alike is "could pass for another"?** Sounds are guessed from spelling, and the threshold was set by judgment. Nobody has tried it over a real radio.

## Rules that must always hold
1. Every digit and name that I typed is in the spoken version, in the order that I typed it.
2. A pause never falls inside a map reference or a call sign.
3. Each warning names a word from my brigade's list that could be heard instead, and never the very word that I typed.
4. Two numbers never run together.
5. Each piece is short enough to copy down, unless it's one thing that can't be split.
6. What I typed isn't lost, and a file that can't be read is never overwritten.
