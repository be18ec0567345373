# Notes

## Open questions about the spec
- How few is "few"? The picker switches to a list at five.
- What if two ranges on a street hold the same number? Both are offered, each with its segment and
  side, since dropping one would block an address.
- Can one side have both odd and even numbers? A range is always one or the other, so such a side
  takes two rows of the map.
- Is the back button a dial movement? It's counted, but apart from the dial's turns and presses.

## Rules that must always hold
1. Every letter or digit that I'm offered leads to at least one address.
2. I can reach every address on the map, by town or by street first, from any word of either name.
3. A letter is filled in for me only if I had no other way to go.
4. My house number is matched only to a range that holds it, on the right odd or even side.
5. Back undoes my last choice and the letters filled in after it, and nothing more.
6. Every movement that I make is counted once, even if I go back afterward.
