# Notes

## Rules that must always hold
1. Everything that I'm offered leads to a destination.
2. I can reach every house, junction and street on the map, by town or by street first, from any word
   of each name.
3. A letter is filled in, or a choice is taken for me, only if I had no other way to go.
4. My house number is matched only to a range that holds it, on the right odd or even side.
5. Back undoes my last choice and all that was filled in or taken after it, and nothing more.
6. The count has each movement that I make on the way to the result once, even if I go back afterward,
   and has no others.
7. However a name's case or apostrophes are written, I find all of its addresses under one entry.
8. No list offers me the same house twice.
9. I can read the choice that my next press will take, if the window can hold it.
10. I'm offered a junction just where two streets meet, and whichever of them I start from, I can get
    to that same point.
11. My result is on a segment of the street that I chose, in the town that I chose.
12. I'm never asked to choose from a list of one.
13. No address in my map is lost to a stray quote without a refusal.
14. If a street's points make one chain, its middle is on a middle segment of that chain, in whatever
    order its rows come.
15. The dial and the lists put letters in the same order.

## Other rules
Neither SPEC.md nor README.md gives these.

### Spelling
- Case, accents and characters that can't be seen aren't dialed, nor are apostrophes. Other punctuation
  is a space between words. A numeral that's one character is dialed as if it were written out, so Ⅲ
  is III and ½ is 1 2.
- An apostrophe is a straight, curly, full-width or Armenian one, a grave or an acute, a prime, a geresh
  or a loose modifier such as ʿ or ˇ. What follows it is a word too, as in Rue d'O, unless that's a lone
  S, as in John's.
- The spelling runs on from the chosen word to the end of the name, and doesn't go round to its start.
- The dial has A to Z if the map uses any of them, and any other letter or digit that the map's names
  use. Letters come first, then digits, then the space, then List or OK, and then No number.
- A list has a name that was spelled in full first, then those spelled from their first word, and
  then the rest. Each group is alphabetical. Unlike on the dial, a space comes first there, and the
  digits 0 to 9 come before letters.
- Opening the list is a choice, which Back undoes. After Back, the dial points at the choice that was
  undone.

### Houses, junctions and middles
- A number that's on two segments or two sides is offered at each.
- No number is offered even if digits were filled in. It doesn't count toward the five, or stop digits
  being filled in.
- The other street of a junction is spelled and listed as any name is. Each point where it's met is
  listed once, with its segment, position and name.
- Other streets that branch off a street don't make a fork in its chain.

### The screen
- The first names or houses that are left are shown beside the dial, in a window of 70 columns or more.
- Letters that don't fit on the dial are shown a page at a time, and a very small window lists the
  offered ones.
- The choice that's pointed at, or at the result the segment, side and position, is broken inside a
  word if that's the only way to fit, and ends in … if the whole window can't hold it. Other text that's
  too wide is cut at its end, apart from the name or number that's being spelled.
- If that choice or result doesn't fit inside the frames, the frames and the key help are left out. The
  other choices give way next, then the movements, and then the headings. The heading that's being
  spelled goes last, and loses its label if that leaves no room for …, the last letter and the _.
- The result's picture is shown only inside the frames, and only if it fits whole. For a middle or a
  junction it marks the road itself, and the last heading says which of the two it is.

### The map
- Spacing and characters that can't be seen never make two names, segments or points differ. Nor, in a
  name, do the mark for an apostrophe and Unicode's full case folding, so ʿAyn is ʾAyn and ß is ss. Any
  other difference counts, such as an accent, a missing apostrophe, or the case of a segment or a point.
- A cell is blank if nothing in it can be seen. A row with one blank number is refused, and a row with
  two has left, right or nothing as its side.
- Rows repeat or overlap however their names are written, and whether or not they give points. A range
  that's given in both directions isn't a repeat.
- Columns that aren't used are ignored. A header is refused, with its line, if it repeats a column or
  lacks any that it needs, and all that it lacks are named.
- A line break is an LF or a CR, and is refused in the header's cells too. Other separators in a cell,
  such as U+2028, can't end a row, and are spaces.
- A map is refused whole, with the first line that isn't UTF-8, or else that of its first bad row. If
  that row gives a segment other points, even just swapped, the message also has the line that first
  gave them. An overlap is reported only if no row is bad, with the first line on which each of its two
  rows is written.
