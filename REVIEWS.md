# Reviews

## 2027-01-07, at bf04625
No bug was found.

### What was tried
Everything was run through the built program, on a terminal. Keys are R and L for turns, P for a press
and B for Backspace.
- About 58,000 random turns, presses and backs on 1,086 generated maps, with the window resized along
  the way. The highlighted choice, the headings, the counts and the printed result all matched a model
  that was written for this review.
- README's two examples, the ticket's cases, and Back from a result that was all taken for the driver.
- Fifty odd names, with ligatures, numerals, apostrophes, symbols and other scripts. Thirty odd files,
  such as one with a byte-order mark, CR LF, UTF-16, a second header or a row that's cut short.
- Windows from 1 by 1 to 1,000 by 500, about fifty other keys and escape sequences, 6,000 keys at once,
  keys during loading and after the finishing press, signals, and a full disk for the result.
- Six maps of a million rows. Most presses took under a second. The worst were contrived: 8.6 s to fill
  in 40 letters that a million names share, and 4.1 GB for a street of a million huge ranges.

### For the owner to decide
These aren't bugs, and README.md or NOTES.md gives all but the last. Each could still hurt a driver.
The first four give a wrong place with no warning.
1. **Ranges that share a side are each spread over all of it.** With 1 to 9 and 11 to 19 on the left of
   S1, houses 1 and 11 are both at 10.0%.
2. **Two towns with one name are one town.** With a High Street in each of two Newports, the town is
   taken for the driver, and one list has the houses of both. Only their segments tell them apart.
3. **Segments and points are shared by the whole map.** If York's High Street and Bath's Mill Lane each
   have a segment called 1, and one of them gives its points, they're offered as meeting. So they are
   if `start` and `end` hold years, and both start in 2020. The last ticket kept both rules.
4. **The middle depends on the order of the rows.** If a street runs S1, S2, S3, and its rows come as
   S1, S3, S2, its middle is on S3, at the far end.
5. **A name that's taken for the driver may never be shown whole.** At 40 columns, the heading for
   Martin Luther King Junior Boulevard South ends at `B…`. If it's the town's only street, no list has it.
6. **Backspace isn't Back while the map loads.** On the sample map, PPBP typed during loading ends a
   screen further on than it does afterward, with 0 backs.
7. **One street may be split among several entries,** each with some of its houses. St John's Way,
   St. John's Way and St Johns Way are three streets, and IŞIK and Işık are two towns.
8. **One house such as 12A has the whole map refused,** though the message gives its line.
9. **Alt with a letter is taken as Back,** and counted, since the terminal sends it as Esc and the letter.
