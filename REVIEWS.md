# Reviews

## 2027-01-07, at bf04625
No bug was found.

### What was tried
Everything was run through the built program, on a terminal. Keys are R and L for turns, P for a press
and B for Backspace.
- About 58,000 random turns, presses and backs on 1,086 generated maps, with the window resized along
  the way. The highlighted choice, the headings, the counts and the printed result all matched a model
  that was written for this review.
- README's two examples, the ticket's cases, and Back from a result that was all taken for the driver.
- Fifty odd names, with ligatures, numerals, apostrophes, symbols and other scripts. Thirty odd files,
  such as one with a byte-order mark, CR LF, UTF-16, a second header or a row that's cut short.
- Windows from 1 by 1 to 1,000 by 500, about fifty other keys and escape sequences, 6,000 keys at once,
  keys during loading and after the finishing press, signals, and a full disk for the result.
- Six maps of a million rows. Most presses took under a second. The worst were contrived: 8.6 s to fill
  in 40 letters that a million names share, and 4.1 GB for a street of a million huge ranges.

### For the owner to decide
These aren't bugs, and README.md or NOTES.md gives all but the last. Each could still hurt a driver.
The first four give a wrong place with no warning.
1. **Ranges that share a side are each spread over all of it.** With 1 to 9 and 11 to 19 on the left of
   S1, houses 1 and 11 are both at 10.0%.
2. **Two towns with one name are one town.** With a High Street in each of two Newports, the town is
   taken for the driver, and one list has the houses of both. Only their segments tell them apart.
3. **Segments and points are shared by the whole map.** If York's High Street and Bath's Mill Lane each
   have a segment called 1, and one of them gives its points, they're offered as meeting. So they are
   if `start` and `end` hold years, and both start in 2020. The last ticket kept both rules.
4. **The middle depends on the order of the rows.** If a street runs S1, S2, S3, and its rows come as
   S1, S3, S2, its middle is on S3, at the far end.
5. **A name that's taken for the driver may never be shown whole.** At 40 columns, the heading for
   Martin Luther King Junior Boulevard South ends at `B…`. If it's the town's only street, no list has it.
6. **Backspace isn't Back while the map loads.** On the sample map, PPBP typed during loading ends a
   screen further on than it does afterward, with 0 backs.
7. **One street may be split among several entries,** each with some of its houses. St John's Way,
   St. John's Way and St Johns Way are three streets, and IŞIK and Işık are two towns.
8. **One house such as 12A has the whole map refused,** though the message gives its line.
9. **Alt with a letter is taken as Back,** and counted, since the terminal sends it as Esc and the letter.

## 2027-01-07, a second review, at 53e7e24
One small bug was found. It affects the order of names, and gives no wrong destination.

### Bug: names aren't in alphabetical order in Ukrainian, Serbian or Persian
Load this map, and press Enter for Town first.

    town,street,segment,side,first,last
    Бровари,Соборна,S0,left,1,3
    Ізюм,Соборна,S1,left,1,3
    Київ,Соборна,S2,left,1,3

- **The right answer** is Бровари, Ізюм, Київ. NOTES.md says that each group of a list "is
  alphabetical", and says "character codes" where it means those. І comes between Б and К in every
  alphabet that has it.
- **The program lists** Ізюм, Бровари, Київ.

The dial and the names beside it are out of order too. With nine Ukrainian towns, the dial begins
Є І А Б, so a driver who turns on past З to find І has to go all the way round. Other lists that were seen:

| The program's order | Alphabetical order |
|-|-|
| Јагодина, Љиг, Београд, Ниш, Чачак | Београд, Јагодина, Љиг, Ниш, Чачак |
| Алматы, Ақтау, Шымкент, Қарағанды, Өскемен | Ақтау, Алматы, Қарағанды, Өскемен, Шымкент |

The second of those is Kazakh. In Persian, پاوه is listed after یزد, though پ is the third letter and
ی is the last.

### What was tried
This review looked where the first didn't, and ran everything through the built program.
- A walk over the sample map by town and by street, guided only by what's drawn, in three sizes of
  window. Each visited 2,662 screens, and reached just the 1,958 destinations that the CSV gives. The lit
  and dimmed letters, the counts beside the dial, the mark in the picture and the screen after each Back
  were all right.
- Dials and lists in tmux, in Korean, Japanese, Thai, Hindi, Arabic and Hebrew, and the order of names
  in six alphabets.
- Thirty-five more files, with stray quotes, cells of several lines, blank rows, odd numbers and
  placeholders. Where one was refused, its line was right.
- A map that's reached through a link, a named pipe or `<(…)`, and one that's overwritten while in use.
- Ctrl-Z with a resize before `fg`, a terminal that's closed or has no size, `TERM=dumb`, `NO_COLOR`,
  a paste, and Esc just before another key.

### For the owner to decide
These aren't bugs, and are in addition to the nine above. The first three give a wrong place or lose
addresses, with no warning.

10. **A placeholder is taken as a point.** If `start` and `end` hold `NULL` where they're unknown, Bath's
    Mill Lane is offered a junction with York's High Street, and it's printed as a result.
11. **Two stray quotes in one column swallow the rows between them,** since that's valid CSV. With a
    ditto mark (`"`) as the town in two rows running, the first row's street is gone, and there's a
    town called `,Mill Lane,S2,left,1,3`. With 3,000 rows between the quotes, one press took 10 s.
12. **A file that's cut inside its last cell still loads.** If `1,11` is cut to `1,1`, five houses are
    gone, and house 1 moves from 8.3% to 50.0%.
13. **A terminal that sends Enter as CR LF presses twice.** On the sample map, one Enter chooses Town
    first and then A, and counts as two presses.
14. **An arrow whose bytes arrive apart is taken as Back,** as might happen on a slow link. A gap of
    30 ms after its Esc gave a turn, and one of 60 ms undid a choice.
15. **Starting from a common last word gives a very long list.** In a town of 2,000 roads, R fills in
    ROAD and lists all 2,000. README.md gives this. The ways on are Back, or up to 1,000 turns.
16. **In a narrow window, the end of what's being spelled is cut off.** At 36 columns, the heading stops
    at `MARTINLUTHERKINGJUNIORB…`, and doesn't show which letter is being asked for. NOTES.md allows it.
17. **Most Hindi and Thai vowel signs aren't dialed or shown while spelling,** so गांधी reads गध.
    NOTES.md says this only of accents.
