# Reviews
Each review describes the commit that it names. Both bugs below have since been fixed, and so have the points on a forgotten limit and on voters at an infinite distance.

## 2027-01-07, of 91bda69
One bug. Everything was tried from a separate project that imports the package.

### Bug: a balanced classifier can report a perfect score, and then never give the rare label
**Input.** Good parts are mid-range, and bad ones are too short or too long. With `measured` and `difference` from README.md's second example:

```stet
parts = measured("ok", [10, 12, 14, 16, 18, 20]) + measured("bad", [7, 8, 22, 23])
classifier = Classifier.new(parts, difference, is_balanced: true)
classifier.classify(7).label
```

**The right answer** is "bad", as it is for 8, 22 and 23. The labels don't overlap, and 7 is itself a bad example whose nearest neighbor is bad too. Balancing is offered as the cure for a rare label, and the report as the way to see whether it's found. The plain classifier gets all ten examples right, and so does the balanced one with `max_size: 8`.

**What it did.** It chose a size of 9, with an `average` of 1. The report said ok 6 of 6 and bad 4 of 4, and there were no suspects. Then `classify` said "ok" for all four bad examples, and for every value from -1000 to 1000. `predict(7)` has "ok" as its winner too. So every defect passes, and nothing warns of it. Each vote follows the written rules, so no claim is broken, but no owner could want this result.

**It isn't only small or contrived lists.**
- With ok 100, 102, …, 498 and bad 90, 92, 94, 96, 97, 98, 500, 501, 502, 504, 506 and 508, it chose 211 and reported 200 of 200 and 12 of 12. No value from -1000 to 1000 was "bad".
- I drew 1,000 lists, each with 80 ok from 0 to 99, and then 20 bad from -25 to -1 or 100 to 124. In 43, the report found at least 18 bad examples, and `classify` found none of the 20. With the lists shuffled, 20 did that. With `max_size: 98`, one did (none when shuffled). With `max_size: 50`, or with values so spread out that distances don't tie, none did.

### For the owner to decide
These aren't bugs, since README.md or NOTES.md gives or implies each one, but they could hurt a user. The fruit is that of README.md's first example.
- **Forgetting the limit when restoring turns it off.** Restore the store that has a limit of 30 by the older call, with four arguments, and the stone of 900 is a lemon again, with no warning. Should `limit` have to be passed, even as none?
- **A limit can change a label, and not only withhold one.** With a limit of 30, the values 83 to 87 are limes. With no limit, they're lemons. README.md says that other examples may be kept, but not that this follows.
- **A value right beside an original example can be too far.** Condense lime 60 and lime 75 with a limit of 15. Then 76 is too far, though 45 is a lime.
- **Restoring with a new limit can turn an original example away.** Give the parts of the store with no limit a limit of 15, and lemon 121 is too far, with no conflict reported.
- **A limit of 0 can fail under a cosine distance.** The vectors (1, 1) and (1, 0) condense with no limit, and fail with `ApartFromItself` at 0, unless the distance rounds tiny results to zero.
- **One misspelled label can take over a balanced classifier.** Add "Ok" 25 to the parts in README.md's second example, and it wins 43 of the 71 values from 0 to 70.
- **Calibrating on the training examples isn't noticed.** With a size of 1 and noisy labels, asking for 90% got 61%.
- **Giving the same rows twice hides every suspect.** Eight examples with alternating labels have eight suspects, and the list doubled has none.

### What else was tried, and held
- 20,000 random cases agreed with a model that I wrote in Python, with exact fractions. They compared trials, sizes, votes, suspects, reports, both kinds of offered labels, `always_offered`, conflicts, `ApartFromItself`, `TooFar`, and stores before and after JSON. They had many ties, lopsided tables, chains of zeros, -0, the least and greatest floats, infinity, invalid distances from a new value, limits exactly at a distance, and empty, quoted and accented labels.
- Optional labels, where none is a label, gave the same suspects and report as Ints. A saved store that's cut short at any byte is refused.
- I timed eleven shapes of data, such as sorted lines, spirals, all duplicates and all different labels, balanced and not, and with four limits. At 3,000 examples, training took at most 1.4 s and condensing 0.3 s.

## 2027-01-07, second review, of 1ac6b26
One new bug, which costs time and gives no wrong answer. The code hasn't changed since the review above, so its bug is still open, and is the worse of the two. Everything was tried from separate projects that import the package.

### Bug: condensing can take minutes if the examples are listed label by label
**Input.** Points along two lanes of a road, one lane after the other, each in the order that it was driven:

```stet
data Point { x: F64, y: F64 }

fn apart(a: Point, b: Point) -> F64 { (a.x - b.x).hypot(a.y - b.y) }

fn lane(label: Str, count: Size, start: F64, y: F64) -> List<Example<Point, Text>> {
  List.filled_by(count, at => Example<Point, Text> {
    value: Point { x: start + F64(at), y },
    label,
  })
}

fn main() {
  _ = Condensed.new(lane("north", 5000, 0.0, 0.0) + lane("south", 5000, 0.5, 1.0), apart)
}
```

**The right answer** is a store in a few seconds, as for the same examples shuffled. README.md gives condensing's cost as measuring every pair, and about 8 seconds for nearly every call together on 5,000 words, under a much slower distance. It doesn't say that the order matters, and its own examples are listed label by label.

**What it did.** It took over four minutes. Twice the examples take six to nine times as long.

| Examples in all | As listed | Shuffled |
|-|-|-|
| 500 | 0.02 s | 0.002 s |
| 2,500 | 5 s | 0.1 s |
| 5,000 | 29 s | 0.3 s |
| 10,000 | 260 s | 3 s |

It doesn't matter at the few hundred examples that SPEC.md has in mind, but nothing refuses or warns of more. These other times are for 5,000 examples:
- A release build is no faster, at 43 s.
- The points needn't be exact. With a random error of 0.1 in each coordinate, it took 27 s. With the lanes 2 and 4 apart, it took 25 s and 16 s.
- It took under a second when sorted by x, or with a limit of 5, or with both lanes starting at 0.

### For the owner to decide
Both follow the written rules, but they could hurt a user.
- **Examples at an infinite distance can outvote exact matches.** Let the distance be the difference up to 100, and infinite beyond it. Train on ok 10, 14, 20, 24, 30, 34, 40, 44 and bad 12, 22, 32, 42, 1000, 1000, which gives a size of 3. Then 1000 is "ok". All eight supporters are infinitely far, and both exact matches dissent. With the plain difference, it's "bad". Should an example vote if it's infinitely far and some other isn't?
- **A calibrated classifier is sure of a value that's like nothing it knows.** In README.md's first example, the stone of 900 grams gets just "lemon" at a confidence of 0.9, with a share of 1. The ticket left classifiers unchanged, so only a store can turn it away.

### What else was tried, and held
- **Other types.** On 1,000 random lists, balanced and not, seven other pairs of types gave the same trials, suspects, reports, offered labels and stores as Ints. The values included lists, Sets, optionals and Frozen texts. The labels were variants with values, records, tuples, lists, Decimals, optionals and nested optionals.
- **Saving.** 2,000 stores of float vectors, with NaNs, infinities, -0 and the least float, answered the same after JSON and after Stet's binary format. Bytes that were saved with no limit field can still be read. In JSON, a limit that's negative, a NaN, a quoted number or given twice is refused.
- **README.md's workaround for the first bug.** With a `max_size` of a quarter of the examples, I tried 400,000 short lists with many ties, balanced and not. No label was perfect in the report and yet never given.
- **An importer's claim.** A program with records for values and a variant for labels can claim that its calls never panic, and be released.
- **Large parts.** With 1,000 examples, no call took a second with values of 10,000 floats, labels of 1,000 bytes, over 600 labels, or a distance that stores a million texts.
