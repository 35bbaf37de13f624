# What Each Pupil Knows

A terminal quiz planner for placing children in arithmetic. You list up to forty skills and their
prerequisites. It holds every set of skills that a child could have, suggests the skill whose verdict
rules out closest to half of them, and ends with what each child is ready to learn and the groups
that can learn together.

    stet build -o tmp/knows
    tmp/knows arithmetic.txt

## The list of skills

It's a text file with one skill on each line, in any order and any language. Prerequisites follow a
colon, with commas between them, so a name can't have either mark. A line that begins with # is a
comment. [arithmetic.txt](arithmetic.txt) has forty skills, and places a child in about 16 questions.

    Count
    Add: Count
    Subtract: Count
    Multiply: Add
    Divide: Multiply, Subtract

## The quiz

Type a child's name, test the skill that's suggested, and give your verdict. With the list above:

    Name of the next pupil? (q to finish)
    Luis
    Does Luis know "Subtract"? (y/n; 4 of 8 possibilities have it)
    n
    Does Luis know "Add"? (y/n; 2 of 4 possibilities have it)
    y
    Does Luis know "Multiply"? (y/n; 1 of 2 possibilities have it)
    n
    Luis knows 2 of 5 skills.
      Knows up to: Add
      Ready to learn: Subtract, Multiply

| Type | To |
|-|-|
| `y` or `n` | say that the child knows the skill, or doesn't yet |
| `y 7` or `n 7` | give a verdict on a skill of your own choice, by its number |
| `l` | list the skills, with their numbers and where the child stands |
| `u` | take back the child's latest verdict, even after the result is shown |
| `p` | pause this child, and go on to another |
| an earlier name | go back to that child, when you're asked for a name |
| `q` or Ctrl-D | finish, and show every child and the groups |
| `?` | show these commands |

Nothing is saved, and Ctrl-C ends it with no report. To spread a class over several sittings, keep
what you type, finish with Ctrl-D in place of `q`, and play it back later with the same list of skills:

    tee answers.txt | tmp/knows arithmetic.txt
    (cat answers.txt; tee -a answers.txt) | tmp/knows arithmetic.txt

## The limit

A list with more than ten million sets is refused, which happens when many skills have no
prerequisites between them. `--limit N` changes that number.

It exits with 1 for a list that has a mistake or is over the limit, and with 2 for a wrong option or
input that can't be read.

## Speed and size

The sets are bit masks in ascending order. Each has its own 16-bit word for its low bits, and a run of
sets that share their high bits holds those once, so a set takes about two bytes. The skills that are
asked about first get the high bits, so an early verdict keeps or drops whole runs.

[test/school.py](test/school.py) places sixty children on a list with seven million sets, and says how
to time that. On the machine it was tuned on, the whole sitting took 5 to 9 ms and 15 MB. The slowest
that was tried had ten million sets and half of its verdicts on skills picked at random, and took a
quarter of a second and 21 MB for sixty children.

## What's proved

The program counts how many of the remaining sets have each skill. That counting is only tested, and
the first two of these go by the counts.

- No skill has a more even split than the one that's suggested. It's never a settled skill, and
  there's a question as long as any skill is unsettled.
- A child is ready for a skill exactly when the counts say that every remaining set has its
  prerequisites and none has the skill itself.
- Taking back a verdict restores exactly the earlier verdicts and counts, and neither giving nor
  taking back a verdict changes the list of sets.
- Everyone in a group is ready for its skill, and each child who is ready for something is in exactly
  one group.

## What's only tested

- That the sets are exactly those that respect the prerequisites, each once, and that a list is
  refused just when it's over the limit.
- That the counts are those of the sets that agree with the verdicts, including counts that are
  remembered from an earlier child, and that at least one set is always left.
- Reading the list of skills, how ties are broken, that the largest group comes first, keeping the
  children's verdicts apart, and the commands and printed text that carry the answers.

The first two are compared with a plain listing and a plain count, which are proved, on generated
lists and on the sample. Whole quizzes are compared with a plain model, and the scripts in test/ place
classes with the built program, at up to ten million sets. Indexes and sums that aren't proved safe
are checked as the program runs.
