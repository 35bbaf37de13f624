# What Each Pupil Knows

A terminal quiz planner for placing children in arithmetic. You list up to forty skills and their
prerequisites. It holds every set of skills that a child could have, suggests the skill whose verdict
rules out closest to half of them, and ends with what each child is ready to learn and the groups
that can learn together.

    stet build -o tmp/knows
    tmp/knows arithmetic.txt

## The list of skills

It's a text file with one skill on each line, in any order and any language. Prerequisites follow a
colon, with commas between them, so a name can't have either mark. A line that begins with # is a
comment. [arithmetic.txt](arithmetic.txt) has forty skills, and places a child in about 16 questions.

    Count
    Add: Count
    Subtract: Count
    Multiply: Add
    Divide: Multiply, Subtract

## The quiz

Type a child's name, test the skill that's suggested, and give your verdict. With the list above:

    Name of the next pupil? (q to finish)
    Luis
    Does Luis know "Subtract"? (y/n; 4 of 8 possibilities have it)
    n
    Does Luis know "Add"? (y/n; 2 of 4 possibilities have it)
    y
    Does Luis know "Multiply"? (y/n; 1 of 2 possibilities have it)
    n
    Luis knows 2 of 5 skills.
      Knows up to: Add
      Ready to learn: Subtract, Multiply

| Type | To |
|-|-|
| `y` or `n` | say that the child knows the skill, or doesn't yet |
| `y 7` or `n 7` | give a verdict on a skill of your own choice, by its number |
| `l` | list the skills, with their numbers and where the child stands |
| `u` | take back the child's latest verdict, even after the result is shown |
| `p` | pause this child, and go on to another |
| an earlier name | go back to that child, when you're asked for a name |
| `q` or Ctrl-D | finish, and show every child and the groups |
| `?` | show these commands |

Nothing is saved, and Ctrl-C ends it with no report. To spread a class over several sittings, keep
what you type, finish with Ctrl-D in place of `q`, and play it back later with the same list of skills:

    tee answers.txt | tmp/knows arithmetic.txt
    (cat answers.txt; tee -a answers.txt) | tmp/knows arithmetic.txt

## The limit

Each set is one 64-bit word. A list with more than ten million sets is refused, which happens when
many skills have no prerequisites between them. `--limit N` changes that number. At ten million, the
program took 80 MB, under 0.3 s to start and under 40 ms for a verdict on the machine it was written on.

It exits with 1 for a list that has a mistake or is over the limit, and with 2 for a wrong option or
input that can't be read.

## What's proved

- When a list is accepted, the sets are exactly those that respect the prerequisites, each once, and
  there are no more than the limit.
- A verdict removes exactly the sets that disagree with it, and at least one is always left.
- No skill splits the remaining sets more evenly than the one that's suggested. It's never a settled
  skill, and there's a question as long as any skill is unsettled.
- A child is ready for a skill exactly when every remaining set has its prerequisites and none has the
  skill itself.
- Taking back a verdict restores exactly the earlier sets and their counts.
- Everyone in a group is ready for its skill, and each child who is ready for something is in exactly
  one group.

## What's only tested

Reading the list of skills, that a list is refused only when it's really over the limit, how ties are
broken, that the largest group comes first, keeping the children's verdicts apart, and the commands
and printed text that carry the proved answers. Whole quizzes are compared with a plain model, and
test/class.py places classes with the built program, at up to ten million sets. Indexes and sums that
aren't proved safe are checked as the program runs.
