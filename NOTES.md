# Notes

## Open questions
SPEC.md leaves these open. Each has the answer that the program follows until the owner gives another.

- **Is "the least help" counted for one lab session, or for the term?** For one session. Everyone starts each lab at 0 minutes.
- **Does help or waiting count for more?** Help. The longer wait only decides between students who have had the same number of minutes.
- **Does someone still stuck after a one-to-one visit keep their waiting time too?** Yes. Otherwise asking for private help would cost a student their place.
- **How small is a small group?** Up to six, the number in SPEC.md's example.
- **Does the same error in two exercises match?** No, since the assistant would have to explain two programs.
- **Can two labs run at once?** No. Run a server for each room.
- **May a student work out how large their group was?** Yes. Their ticket shows their share of the visit's minutes, and an odd minute hints at who had had less help. It shows nothing else about the others.
- **Who counts as a student?** Anyone who can reach the server and signs up. There is no class list, so a second account starts again at 0 minutes. Worse, one person with 50 accounts can use up a lab's 5,000 tickets in seconds, and then nobody can ask for help until the instructor opens another lab. No route disables an account. A class list or a code for joining would stop both.
- **May an assistant be sent to their own ticket?** Yes, if they've asked for help too, and they may finish that visit with 0 minutes. The alternative is to pass over it, or to refuse tickets from staff.
- **Can a waiting student say that they're unstuck, or switch to private help?** No. They can only withdraw, which the report counts as withdrawn, and a new private ticket starts a new waiting time.
- **Is an exception class that a student wrote a name to strip?** Not if it's just letters, since an exercise usually sets it and it may be all that the error says. So students who call theirs different things may not be grouped.
- **Should an option that's sent in the wrong place be refused?** It's ignored. `POST /tickets?private=true` makes a ticket that can be grouped, and finishing a visit with `{"minutes": 5}` as its body, or with a misspelled `?minutes=`, charges its whole length for good. Each reply shows what was saved.

## Rules that must always hold
1. If I ask for private help, I'm never put in a group.
2. The next visit goes to whoever has had the least help, and among those, to whoever has waited longest.
3. I'm only grouped with a student whose problem matches mine, and I'm not left out of their group while it has room.
4. If I'm still stuck after a visit, I'm back in the queue with my original waiting time.
5. The minutes that a group's members are charged add up exactly to the visit's length, and I'm only charged for my own visits.
6. I have one place in the queue at most, and two assistants are never sent to me at once.
7. No other student can see my ticket, answer for me or take me out of the queue.
8. My ticket stays as I sent it, and once I'm unstuck or have withdrawn, it's never reopened.
9. The report counts each ticket once, and its lines add up to its total minutes.

## Other rules
- Only the first error in a text is compared, or the first warning if it has no error. A Python traceback's exception goes ahead of anything that's printed before it. An error is known by a label such as `error:` or `TypeError:`, or by the usual layouts of Python, Go, Rust, C, C++ and the linker. Any other text is compared whole. In each case, just its first 100 words and marks count.
- Quoted text, numbers, paths and words that look like code are stripped. Quoted punctuation such as `';'` is kept, unless it's the code that follows GCC's "expected … before". A plain name without quotes is only recognized in the usual phrases of Java, JavaScript and Go, which src/gist.stet lists. One in a student's own sentence stays.
- Two problems match if at least 70% of their remaining words are shared. An error with no words left matches nothing. Case is ignored, in the exercise too.
- A group's members each match its first student, and needn't match each other.
- A visit's length is rounded up to whole minutes, and is at least 1. Whoever finishes it may give a shorter length, down to 0, but not a longer one.
- Minutes that don't divide evenly go to the members who had the least help when the visit began.
- A student's minutes count across all of their tickets in the lab. A new ticket starts a new waiting time.
- After a visit, a student is out of the queue, and can't open another ticket, until they answer or withdraw. They can do neither during the visit.
- An instructor may finish anyone's visit, and a lab can't close while one is under way. Its open tickets end with it, and can't be answered afterward.
- The report files each ticket under the oldest problem of that lab which it matches. It counts private tickets too, and names no student.
- The report's lines go by most minutes, then by most students, and then by which problem came up first.
- A seat or an exercise has up to 60 characters, a lab's title 100, and an error text 10,000 bytes. A lab takes 100 tickets from a student, and 5,000 in all.
- Accounts and past labs are kept for good.
