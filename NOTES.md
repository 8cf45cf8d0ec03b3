# Notes

## Open questions
SPEC.md leaves these open. Each has the answer that the program follows until the owner gives another.

- **Is "the least help" counted for one lab session, or for the term?** For one session. Everyone starts each lab at 0 minutes.
- **Does help or waiting count for more?** Help. The longer wait only decides between students who have had the same number of minutes.
- **Does someone still stuck after a one-to-one visit keep their waiting time too?** Yes. Otherwise asking for private help would cost a student their place.
- **How small is a small group?** Up to six, the number in SPEC.md's example.
- **Does the same error in two exercises match?** No, since the assistant would have to explain two programs.
- **Can two labs run at once?** No. Run a server for each room.
- **Who counts as a student?** Anyone who can reach the server and signs up. There is no class list, so a second account starts again at 0 minutes.

## Rules that must always hold
1. If I ask for private help, I'm never put in a group.
2. The next visit goes to whoever has had the least help, and among those, to whoever has waited longest.
3. I'm only grouped with a student whose problem matches mine, and I'm not left out of their group while it has room.
4. If I'm still stuck after a visit, I'm back in the queue with my original waiting time.
5. The minutes that a group's members are charged add up exactly to the visit's length.
6. I have one place in the queue at most, and two assistants are never sent to me at once.
7. No other student can see my ticket, answer for me or take me out of the queue.
