# Notes

## Open questions about the spec
- **How long is the branch of a merged tip?** The spec doesn't say. One of the group's tips stays where it was, so that its distance to every other tip is unchanged. It's the first that already had the accepted name, or else the first of all.
- **Does a withdrawn species stop a merge?** Here it doesn't: withdrawn tips go first. Otherwise a second run would merge what the first had left.
- **Are synonyms that can't merge still renamed?** Here they are, so the tree then has two tips of one name, and each run warns of them. That includes two synonyms that share a fork with a third species.
- **Do tips merge if they had the same name all along?** Here they don't, since that group hasn't *become* one species. They may be separate specimens.
- **Where does a group's label go if no fork is free for it?** It's kept as a comment, when the group is down to one tip or its fork has a name already.
- **What if every tip of a tree is withdrawn?** The run is refused, and no file is changed.

## Rules that must always hold
1. The total branch length between any two tips that stay is exactly what it was.
2. Tips merge only when they make up a whole branch with no other species in it.
3. No species leaves a tree unless it was withdrawn.
4. A branch that the list doesn't touch keeps its text and its order, byte for byte.
5. A group's label stays on the same surviving tips, and no label or comment is lost without being quoted in the report.
6. A file is never left half written, and a mistake in the input or a dry run changes no file.
7. Applying the same list again changes nothing.
