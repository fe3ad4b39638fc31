# Notes

## Rules that must always hold
1. The total branch length between any two tips that stay is exactly what it was. They're also grouped as they were, whether or not the tree has lengths.
2. No species leaves a tree unless it was withdrawn.
3. Tips merge only when they make up a whole branch with no other species in it. Where a NEXUS file declares several names for a species, that has to be so in every tree that has any of them. Otherwise they're held back: none is renamed or merged, in any tree.
4. A branch that has become one species is left with one tip, unless its names are held back, and a fork that's left with one child is removed. But a fork that had one child all along stays for as long as that child does, even above a merged group's tip.
5. A tip of a listed species that stays is warned of if, and only if, the smallest branch that holds all of that species' tips has another species in it too.
6. What the list doesn't touch keeps its text and its order, byte for byte. That goes for each branch, and for all of a NEXUS file outside its trees, its declarations and NTAX.
7. No label or comment is lost without being quoted in the report.
8. In a tree, a group's label or a comment that's kept is still read as being about the same surviving tips, unless a comment's tip has neither a name nor a length to hold it there. A fork's bracketed support that's kept is still directly after that fork's length. This rule doesn't cover NEXUS's lists, where a comment before a removed entry stays.
9. Where names are declared, a rewritten tip is a key, or is written just as its name is first declared in the saved file. Elsewhere, a renamed tip in quotes has exactly the list's spelling, before any number that `--unique` adds.
10. Where a saved NEXUS file declares names, NTAX is right, no list has a name twice, and no key is renumbered. Every tip is declared and stands for the same species as before, and trees that had the same tips still do.
11. A file with a DATA, CHARACTERS, UNALIGNED, DISTANCES, SETS, ASSUMPTIONS, NOTES, MRBAYES or PAUP block is never changed.
12. A NEXUS file with one of the slips that README.md says are caught is read in full or refused, and never partly updated.
13. With `--unique`, no renamed tip shares its name with another tip of its tree, and a numbered name is never on the list.
14. `--unique` affects only the names of renamed tips. Shapes, lengths, forks' labels and comments are as without it, and so is all of a NEXUS file that declares names.
15. A file is never left half written, and a mistake in the input or a dry run changes no file.
16. Applying the same list again changes nothing.

## Other rules

### Names and the table
- Names match exactly, including their case, but spaces at the ends are ignored.
- A name's spelling is that of the `name` cell in its first row, without spaces at the ends. The report gives every listed name in that spelling. Unlisted names, and names in a table's errors, have a space for each underscore.
- In its first declaration, or where no names are declared, a new name is written in quotes if the old one was quoted or it needs them, and otherwise with an underscore for each space. A tip that already has its accepted name, however spelled, keeps its text. Labels on forks are never renamed.
- Chains of merges are followed to their end. The table is refused for a cycle, for rows that contradict each other, and for a merge into a name that's withdrawn or has no row.
- Quotes in a table are those of CSV, even between tabs, and a stray one is refused. A quoted cell may have several lines, but not if they read as rows with a status each, as they do between two ditto marks.

### Merging and pruning
- A tree is taken to be rooted where it's written. If its root is left with one child, that child becomes the root, with the two lengths added.
- When tips merge, one of them stays where it was. Unless names are declared, it's the first that already had the accepted name, or else the first of all.
- Tips that had the same name all along don't merge, since they may be separate specimens. But if a synonym is beside them, on a branch with no other species, they all merge.
- Withdrawn tips go first, so they don't stop a merge. A tip with no name, or one that isn't on the list, counts as another species and does stop one.
- Two synonyms that share a fork with a third species aren't a whole branch, and each run warns of them.
- A missing length counts as zero in a sum. A sum is written in full, with no exponent, to as many places as its most precise part. A length whose value doesn't change keeps its spelling.
- A length is refused if its last digit is over 9,999 places from the units, as in `1e10000` or `0.1e-9999`, since exact sums need every digit.

### Labels and comments in a tree
- A group's name is kept as a comment if no fork is free for it, because the group is down to one tip or its fork has a name already.
- A label that's a number, such as `2`, is a support value, and `[&!name="Apes"]` is a program's data. Neither names a group, so either can be removed with its fork, and is then only in the report.
- When several labels meet on one fork, a name wins over a support value such as `95`, `'88.5/100'` or `*/95/-`, and either wins over an empty label such as `''`, which is then removed. Otherwise the innermost wins. A name that loses becomes `[group NAME]`. A support value that loses becomes `[support 95]` if it was that fork's own, and is otherwise removed.
- A comment that ends a line belongs to the node before it, even after a comma. Comments may nest.
- The comments of a merged tip or a removed fork move to the branch that replaces it, except for programs' data, such as `[&height=2]`, and the fork's bracketed support, which are removed. Those on withdrawn branches are removed. Those outside a tree always stay.
- A fork that stays keeps its own comments as they're spaced. So if it gains a length, as when `((A,B)[95],W):1` becomes `(A,B):1[95]`, or loses the comma after one, a number may come to touch the length, and is its support from then on.
- A line break is kept where a comment would otherwise read as a neighbor's. A comment below a node moves up to its line if the node becomes the last in its fork, since it would then read as the fork's.
- Lines inside a branch that moves up aren't indented again.

### NEXUS
- A byte-order mark and whitespace may come before `#NEXUS`. `ENDBLOCK` is read as `END` and `UTREE` as `TREE`, and NTAX may be left out.
- NEXUS is broken if it has text outside a block, a block with no END, a second DIMENSIONS or TAXLABELS in TAXA, a second TRANSLATE or one after a tree, an empty list or name, or a comma with no entry after it.
- In a passed-over command, quoted text is in single quotes, or in double quotes that close on their line. An apostrophe is inside a word unless it comes after ASCII whitespace, NEXUS's punctuation or a closing quote. The search for a semicolon's next word skips anything that isn't a word, and ends at the closing quote, unless that's in a comment on the way.
- Declared names and keys are read and matched as tips are, so `Poa_x-y` is one name, `a` isn't `A`, and `'1'` is the key `1`. A name's position in TAXLABELS isn't a key.
- A tip that's rewritten to stand for another name becomes that name's key if it was a key and that name has one, or if the name is itself another name's key. Otherwise the name is spelled out.
- A removed entry also takes any comment between its key and its name, and one after its comma that ends its line. Its comments are reported at its name. Comments on other lines or after the list's semicolon stay. A TRANSLATE that loses every entry is removed.

### Files
- Files have to be UTF-8. A name with spaces needs quotes, and every tree needs its semicolon.
- Lines in the report and in errors are counted by line feeds, so a file whose lines end in CR alone counts as one line. Columns count characters, but no byte-order mark.
- Files are saved one at a time, so an interrupted run may have changed only some. A file that someone has changed since it was read is reported and not saved.
